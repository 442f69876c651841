// Giving last time's words to several questions at once.
import tasks
import server/scenarios { kill, start }
import ./answers
import ./charge { Details }
import ./charges
import ./helpers { Office, adobe, asked, dropbox, pass_all, repeats_for, shown_to, zoom }
import ./main { play }
import ./questions { Repeat }

with scenarios

const both: List<Text> = ["Design software 59.99", "Client calls 15.99"]

test "each question gets an ordinary answer, which is booked, taken back or sent back by itself" {
  play(() => {
    office = Office.with_subscriptions([adobe, zoom, dropbox, ("Zoom", 4.01)])
    ids = office.ann.send(Server.questions.repeat_answers(repeats_for(office.ann)))
    expect office.words_to_book()
      == ["Design software 59.99", "Client calls 20.00", "File sharing 11.99"]
    expect office.kim.get("/charges.csv")
      .contains("Zoom,4.01,Ann,explained,Ann,for work,Client calls")

    office.kim.send(Server.answers.set_booked(ids[0], true))
    office.ann.send(Server.answers.take_back(ids[1]))
    expect office.words_to_book() == ["File sharing 11.99"] and asked(office.ann) == ["Zoom 20.00"]
    office.kim.send(Server.answers.send_back(ids[2], office.ann_id, "Which plan?"))
    expect asked(office.ann) == ["Zoom 20.00", "Dropbox 11.99"]
  })
}

test "the answers cover no charge that was left out, or added since" {
  play(() => {
    office = Office.with_subscriptions([adobe, zoom, ("Zoom", 4.01)])
    var repeats = repeats_for(office.ann)
    _ = repeats[1].ticked.pop()
    office.charge_each(office.ann_id, [("Adobe", 800.00)])
    _ = office.ann.send(Server.questions.repeat_answers(repeats))
    expect office.words_to_book() == both and asked(office.ann) == ["Adobe 800.00", "Zoom 4.01"]
  })
}

type Meanwhile = deleted | corrected | moved | explained

test "if any one charge has changed or moved on, none of the answers is saved" {
  play(() => {
    office = Office.with_subscriptions([adobe, zoom, dropbox])
    repeats = repeats_for(office.ann)
    ticked = copy repeats[each(0..3)].ticked
    match each(Meanwhile.all) {
      :deleted => office.kim.send(Server.charges.delete(ticked[0]))
      :corrected => office.correct(ticked[0].id, it => Details { ..it, amount: 800.00 })
      :moved => {
        _ = office.kim.send(Server.questions.pass_on(ticked, office.bo_id, ""))
      }
      :explained => {
        _ = office.ann.send(Server.questions.explain(ticked, :personal, ""))
      }
    }

    open = shown_to(office.ann)
    expect office.ann.send(Server.questions.repeat_answers(repeats)) fails e
      and e.message.starts_with("A charge has changed or moved on")
    expect shown_to(office.ann) == open
  })
}

test "none is saved if questions have been joined or parted, even though their words still fit" {
  play(() => {
    office = Office()
    for text in [adobe.0, zoom.0, dropbox.0] {
      _ = office.explained_last_month(office.ann, office.ann_id, text, "Software")
    }

    office.charge_each(office.ann_id, [adobe, zoom, dropbox])
    apart = repeats_for(office.ann)
    id = office.name("Tools", "Zoom\nDropbox")
    joined = repeats_for(office.ann)
    is_parted = each(true, false)
    if is_parted { office.remove(id) }
    stale = Server.questions.repeat_answers(if is_parted { joined } else { apart })
    expect office.ann.send(stale) fails e
      and e.message == "Your questions were regrouped, so nothing was saved. Please look again."
    expect shown_to(office.ann).size == 3
  })
}

test "none is saved if the words on offer have changed or gone" {
  play(() => {
    office = Office.with_subscriptions([adobe, ("Taxi", 9.00)])
    id = office.explained_last_month(office.ann, office.ann_id, "Taxi", "Airport")
    repeats = repeats_for(office.ann)
    if each(true, false) {
      office.kim.send(Server.answers.send_back(id, office.bo_id, "Was it yours?"))
    } else {
      _ = office.explained_last_month(office.ann, office.ann_id, "Taxi", "Station")
    }

    expect office.ann.send(Server.questions.repeat_answers(repeats)) fails e
      and e.message.starts_with("Last time's words for Taxi have changed, so nothing was saved.")
    expect asked(office.ann) == ["Adobe 59.99", "Taxi 9.00"]
  })
}

test "a made-up request saves nothing" {
  play(() => {
    office = Office.with_subscriptions([adobe, zoom])
    [first, second] = repeats_for(office.ann) else panic("she has two questions")
    made_up: List<List<Repeat>> = [
      [],
      [first, first],
      [first, Repeat { ..second, ticked: [] }],
      [first, Repeat { ..second, words: " " }],
      [first, Repeat { ..second, words: first.words }],
      [Repeat { ..first, ticked: first.ticked + second.ticked }],
    ]

    for repeats in made_up {
      expect office.ann.send(Server.questions.repeat_answers(repeats)) fails e
        and e.kind is :invalid
    }

    expect office.words_to_book().is_empty()
  })
}

test "nobody else can give Ann's words, not even the bookkeeper or whoever now has her charges" {
  play(() => {
    office = Office.with_subscriptions([adobe, zoom])
    var repeats = repeats_for(office.ann)
    repeating = Server.questions.repeat_answers(repeats)
    expect office.bo.send(repeating) fails e and e.kind is :not_found
    expect office.kim.send(repeating) fails e and e.kind is :forbidden

    pass_all(office.ann, office.bo_id)
    for i, version in shown_to(office.bo) { repeats[i].ticked = [version] }
    expect office.bo.send(Server.questions.repeat_answers(repeats)) fails e and e.kind is :invalid
    expect office.words_to_book().is_empty()
  })
}

test "a request that comes again saves nothing more, even once its answers are taken back" {
  play(() => {
    office = Office.with_subscriptions([adobe, zoom])
    same_call = office.ann.with_header("idempotency-key", "k1")
    repeating = Server.questions.repeat_answers(repeats_for(office.ann))
    ids = same_call.send(repeating)
    kill()
    start([])
    expect same_call.send(repeating) == ids and office.words_to_book() == both

    for id in ids { office.ann.send(Server.answers.take_back(id)) }
    expect same_call.send(repeating) == ids
    expect office.ann.send(repeating) fails e and e.kind is :not_found
    expect office.words_to_book().is_empty()
  })
}

test "all of the answers are saved or none, even if the server crashes or its disk fails" {
  set_time_limit(2m)
  play(() => {
    office = Office.with_subscriptions([adobe, zoom])
    same_call = office.ann.with_header("idempotency-key", "k1")
    repeating = Server.questions.repeat_answers(repeats_for(office.ann))
    _ = simulate(() => same_call.post_call(repeating))
    expect office.words_to_book().is_empty() or office.words_to_book() == both
    _ = same_call.send(repeating)
    expect office.words_to_book() == both
  })
}

test "if two tabs send them as Kim deletes one of the charges, just one of those happens" {
  set_time_limit(2m)
  play(() => {
    office = Office.with_subscriptions([adobe, zoom])
    repeats = repeats_for(office.ann)
    simulate(only: [], () => {
      saved = tasks.map_index(3, i => {
        reply = if i == 0 {
          office.kim.post_call(Server.charges.delete(repeats[1].ticked[0]))
        } else {
          office.ann.post_call(Server.questions.repeat_answers(repeats))
        }

        reply.status() < 300
      })

      expect saved.count(it => it) == 1
      expect office.words_to_book() == if saved[0] { [] } else { both }
    })
  })
}

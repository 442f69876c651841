// A request's work mustn't grow much faster than the data. What it allocates stands in for its
// time, since that's the same on every machine.
import sim
import extra/data_table { Query }
import server/scenarios
import ./answer { Words }
import ./answers
import ./bank_text { BankText }
import ./board
import ./catalog { MerchantName }
import ./charge { Details }
import ./charges
import ./helpers { Office, details, explain_all, repeats_for, shown_to }
import ./ledger
import ./main { play }
import ./merchants
import ./questions

with scenarios

type Job =
  | search
  | download
  | latest
  | paste_again
  | board
  | questions
  | to_book
  | preview
  | merchants

// Charges that are all alike fall into one question, and are all each other's duplicates.
test "twice as many charges are about twice the work, even on one card and one day" {
  set_time_limit(2m)
  play(() => {
    (office, job) = (Office(), each(Job.all))
    toll = details(office.ann_id, "Toll", 2.50)
    costs = [100, 200].map(count => {
      _ = office.kim.send(Server.charges.add_many(List.filled(100, toll), false))
      sim.bytes_allocated(() => run(office, job, List.filled(count, toll)))
    })

    expect costs[1] < costs[0] * 5 / 2
  })
}

test "twice as many charges, or earlier answers, are about twice the work to show" {
  set_time_limit(2m)
  play(() => {
    (office, job) = (Office(), each(Job.search, :download, :to_book))
    tolls = List.filled(20, details(office.ann_id, "Toll", 2.50))
    adds_charges = each(true, false)
    costs = [0, 1].map(round => {
      if round == 0 or adds_charges { _ = office.kim.send(Server.charges.add_many(tolls, false)) }
      for _ in 0..10 {
        office.ann.send(Server.answers.take_back(explain_all(office.ann)))
      }

      id = explain_all(office.ann)
      cost = sim.bytes_allocated(() => run(office, job, []))
      if not adds_charges { office.ann.send(Server.answers.take_back(id)) }
      cost
    })

    expect costs[1] < costs[0] * 5 / 2
  })
}

test "twice as many merchants, each with its own charge, are about twice the work" {
  set_time_limit(2m)
  play(() => {
    (office, job) = (Office(), each(Job.board, :questions, :search, :preview, :merchants))
    costs = [0, 40].map(first => {
      texts = List.filled_by(40, i => "Toll {Char(0x4e00 + first + i)}")
      for text in texts { _ = office.name(MerchantName(text), text) }
      tolls = texts.map(text => details(office.ann_id, BankText(text), 2.50))
      _ = office.kim.send(Server.charges.add_many(tolls, false))
      sim.bytes_allocated(() => run(office, job, []))
    })

    expect costs[1] < costs[0] * 5 / 2
  })
}

test "last time's words for twice as many questions are about twice the work" {
  set_time_limit(2m)
  play(() => {
    office = Office()
    var texts = List<BankText>()
    costs = [0, 30].map(first => {
      for i in first..first + 30 {
        text = BankText("Toll {Char(0x4e00 + i)}")
        _ = office.name(MerchantName(text), text)
        _ = office.explained_last_month(office.ann, office.ann_id, text, "Bridge")
        texts.push(text)
      }

      tolls = texts.map(text => details(office.ann_id, text, 2.50))
      _ = office.kim.send(Server.charges.add_many(tolls, false))
      repeating = Server.questions.repeat_answers(repeats_for(office.ann))
      sim.bytes_allocated(() => { expect office.ann.send(repeating).size == texts.size })
    })

    expect costs[1] < costs[0] * 5 / 2
  })
}

fn run(office: Office, job: Job, saved: List<Details>) {
  match job {
    :search => { _ = office.kim.send(Server.ledger.search(Query {})) }
    :download => { expect office.kim.get("/charges.csv").status() == 200 }
    :latest => { _ = office.kim.send(Server.ledger.latest()) }
    :paste_again => {
      expect office.kim.send(Server.charges.add_many(saved, true)).all(it => it.is_skipped)
    }
    :to_book => { _ = office.kim.send(Server.answers.to_book()) }
    :preview => { _ = office.kim.send(Server.merchants.preview(none, "Toll")) }
    :merchants => { _ = office.kim.send(Server.merchants.list()) }
    :board => { _ = office.kim.send(Server.board.desks()) }
    :questions => { _ = office.ann.send(Server.questions.mine()) }
  }
}

test "a charge that's listed many times isn't copied for each" {
  play(() => {
    office = Office()
    office.taxis_for_ann([12.00])
    note = Words("語".repeat(1_000))
    _ = office.ann.send(Server.questions.pass_on(shown_to(office.ann), office.bo_id, note))
    ticked = List.filled(1_000, shown_to(office.bo)[0])
    call = each(
      Server.questions.explain(ticked, :business, note),
      Server.questions.pass_on(ticked, office.cy_id, note),
    )
    expect sim.bytes_allocated(() => { _ = office.bo.send(call) }) < ticked.size * note.size
  })
}

import calls { Edit }
import json
import server/access_test { Customer }
import server/scenarios { Reply, TestClient, anonymous }
import server/two_worlds
import ../share/money { Amount }
import ./account { signed_in }
import ./answer { Kind, Words }
import ./answers
import ./bank_text { BankText }
import ./charge { Details, Version }
import ./charges
import ./helpers { Office, details, explain_all, pass_all, repeats_for, shown_to }
import ./main { play }
import ./merchants { Naming }
import ./people { invited }
import ./questions { Repeat }

// This fails if a user can see or change what's another's, or use what's only for staff. It finds
// each export by itself.
test "each route keeps users apart" with scenarios {
  set_time_limit(5m)
  access_test.run(play, set_up_users, [
    :shared("/_calls/reset/*"),
    :shared_reply("/_calls/directory/everyone"),
    :shared_input("/_calls/questions/pass_on", "to_id"),
  ])
}

// The test above lets a `:shared` route send anything. This one plays a scene twice, changing only
// a secret, and fails if any route then sends an outsider something different.
test "only staff can tell what a member's email address is" with scenarios {
  set_time_limit(5m)
  two_worlds.run(play, worlds => {
    (admin, (bo, _)) = (signed_in("admin"), invited("bo"))
    _ = worlds.secretly_either(
      owner: admin,
      outsiders: [bo, anonymous()],
      () => admin.post_call(Server.people.invite("Ann", "ann@example.com", :colleague)),
      () => admin.post_call(Server.people.invite("Ann", "amy@example.com", :colleague)),
    )
  })
}

test "a colleague can't tell what anyone else is asked, or answers" with scenarios {
  set_time_limit(5m)
  two_worlds.run(play, worlds => {
    office = Office()
    _ = office.charge(office.bo_id, "Taxi", 5.00)
    _ = worlds.secretly_either(
      owner: office.ann,
      outsiders: [office.bo, anonymous()],
      () => charge_and_explain(office, "Taxi", 12.00, "Airport"),
      () => charge_and_explain(office, "Casino", 900.00, "Morale"),
    )
  })
}

test "a colleague can't tell that someone else has a charge, even by its id" with scenarios {
  set_time_limit(5m)
  two_worlds.run(play, worlds => {
    office = Office()
    _ = office.charge(office.bo_id, "Taxi", 5.00)
    added = worlds.secretly(
      owner: office.ann,
      outsiders: [office.bo, anonymous()],
      () => office.kim.post_call(Server.charges.add(details(office.ann_id, "Taxi", 5.00))),
    )

    pry_at(office, office.bo, json.decode<Text>(added.body))
  })
}

test "someone who has passed a charge on can't tell what became of it" with scenarios {
  set_time_limit(5m)
  is_passed_again = each(true, false)
  two_worlds.run(play, worlds => {
    office = Office()
    id = office.charge(office.ann_id, "Taxi", 5.00)
    pass_all(office.ann, office.bo_id)
    office.taxis_for_ann([7.00])
    seen = shown_to(office.bo)
    _ = worlds.secretly(owner: office.bo, outsiders: [office.ann], () => if is_passed_again {
      office.bo.post_call(Server.questions.pass_on(seen, office.cy_id, "Ann won't say"))
    } else {
      office.bo.post_call(Server.questions.explain(seen, :business, "Ann's night out"))
    })

    pry_at(office, office.ann, id)
  })
}

test "no colleague can tell what an earlier answer said, even one who now has its charges"
    with scenarios {
  set_time_limit(5m)
  is_sent_back = each(true, false)
  two_worlds.run(play, worlds => {
    office = Office()
    for _ in 0..2 { _ = office.charge(office.bo_id, "Bistro", 85.00) }
    seen = shown_to(office.bo)
    answered = worlds.secretly_either(
      owner: office.kim,
      outsiders: [office.bo, office.cy],
      () => office.bo.post_call(Server.questions.explain(seen, :personal, "Birthday dinner")),
      () => office.bo.post_call(Server.questions.explain(seen, :business, "Client")),
    )

    id = json.decode<Text>(answered.body)
    if is_sent_back {
      office.kim.send(Server.answers.send_back(id, office.cy_id, "Was this the team meal?"))
    } else {
      office.bo.send(Server.answers.take_back(id))
    }

    // One charge is then among their answers, and the other is still among their questions.
    holder = if is_sent_back { office.cy } else { office.bo }
    _ = holder.send(Server.questions.explain(shown_to(holder)[..1], :business, "Team meal"))
  })
}

// How a charge that Ann was asked about again gets to Bo.
type Way = passed | moved | sent_on | card_corrected

test "a colleague can't tell what a note quotes of someone else, however they get its charge"
    with scenarios {
  set_time_limit(5m)
  (way, kind) = each(
    (Way.passed, Kind.business),
    (:moved, :personal),
    (:sent_on, :unknown),
    (:card_corrected, :personal),
  )
  two_worlds.run(play, worlds => {
    office = Office()
    typed = details(office.ann_id, "Clinic", 300.00)
    id = office.kim.send(Server.charges.add(typed))
    seen = shown_to(office.ann)
    answered = worlds.secretly_either(
      owner: office.kim,
      outsiders: [office.bo],
      () => office.ann.post_call(Server.questions.explain(seen, kind, "My treatment")),
      () => office.ann.post_call(Server.questions.explain(seen, :personal, "")),
    )

    answer_id = json.decode<Text>(answered.body)
    office.kim.send(Server.answers.send_back(answer_id, office.ann_id, "When?"))
    match way {
      :passed => pass_all(office.ann, office.bo_id)
      :moved => {
        _ = office.kim.send(Server.questions.pass_on(shown_to(office.ann), office.bo_id, ""))
      }
      :sent_on => {
        office.kim.send(Server.answers.send_back(explain_all(office.ann), office.bo_id, "Yours?"))
      }
      :card_corrected => {
        change = Edit.of(typed, Details { ..typed, cardholder_id: office.bo_id })
        _ = office.kim.send(Server.charges.correct(id, change))
      }
    }
  })
}

test "a colleague can't tell a merchant's beginnings, or the name of one that isn't theirs"
    with scenarios {
  set_time_limit(5m)
  is_theirs = each(true, false)
  two_worlds.run(play, worlds => {
    office = Office.with_two_orders()
    _ = office.ann.send(Server.questions.explain(shown_to(office.ann)[..1], :business, "Monitor"))
    (one, other) = if is_theirs {
      (
        Naming { name: "Amazon", beginnings: "AMZN" },
        Naming { name: "Amazon", beginnings: "AM\nPrime" },
      )
    } else {
      (
        Naming { name: "Clinic", beginnings: "Clinic" },
        Naming { name: "Casino", beginnings: "Bet" },
      )
    }

    _ = worlds.secretly_either(
      owner: office.kim,
      outsiders: [office.ann, office.bo, anonymous()],
      () => office.kim.post_call(Server.merchants.add(one)),
      () => office.kim.post_call(Server.merchants.add(other)),
    )
  })
}

// The writes that `two_worlds` makes up wouldn't have both a charge's id and its revision.
fn pry_at(office: Office, outsider: TestClient, id: Text) {
  for revision in 1..=3 {
    ticked = [Version { id, revision }]
    _ = outsider.post_call(Server.questions.explain(ticked, :personal, ""))
    _ = outsider.post_call(Server.questions.repeat_answers([Repeat { ticked, words: "Airport" }]))
    for to_id in [office.ann_id, office.bo_id, office.cy_id] {
      _ = outsider.post_call(Server.questions.pass_on(ticked, to_id, ""))
    }
  }
}

fn charge_and_explain(office: Office, text: BankText, amount: Amount, words: Words) -> Reply {
  for _ in 0..2 { _ = office.charge(office.ann_id, text, amount) }
  office.ann.post_call(Server.questions.explain([shown_to(office.ann)[0]], :business, words))
}

// List what a lower role may use after `except`, so that a route that's added later is refused too.
const only_for_admins = """
  /_calls/people/* except /_calls/people/list /_calls/people/invite /_calls/people/withdraw
  /_calls/people/set_disabled
  """

// This is called for each of two users, on one server. If the test can't make an export work, it
// prints a line to add here, and a release waits for that.
fn set_up_users(name: Str) -> Customer {
  ((user, user_id), (signed_out, _)) = (invited(name), invited("old-{name}"))
  ((clerk, clerk_id), (leaver, leaver_id)) =
    (invited("clerk-{name}", :bookkeeper), invited("left-{name}", :bookkeeper))
  admin = signed_in("admin")
  for shop in ["bakery", "taxi", "hotel", "garage"] {
    _ = admin.send(Server.charges.add(details(user_id, "{name}'s {shop}", 12.00)))
  }

  naming = Naming { name: "{name}'s cabs", beginnings: "{name}'s taxi" }
  _ = admin.send(Server.merchants.add(naming))
  _ = user.send(Server.questions.explain([shown_to(user)[0]], :business, "{name}'s lunch"))
  _ = user.send(Server.questions.pass_on([shown_to(user)[0]], clerk_id, "{name}'s note"))
  _ = admin.send(Server.charges.add(details(user_id, "{name}'s bakery", 12.00)))
  _ = user.send(Server.questions.repeat_answers(repeats_for(user)))
  _ = admin.send(Server.charges.add(details(user_id, "{name}'s bakery", 12.00)))
  expect signed_out.post("/_calls/sign_out", "").status() == 204
  _ = admin.send(Server.charges.add(details(leaver_id, "{name}'s train", 12.00)))
  Customer {
    people: [user],
    staff: [copy admin, copy clerk],  // They may see every user's data.
    staff_only: [
      "/_calls/people/*",
      "/_calls/charges/*",
      "/_calls/ledger/*",
      "/_calls/merchants/*",
      "/_calls/reminders/*",
      "/charges.csv",
      "/_calls/board/*",
      "/_calls/answers/* except /_calls/answers/mine /_calls/answers/take_back",
    ],
    refused: [(signed_out, "/_calls/account/me"), (clerk, only_for_admins)],
    leavers: [(leaver, admin.new_call(Server.people.set_disabled(leaver_id, true)))],
  }
}

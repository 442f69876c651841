// Answering one question.
import test_tabs { css }
import server/scenarios { becomes_true, kill, start, wait }
import ./answers
import ./charge { Details }
import ./helpers { Office, explain_all, shown_to, totals }
import ./main { play }

with scenarios

test "an answer doesn't cover a charge that was left out, or added since" {
  play(() => {
    office = Office()
    office.taxis_for_ann([1.00, 20.00])
    seen = shown_to(office.ann)
    _ = office.charge(office.ann_id, "Taxi", 300.00)
    _ = office.ann.send(Server.questions.explain([seen[0]], :business, "Airport"))
    expect totals(office.ann) == ["320.00"]
  })
}

test "nobody else can explain a charge, not even the bookkeeper" {
  play(() => {
    office = Office()
    office.taxis_for_ann([12.00])
    explaining = Server.questions.explain(shown_to(office.ann), :business, "Airport")
    expect office.bo.send(explaining) fails e and e.kind is :not_found
    expect office.kim.send(explaining) fails e and e.message == "That question is for someone else."
    expect totals(office.ann) == ["12.00"]
  })
}

test "if any charge in an answer is out of date, none of it is saved" {
  play(() => {
    office = Office()
    office.taxis_for_ann([1.00, 20.00])
    seen = shown_to(office.ann)
    _ = office.ann.send(Server.questions.explain([seen[1]], :personal, ""))
    expect office.ann.send(Server.questions.explain(seen, :business, "Airport")) fails e
      and e.message.contains("nothing was saved")
    expect totals(office.ann) == ["1.00"]
  })
}

test "an answer needs a charge, and words if it was for work" {
  play(() => {
    office = Office()
    office.taxis_for_ann([12.00])
    expect explain_all(office.bo) fails e and e.message == "Tick at least one charge."
    expect explain_all(office.ann, text: " \n") fails e and e.message == "Say what it was for."
  })
}

test "an answer that's sent again after a restart is saved once" {
  play(() => {
    office = Office()
    office.taxis_for_ann([12.00])
    same_call = office.ann.with_header("idempotency-key", "k1")
    explaining = Server.questions.explain(shown_to(office.ann), :business, "Airport")
    first = same_call.send(explaining)
    kill()
    start([])
    expect same_call.send(explaining) == first and totals(office.ann).is_empty()
  })
}

test "an answer covers all of its charges or none, even if the server crashes or its disk fails" {
  play(() => {
    office = Office()
    office.taxis_for_ann([12.00, 3.00])
    same_call = office.ann.with_header("idempotency-key", "k1")
    explaining = Server.questions.explain(shown_to(office.ann), :business, "Airport")
    _ = simulate(() => same_call.post_call(explaining))
    expect totals(office.ann).is_empty() or totals(office.ann) == ["15.00"]
    _ = same_call.send(explaining)
    expect office.kim.send(Server.answers.to_book()).map(it => "{it.explanation.total}")
      == ["15.00"]
  })
}

test "one answer can't span two questions" {
  play(() => {
    office = Office()
    office.taxis_for_ann([12.00])
    _ = office.charge(office.ann_id, "Hotel", 90.00)
    expect explain_all(office.ann) fails e
      and e.message
        == "These charges were regrouped, so nothing was saved. Answer one question at a time."
  })
}

// ## Through the page

test "a colleague leaves a charge out, and then explains it by itself" with test_tabs {
  play(() => {
    office = Office()
    office.taxis_for_ann([10.10, 20.20, 5.00])
    tab = office.ann.open_tab("/")
    tab.click("Explain 3 charges · $35.30")
    expect tab.is_visible("Say what it was for.")

    tab.click("Taxi, Jan 2, 2027, $5.00")
    expect tab.is_visible("1 left out will stay open")
    tab.type("What was it for?", "Airport")
    tab.click("Explain 2 charges · $30.30")
    expect tab.texts(css(".question .amount")) == ["$5.00"] and tab.value("What was it for?") == ""

    tab.click("Personal")
    tab.click("Explain 1 charge · $5.00")
    expect tab.is_visible("Thanks! That's 1 charge explained.")
    expect office.kim.send(Server.answers.to_book()).map(it => it.explanation.answer.kind)
      == [:business, :personal]
    expect tab.is_visible("Nothing to explain")
  })
}

test "a charge that arrives while someone types is marked, and isn't covered" with test_tabs {
  play(() => {
    office = Office()
    office.taxis_for_ann([12.00])
    tab = office.ann.open_tab("/")
    tab.type("What was it for?", "Airport")
    _ = office.charge(office.ann_id, "TAXI 99", 800.00)
    expect becomes_true(15s, () => tab.is_visible("New or changed"))
    expect not tab.is_checked("TAXI 99, Jan 2, 2027, $800.00")
    tab.click("Explain 1 charge · $12.00")
    expect totals(office.ann) == ["800.00"]
  })
}

test "an answer gets through a bad network, and covers nothing that came meanwhile" with test_tabs {
  play(() => {
    office = Office()
    office.taxis_for_ann([12.00])
    tab = office.ann.open_tab("/")
    tab.type("What was it for?", "Airport")
    tab.set_network(each(:lost_request(1), :lost_reply(1), :late_request(5s)))
    tab.click("Explain 1 charge · $12.00")
    _ = office.charge(office.ann_id, "Taxi", 800.00)
    wait(45s)
    expect totals(office.ann) == ["800.00"]
    expect not tab.has_text(css("body"), "nothing was saved")
  })
}

test "if a charge is corrected while an answer is on its way, Ann is told and keeps her words"
    with test_tabs {
  play(() => {
    office = Office()
    id = office.charge(office.ann_id, "Taxi", 8.00)
    tab = office.ann.open_tab("/")
    tab.type("What was it for?", "Airport")
    tab.set_network(:late_request(5s))
    tab.click("Explain 1 charge · $8.00")
    office.correct(id, it => Details { ..it, amount: 800.00 })
    wait(30s)
    expect tab.has_text(css(".question"), "nothing was saved") and tab.is_visible("New or changed")
    expect tab.value("What was it for?") == "Airport" and totals(office.ann) == ["800.00"]
  })
}

type BeforeReload = nothing_else | one_is_left_out | another_arrives

test "after a reload, a begun answer's words are quoted in a notice, and never put back"
    with test_tabs {
  play(() => {
    office = Office()
    office.taxis_for_ann([12.00, 3.00])
    tab = office.ann.open_tab("/questions")
    change = each(BeforeReload.all)
    if change is :one_is_left_out { tab.click("Taxi, Jan 2, 2027, $3.00") }
    tab.type("What was it for?", "Airport")
    if change is :another_arrives { office.taxis_for_ann([800.00]) }
    tab.reload()
    expect tab.value("What was it for?") == "" and tab.has_text(css("#notices"), "Airport")
  })
}

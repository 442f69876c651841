import test_tabs { css }
import server/scenarios
import ../share/money { Amount }
import ./bank_text { BankText }
import ./charges
import ./helpers { Office, details, explain_all, pass_all, shown_to, totals }
import ./main { play }
import ./people
import ./questions

with scenarios

test "the board shows what's open with each person, and what has been answered" with test_tabs {
  play(() => {
    office = Office()
    _ = office.charge(office.cy_id, "Casino", 77.00, date: "2026-11-01")
    _ = office.cy.send(Server.questions.explain(shown_to(office.cy), :unknown, ""))
    _ = office.charge(office.cy_id, "Paper", 3.01)
    _ = explain_all(office.cy)
    office.taxis_for_ann([0.10, 0.20])
    pass_all(office.ann, office.bo_id)
    _ = office.charge(office.ann_id, "Hotel", 100.00)
    _ = office.charge(office.bo_id, "Taxi", 60.00, date: "2026-12-15")
    _ = office.charge(office.bo_id, "Adobe", 70.00)

    tab = office.kim.open_tab("/")
    expect tab.address() == "/board"
    expect tab.texts(css(".stats dd")) == [
      "$230.30", "5 charges in 4 questions",
      "$80.01", "2 answers, 1 not recognized",
      "Dec 15, 2026", "Waiting on 2 people in all",
    ]
    expect tab.texts(css(".desk h2")) == ["Bo", "Ann"]
    expect tab.texts(css(".desk hgroup p")) == ["3 questions", "1 question"]
    expect tab.texts(css(".desk .total")) == ["$130.30", "$100.00"]
    expect tab.texts(css("summary .merchant > span")) == ["Adobe", "Taxi", "Taxi", "Hotel"]
    expect tab.texts(css("summary .amount")) == ["$70.00", "$60.00", "$0.30", "$100.00"]
    expect tab.texts(css("nav .count")) == ["2"]
    expect tab.is_visible("2 charges on Ann's card")
  })
}

test "a new board says how to begin" with test_tabs {
  play(() => {
    tab = Office().kim.open_tab("/board")
    expect tab.is_visible("No open charges")
    expect tab.texts(css(".stats dd"))
      == ["$0.00", "0 charges in 0 questions", "$0.00", "0 answers"]
  })
}

test "when someone leaves, their questions stay on the board until Kim moves them" with test_tabs {
  play(() => {
    office = Office()
    office.taxis_for_ann([12.00])
    office.kim.send(Server.people.set_disabled(office.ann_id, true))
    tab = office.kim.open_tab("/board")
    expect tab.is_visible("Ann has left, so these need to go to someone else.")
    tab.click(css("summary"))
    tab.click("Ask someone else about Taxi")
    tab.type("Pass to", "Cy")
    tab.click("Pass on")
    expect tab.texts(css(".desk h2")) == ["Cy"] and totals(office.cy) == ["12.00"]
  })
}

test "a colleague is offered none of the bookkeeper's screens, and is refused them" with test_tabs {
  play(() => {
    office = Office()
    _ = office.charge(office.bo_id, "Casino", 77.00)
    tab = office.ann.open_tab("/")
    expect tab.address() == "/questions" and tab.count(css("nav a")) == 0
    tab.visit(each("/board", "/answers", "/add", "/charges", "/merchants", "/people"))
    expect tab.is_visible("Go to the start") and not tab.has_text(css("body"), "Casino")
    expect office.ann.send(Server.board.desks()) fails e and e.kind is :forbidden
  })
}

test "a question opens to show its charges, and which of them a note is about" with test_tabs {
  play(() => {
    office = Office()
    office.taxis_for_ann([1.00, 20.00])
    pass_all(office.ann, office.bo_id)
    office.taxis_for_ann([300.00])
    _ = office.kim.send(Server.questions.pass_on(shown_to(office.ann), office.bo_id, "Also yours"))
    tab = office.kim.open_tab("/board")
    tab.click(css("summary"))
    expect tab.texts(css(".lines .amount")) == ["$1.00", "$20.00", "$300.00"]
    expect tab.texts(css(".remarks p > span"))
      == ["Ann passed 2 of these on", "Kim moved 1 of these"]
  })
}

test "a long desk counts all of its questions, and draws just those near the window"
    with test_tabs {
  set_time_limit(2m)
  play(() => {
    office = Office()
    tolls = List.filled_by(300, i => {
      details(office.ann_id, BankText("Toll {Char(0x4e00 + i)}"), Amount.units(300 - i))
    })

    _ = office.kim.send(Server.charges.add_many(tolls, false))
    tab = office.kim.open_tab("/board")
    expect tab.is_visible("300 charges in 300 questions")
    amounts = tab.texts(css("summary .amount"))
    expect amounts[..3] == ["$3.00", "$2.99", "$2.98"] and amounts.size < 100
  })
}

// Which questions someone is shown, and in what order.
import test_tabs { css }
import server/scenarios { anonymous, becomes_true }
import ./helpers { Office, totals }
import ./main { play }

with scenarios

test "each person is asked only about their own card" {
  play(() => {
    office = Office()
    office.taxis_for_ann([12.00])
    _ = office.charge(office.bo_id, "Taxi", 30.00)
    expect totals(office.ann) == ["12.00"]
    expect office.cy.send(Server.questions.mine()).is_empty()
    expect office.kim.send(Server.questions.mine()).is_empty()
    expect anonymous().send(Server.questions.mine()) fails e and e.kind is :signed_out
  })
}

test "of two questions for the same amount, the older comes first" {
  play(() => {
    office = Office()
    _ = office.charge(office.ann_id, "Bar", 5.00, date: "2027-02-20")
    _ = office.charge(office.ann_id, "Zoo", 5.00, date: "2027-01-05")
    expect office.ann.send(Server.questions.mine()).map(it => it.title) == ["Zoo", "Bar"]
  })
}

// ## Through the page

test "a colleague sees the three questions that clear the most, and can ask for the rest"
    with test_tabs {
  play(() => {
    office = Office()
    tab = office.ann.open_tab("/")
    expect tab.is_visible("Nothing to explain")

    _ = office.charge(office.ann_id, "Bakery", 4.10)
    _ = office.charge(office.ann_id, "UBER *TRIP 88", 30.10, date: "2027-02-12")
    _ = office.charge(office.ann_id, "Uber Trip 12", 30.20, date: "2027-02-03")
    _ = office.charge(office.ann_id, "Adobe", 59.99)
    _ = office.charge(office.ann_id, "Hilton", 1200.00)
    _ = office.charge(office.ann_id, "Hilton", -200.00)
    _ = office.charge(office.ann_id, "Parking", 7.00)
    expect becomes_true(15s, () => tab.is_visible("5 questions about 7 charges, $1,131.39 in all"))
    expect tab.texts(css(".question h2")) == ["Hilton", "Uber Trip", "Adobe"]
    expect tab.texts(css(".question .total")) == ["$1,000.00", "$60.30", "$59.99"]
    expect tab.texts(css(".question .amount"))
      == ["$1,200.00", "-$200.00", "$30.20", "$30.10", "$59.99"]
    expect tab.texts(css(".question .day"))[2..4] == ["Feb 3, 2027", "Feb 12, 2027"]
    expect tab.is_visible("Still to come: 2 questions about 2 charges, $11.10 in all")

    tab.click("Show the rest")
    expect tab.texts(css(".question h2")) == ["Hilton", "Uber Trip", "Adobe", "Parking", "Bakery"]
  })
}

test "a question that's being answered stays when larger ones arrive" with test_tabs {
  play(() => {
    office = Office()
    office.taxis_for_ann([12.00])
    tab = office.ann.open_tab("/")
    tab.type("What was it for?", "Airport")
    for text in ["Adobe", "Delta", "Hilton"] { _ = office.charge(office.ann_id, text, 500.00) }
    expect becomes_true(15s, () => tab.count(css(".question")) == 4)
    tab.click("Explain 1 charge · $12.00")
    expect totals(office.ann) == ["500.00", "500.00", "500.00"]
  })
}

import test_tabs { css }
import server/scenarios
import ./helpers { Office, explain_all, pass_all, shown_to, totals }
import ./main { play }
import ./questions

with scenarios

test "only a bookkeeper can read everyone's answers, or book one" {
  play(() => {
    office = Office()
    office.taxis_for_ann([12.00])
    id = explain_all(office.ann)
    expect office.ann.send(Server.answers.to_book()) fails e and e.kind is :forbidden
    expect office.ann.send(Server.answers.set_booked(id, true)) fails e and e.kind is :forbidden
    office.kim.send(Server.answers.set_booked(id, true))
    expect office.kim.send(Server.answers.to_book()).is_empty()
  })
}

test "one answer can't span two questions" {
  play(() => {
    office = Office()
    office.taxis_for_ann([12.00])
    _ = office.charge(office.ann_id, "Hotel", 90.00)
    expect explain_all(office.ann) fails e and e.message == "Answer one question at a time."
  })
}

// ## Through the page

test "Kim reads each answer with just the charges it covers, books one, and undoes that"
    with test_tabs {
  play(() => {
    office = Office()
    office.taxis_for_ann([10.10, 20.20, 5.00])
    seen = shown_to(office.ann)
    _ = office.ann.send(Server.questions.explain(seen[..2], :business, "Airport runs"))
    pass_all(office.ann, office.bo_id)
    _ = office.bo.send(Server.questions.explain(shown_to(office.bo), :unknown, ""))
    office.taxis_for_ann([700.00])

    tab = office.kim.open_tab("/answers")
    expect tab.is_visible("2 answers to book, covering 3 charges and $35.30")
    expect tab.texts(css(".explanation h2")) == ["Taxi", "Taxi Not recognized"]
    expect tab.texts(css(".explanation hgroup p")) == ["Ann answered now", "Bo answered now"]
    expect tab.texts(css("blockquote")) == ["Airport runs"]
    expect tab.texts(css(".total")) == ["$30.30", "$5.00"]
    expect tab.texts(css(".amount")) == ["$10.10", "$20.20", "$5.00"]
    expect tab.is_visible("1 charge on Ann's card")

    tab.click(css(".explanation:first-of-type .primary"))
    expect tab.is_visible("1 answer to book, covering 1 charge and $5.00")
    tab.click("Undo")
    expect tab.texts(css(".total")) == ["$30.30", "$5.00"]
  })
}

import test_tabs { css }
import server/scenarios
import ./helpers { Office, explain_all, pass_all, shown_to, totals }
import ./main { play }
import ./questions

with scenarios

test "only a bookkeeper can read everyone's answers, or book one" {
  play(() => {
    office = Office()
    office.taxis_for_ann([12.00])
    id = explain_all(office.ann)
    expect office.ann.send(Server.answers.to_book()) fails e and e.kind is :forbidden
    expect office.ann.send(Server.answers.set_booked(id, true)) fails e and e.kind is :forbidden
    office.kim.send(Server.answers.set_booked(id, true))
    expect office.kim.send(Server.answers.to_book()).is_empty()
  })
}

// ## Through the page

test "Kim reads each answer with just the charges it covers, books one, and undoes that"
    with test_tabs {
  play(() => {
    office = Office()
    office.taxis_for_ann([10.10, 20.20, 5.00])
    seen = shown_to(office.ann)
    _ = office.ann.send(Server.questions.explain(seen[..2], :business, "Airport runs"))
    pass_all(office.ann, office.bo_id)
    _ = office.bo.send(Server.questions.explain(shown_to(office.bo), :unknown, ""))
    office.taxis_for_ann([700.00])

    tab = office.kim.open_tab("/answers")
    expect tab.is_visible("2 answers to book, covering 3 charges and $35.30")
    expect tab.texts(css(".explanation h2")) == ["Taxi", "Taxi Not recognized"]
    expect tab.texts(css(".explanation hgroup p")) == ["Ann answered now", "Bo answered now"]
    expect tab.texts(css("blockquote")) == ["Airport runs"]
    expect tab.texts(css(".total")) == ["$30.30", "$5.00"]
    expect tab.texts(css(".amount")) == ["$10.10", "$20.20", "$5.00"]
    expect tab.is_visible("1 charge on Ann's card")

    tab.click(css(".explanation:first-of-type .primary"))
    expect tab.is_visible("1 answer to book, covering 1 charge and $5.00")
    tab.click("Undo")
    expect tab.texts(css(".total")) == ["$30.30", "$5.00"]
  })
}

test "Ann sees her own answers, and takes back one that isn't booked" with test_tabs {
  play(() => {
    office = Office()
    office.taxis_for_ann([12.00])
    office.kim.send(Server.answers.set_booked(explain_all(office.ann, text: "Airport"), true))
    _ = office.charge(office.ann_id, "Hotel", 40.00)
    _ = office.charge(office.ann_id, "Hotel", 2.05)
    _ = explain_all(office.ann, text: "Trade fair")
    _ = office.charge(office.bo_id, "Bar", 9.00)
    _ = explain_all(office.bo)

    tab = office.ann.open_tab("/")
    expect tab.texts(css(".my-answers p")) == ["Trade fair", "Airport"]
    expect tab.texts(css(".my-answers .amount")) == ["$42.05", "$12.00"]
    expect tab.texts(css(".outcome")) == ["Take back", "Booked"]
    tab.click("Take back Hotel")
    expect tab.is_visible("Explain 2 charges · $42.05")
  })
}

test "an old answer stays on Ann's list until it's booked" {
  play(() => {
    office = Office()
    for month in 1..=7 {
      office.taxis_for_ann([12.00])
      id = explain_all(office.ann, text: "{month}")
      if month > 1 { office.kim.send(Server.answers.set_booked(id, true)) }
    }

    expect office.ann.send(Server.answers.mine()).map(it => Text(it.answer.text)).join("")
      == "765431"
  })
}

test "Ann is offered her own last answer about a merchant, and nobody else's" with test_tabs {
  play(() => {
    office = Office()
    for (person, id, text) in [
      (office.ann, office.ann_id, "Trial"),
      (office.ann, office.ann_id, "Design license"),
      (office.bo, office.bo_id, "Bo's secret"),
    ] {
      _ = office.charge(id, "ADOBE 01", 59.99)
      _ = explain_all(person, text: text)
    }

    _ = office.charge(office.ann_id, "Adobe 02", 59.99)
    tab = office.ann.open_tab("/")
    tab.click(css(".suggestion"))
    expect tab.value("What was it for?") == "Design license"
  })
}

test "a personal charge is marked, and its words aren't offered as a reason for work"
    with test_tabs {
  play(() => {
    office = Office()
    office.taxis_for_ann([12.00])
    _ = office.ann.send(Server.questions.explain(shown_to(office.ann), :personal, "I'll pay cash"))
    expect office.kim.open_tab("/answers").texts(css(".explanation h2")) == ["Taxi Personal"]
    office.taxis_for_ann([12.00])
    expect office.ann.send(Server.questions.mine())[0].last_answer is none
  })
}

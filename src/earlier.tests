import calls { Edit }
import test_tabs { css }
import extra/data_table { Query }
import server/scenarios { TestClient, kill, start, wait }
import ./answer { Words }
import ./answers
import ./charge { Details, Version }
import ./charges
import ./helpers { Office, details, explain_all, shown_to, totals }
import ./ledger
import ./main { play }
import ./people
import ./questions

with scenarios

fn call_personal(person: TestClient, ticked: [Version], words: Words = "") -> Text {
  person.send(Server.questions.explain(ticked, :personal, words))
}

test "an answer that's sent on to Cy outlasts a correction and a restart" with test_tabs {
  play(() => {
    office = Office()
    id = office.charge(office.bo_id, "Bistro", 85.00, date: "2027-01-02")
    answer_id = call_personal(office.bo, shown_to(office.bo), words: "Birthday dinner")
    wait(5m)
    office.kim.send(Server.answers.send_back(answer_id, office.cy_id, "Was this the team meal?"))
    sent = office.cy.post_call(Server.questions.mine())
    expect sent.contains("Was this the team meal?")
    expect not sent.contains("Birthday") and not sent.contains("personal")

    was = details(office.bo_id, "Bistro", 85.00, date: "2027-01-02")
    _ = office.kim.send(Server.charges.correct(id, Edit.of(was, Details { ..was, amount: 58.00 })))
    kill()
    start([])
    tab = office.kim.open_tab("/charges")
    expect tab.texts(css("td .status, td .amount")) == ["Asking Cy", "$58.00"]
    expect tab.texts(css(".earlier span, .earlier time, .earlier q, .earlier small"))
      == ["Bo said personal", "5 minutes ago", "Birthday dinner", "Sent back by Kim"]
  })
}

test "the list has earlier answers oldest first, even once a charge is booked" with test_tabs {
  play(() => {
    office = Office()
    _ = office.charge(office.bo_id, "Spa", 240.00)
    office.bo.send(Server.answers.take_back(call_personal(office.bo, shown_to(office.bo))))
    unknown = office.bo.send(Server.questions.explain(shown_to(office.bo), :unknown, ""))
    office.kim.send(Server.answers.send_back(unknown, office.kim_id, "I'll look"))
    office.kim.send(Server.answers.send_back(explain_all(office.kim), office.kim_id, "Or not"))
    office.kim.send(Server.answers.set_booked(explain_all(office.kim, text: "Prize"), true))
    office.kim.send(Server.people.set_disabled(office.bo_id, true))

    tab = office.kim.open_tab("/charges")
    expect tab.texts(css("td .status, td .words")) == ["Booked", "Prize"]
    expect tab.texts(css(".earlier span"))
      == ["Bo said personal", "Bo said not recognized", "Kim said for work"]
    expect tab.texts(css(".earlier small"))
      == ["Taken back", "Sent back by Kim", "Sent back by Kim"]
  })
}

test "an earlier answer explains nothing, and is deleted with its charge" {
  play(() => {
    office = Office()
    office.taxis_for_ann([12.00])
    download = office.kim.get("/charges.csv").body
    office.ann.send(Server.answers.take_back(explain_all(office.ann, text: "Airport")))
    expect totals(office.ann) == ["12.00"] and office.kim.get("/charges.csv").body == download
    expect office.ann.send(Server.questions.mine())[0].last_answer is none
    expect office.kim.send(Server.ledger.search(Query { search: "Airport" })).page.total == 0

    office.kim.send(Server.charges.delete(shown_to(office.ann)[0]))
    office.taxis_for_ann([12.00])
    expect office.kim.send(Server.ledger.latest()).map(it => it.earlier.size) == [0]
  })
}

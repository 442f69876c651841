import csv
import tasks
import test_tabs { css }
import extra/data_table { Query }
import server/scenarios { TestClient, kill, start, wait }
import ./answer { Words }
import ./answers
import ./charge { Details, Version }
import ./charges
import ./helpers { Office, explain_all, shown_to, totals }
import ./ledger
import ./main { play }
import ./people
import ./questions

with scenarios

fn call_personal(person: TestClient, ticked: [Version], words: Words = "") -> Text {
  person.send(Server.questions.explain(ticked, :personal, words))
}

// Bo has spa charges of $240 and then $60.
fn spa_office() -> Office {
  office = Office()
  _ = office.charge(office.bo_id, "Spa", 240.00)
  _ = office.charge(office.bo_id, "Spa", 60.00)
  office
}

test "before booking a gift, Kim sees once that Bo first said personal" with test_tabs {
  play(() => {
    office = spa_office()
    office.bo.send(Server.answers.take_back(call_personal(office.bo, shown_to(office.bo))))
    _ = explain_all(office.bo, text: "Client gift")

    tab = office.kim.open_tab("/answers")
    expect tab.is_visible("1 answer to book, covering 2 charges and $300.00")
    expect tab.texts(css(".explanation h2, blockquote")) == ["Spa", "Client gift"]
    expect tab.texts(css(".earlier span, .earlier small"))
      == ["Bo said personal", "Earlier answer, taken back"]
    expect csv.rows(office.kim.get("/charges.csv").body, ',')[1..].map(row => row.join("|")) == [
      "2027-01-02|Spa|240.00|Bo|explained|Bo|for work|Client gift|",
      "2027-01-02|Spa|60.00|Bo|explained|Bo|for work|Client gift|",
    ]

    // Bo isn't sent it, or even a place for it.
    sent = office.bo.post_call(Server.answers.mine())
    expect sent.contains("Client gift")
    expect not sent.contains("personal") and not sent.contains("earlier")
  })
}

test "Kim sees how many of an answer's charges an earlier one was about" with test_tabs {
  play(() => {
    office = spa_office()
    office.bo.send(Server.answers.take_back(call_personal(office.bo, shown_to(office.bo)[1..])))
    _ = explain_all(office.bo, text: "Client gift")

    tab = office.kim.open_tab("/answers")
    expect tab.texts(css(".earlier span")) == ["Bo said personal about 1 of the 2 charges"]
    tab.visit("/charges")
    expect tab.texts(css(".earlier span, td .amount")) == ["Bo said personal", "$60.00", "$240.00"]
  })
}

test "two earlier answers that say the same are both shown, oldest first" with test_tabs {
  play(() => {
    office = spa_office()
    first = call_personal(office.bo, shown_to(office.bo)[1..])
    wait(5m)
    second = call_personal(office.bo, shown_to(office.bo))
    wait(2m)
    for id in [second, first] { office.bo.send(Server.answers.take_back(id)) }
    _ = explain_all(office.bo)
    expect office.kim.open_tab("/answers").texts(css(".earlier time"))
      == ["7 minutes ago", "2 minutes ago"]
  })
}

test "if an answer is taken back and sent back at once, it's kept once, as it ended" {
  play(() => {
    office = spa_office()
    id = explain_all(office.bo)
    simulate(only: [], () => {
      attempts = [
        (office.kim, Server.answers.send_back(id, office.cy_id, "Yours?")),
        (office.bo, Server.answers.take_back(id)),
      ]
      saved = tasks.map_index(2, i => attempts[i].0.post_call(attempts[i].1).status() < 300)
      expect saved[0] != saved[1]
      for entry in office.kim.send(Server.ledger.latest()) {
        expect entry.earlier.map(it => it.sent_back_by is not none) == [saved[0]]
      }
    })
  })
}

test "an answer that's sent on to Cy outlasts a correction and a restart" with test_tabs {
  play(() => {
    office = Office()
    id = office.charge(office.bo_id, "Bistro", 85.00)
    answer_id = call_personal(office.bo, shown_to(office.bo), words: "Birthday dinner")
    wait(5m)
    office.kim.send(Server.answers.send_back(answer_id, office.cy_id, "Was this the team meal?"))
    sent = office.cy.post_call(Server.questions.mine())
    expect sent.contains("Was this the team meal?")
    expect not sent.contains("Birthday") and not sent.contains("personal")

    office.correct(id, it => Details { ..it, amount: 58.00 })
    kill()
    start([])
    tab = office.kim.open_tab("/charges")
    expect tab.texts(css("td .status, td .amount")) == ["Asking Cy", "$58.00"]
    expect tab.texts(css(".earlier span, .earlier time, .earlier q, .earlier small")) == [
      "Bo said personal",
      "5 minutes ago",
      "Birthday dinner",
      "Earlier answer, sent back by Kim",
    ]
  })
}

test "the list has earlier answers oldest first, even once a charge is booked" with test_tabs {
  play(() => {
    office = Office()
    _ = office.charge(office.bo_id, "Spa", 240.00)
    office.bo.send(Server.answers.take_back(call_personal(office.bo, shown_to(office.bo))))
    unknown = office.bo.send(Server.questions.explain(shown_to(office.bo), :unknown, ""))
    office.kim.send(Server.answers.send_back(unknown, office.kim_id, "I'll look"))
    office.kim.send(Server.answers.send_back(explain_all(office.kim), office.kim_id, "Or not"))
    office.kim.send(Server.answers.set_booked(explain_all(office.kim, text: "Prize"), true))
    office.kim.send(Server.people.set_disabled(office.bo_id, true))

    tab = office.kim.open_tab("/charges")
    expect tab.texts(css("td .status, td .words")) == ["Booked", "Prize"]
    expect tab.texts(css(".earlier span"))
      == ["Bo said personal", "Bo said not recognized", "Kim said for work"]
    expect tab.texts(css(".earlier small")) == [
      "Earlier answer, taken back",
      "Earlier answer, sent back by Kim",
      "Earlier answer, sent back by Kim",
    ]
  })
}

test "an earlier answer explains nothing, and is deleted with its charge" {
  play(() => {
    office = Office()
    office.taxis_for_ann([12.00])
    download = office.kim.get("/charges.csv").body
    office.ann.send(Server.answers.take_back(explain_all(office.ann, text: "Airport")))
    expect totals(office.ann) == ["12.00"] and office.kim.get("/charges.csv").body == download
    expect office.ann.send(Server.questions.mine())[0].last_answer is none
    expect office.kim.send(Server.ledger.search(Query { search: "Airport" })).page.total == 0

    office.kim.send(Server.charges.delete(shown_to(office.ann)[0]))
    office.taxis_for_ann([12.00])
    expect office.kim.send(Server.ledger.latest()).map(it => it.earlier.size) == [0]
  })
}

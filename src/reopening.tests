// Taking an answer back, and sending one back.
import tasks
import test_tabs { css }
import server/scenarios { wait }
import ./answers
import ./helpers { Office, explain_all, pass_all, shown_to, totals }
import ./main { play }
import ./people
import ./questions

with scenarios

test "only its writer can take an answer back, and only a bookkeeper can send it back" {
  play(() => {
    office = Office()
    office.taxis_for_ann([12.00, 3.00])
    id = explain_all(office.ann)
    expect office.bo.send(Server.answers.take_back(id)) fails e and e.kind is :not_found
    expect office.kim.send(Server.answers.take_back(id)) fails e and e.kind is :forbidden
    expect office.ann.send(Server.answers.send_back(id, office.bo_id, "Why?")) fails e
      and e.kind is :forbidden
    office.ann.send(Server.answers.take_back(id))
    expect totals(office.ann) == ["15.00"]
  })
}

test "an answer that's booked stays, and one that's taken back can't be booked" {
  play(() => {
    office = Office()
    office.taxis_for_ann([12.00])
    first = explain_all(office.ann)
    office.ann.send(Server.answers.take_back(first))
    second = explain_all(office.ann, text: "Something else")
    expect office.kim.send(Server.answers.set_booked(first, true)) fails e
      and e.message.contains("taken back")

    office.kim.send(Server.answers.set_booked(second, true))
    expect office.ann.send(Server.answers.take_back(second)) fails e
      and e.message.contains("booked")
    expect office.kim.send(Server.answers.send_back(second, office.ann_id, "Why?")) fails e
      and e.message.contains("booked")
  })
}

test "if an answer is booked and taken back at once, just one of those happens" {
  play(() => {
    office = Office()
    office.taxis_for_ann([12.00])
    id = explain_all(office.ann)
    simulate(only: [], () => {
      attempts = [
        (office.kim, Server.answers.set_booked(id, true)),
        (office.ann, Server.answers.take_back(id)),
      ]
      saved = tasks.map_index(2, i => attempts[i].0.post_call(attempts[i].1).status() < 300)
      expect saved[0] != saved[1] and totals(office.ann).is_empty() == saved[0]
    })
  })
}

test "an answer from before a charge was reopened doesn't explain it again" {
  play(() => {
    office = Office()
    office.taxis_for_ann([12.00])
    explaining = Server.questions.explain(shown_to(office.ann), :business, "Stuff")
    office.kim.send(Server.answers.send_back(office.ann.send(explaining), office.ann_id, "What?"))
    expect office.ann.send(explaining) fails e and e.kind is :not_found
  })
}

test "an answer can be sent on to someone else, but not to one who passed it on" {
  play(() => {
    office = Office()
    office.taxis_for_ann([12.00])
    pass_all(office.ann, office.bo_id)
    id = explain_all(office.bo)
    expect office.kim.send(Server.answers.send_back(id, office.ann_id, "Yours?")) fails e
      and e.message.contains("can't go back")
    expect office.kim.send(Server.answers.send_back(id, office.bo_id, " ")) fails e
      and e.message == "Say what you'd like to know."
    office.kim.send(Server.answers.send_back(id, office.cy_id, "Yours?"))
    expect totals(office.cy) == ["12.00"] and totals(office.bo).is_empty()
  })
}

// ## Through the page

test "Kim asks for more, and Ann sees that with what she said before" with test_tabs {
  play(() => {
    office = Office()
    office.taxis_for_ann([12.00])
    _ = explain_all(office.ann, text: "Client visit")
    kim = office.kim.open_tab("/answers")
    kim.click("Ask again")
    kim.type("What would you like to know?", "Which client?")
    kim.click("Send")
    expect kim.is_visible("No answers to book")

    ann = office.ann.open_tab("/")
    expect ann.is_visible("Kim asked again about this")
    expect ann.texts(css(".remarks q")) == ["Which client?", "Client visit"]
  })
}

test "if Ann leaves while Kim is asking her again, her answer is kept" with test_tabs {
  play(() => {
    office = Office()
    office.taxis_for_ann([12.00])
    id = explain_all(office.ann)
    kim = office.kim.open_tab("/answers")
    kim.click("Ask again")
    kim.type("What would you like to know?", "Which client?")
    kim.set_network(:late_request(5s))
    kim.click("Send")
    office.kim.send(Server.people.set_disabled(office.ann_id, true))
    wait(30s)
    expect office.kim.send(Server.answers.to_book()).map(it => it.explanation.answer.id) == [id]
    expect kim.is_visible("Ann has left.")
  })
}

// Passing questions on.
import tasks
import test_tabs { css }
import server/scenarios { TestClient, becomes_true }
import ./answers
import ./helpers { Office, pass_all, shown_to, totals }
import ./main { play }
import ./people
import ./questions

with scenarios

test "a question that's passed on leaves the passer, and stays apart from the receiver's own" {
  play(() => {
    office = Office()
    office.taxis_for_ann([12.00, 3.00])
    _ = office.charge(office.bo_id, "Taxi", 40.00)
    pass_all(office.ann, office.bo_id)
    expect totals(office.ann).is_empty() and totals(office.bo) == ["40.00", "15.00"]
  })
}

test "a charge never returns to someone who passed it on, however far it has gone" {
  play(() => {
    office = Office()
    office.taxis_for_ann([12.00])
    pass_all(office.ann, office.bo_id)
    pass_all(office.bo, office.cy_id)
    (name, id) = each(("Ann", office.ann_id), ("Bo", office.bo_id))
    going_back = Server.questions.pass_on(shown_to(office.cy), id, "")
    for sender in [office.cy, office.kim] {
      expect sender.send(going_back) fails e
        and e.message == "{name} has already passed one of these on, so it can't go back to them."
    }

    expect totals(office.cy) == ["12.00"]
  })
}

test "a later charge from the same merchant still goes to the cardholder, and has its own past" {
  play(() => {
    office = Office()
    office.taxis_for_ann([12.00])
    pass_all(office.ann, office.bo_id)
    pass_all(office.bo, office.cy_id)
    office.taxis_for_ann([300.00])
    expect totals(office.ann) == ["300.00"]

    pass_all(office.ann, office.cy_id)
    expect totals(office.cy) == ["312.00"]
    expect pass_all(office.cy, office.bo_id) fails _
    _ = office.cy.send(Server.questions.pass_on([shown_to(office.cy)[1]], office.bo_id, ""))
    expect totals(office.bo) == ["300.00"] and totals(office.cy) == ["12.00"]
  })
}

test "a question can't go to whoever has it, to a stranger, or to someone who has left" {
  play(() => {
    office = Office()
    office.taxis_for_ann([12.00])
    office.kim.send(Server.people.set_disabled(office.cy_id, true))
    expect pass_all(office.ann, office.ann_id) fails e and e.message == "Ann already has this."
    expect pass_all(office.ann, "nobody") fails e and e.message == "Choose someone to ask."
    expect pass_all(office.ann, office.cy_id) fails e and e.message == "Cy has left."
  })
}

test "only the bookkeeper can move someone else's question, and it may be moved back" {
  play(() => {
    office = Office()
    office.taxis_for_ann([12.00])
    taking = Server.questions.pass_on(shown_to(office.ann), office.bo_id, "")
    expect office.bo.send(taking) fails e and e.kind is :not_found
    _ = office.kim.send(taking)
    pass_all(office.bo, office.ann_id)
    expect totals(office.ann) == ["12.00"]
  })
}

test "if any charge in a pass is out of date, none of them goes" {
  play(() => {
    office = Office()
    office.taxis_for_ann([12.00, 3.00])
    seen = shown_to(office.ann)
    answer_id = office.ann.send(Server.questions.explain([seen[1]], :personal, ""))
    office.ann.send(Server.answers.take_back(answer_id))
    for sender in [office.ann, office.kim] {
      expect sender.send(Server.questions.pass_on(seen, office.bo_id, "")) fails e
        and e.message.contains("nothing was saved")
    }

    expect totals(office.ann) == ["15.00"] and totals(office.bo).is_empty()
  })
}

test "a charge that's listed twice is passed on once, and explained once" {
  play(() => {
    office = Office()
    office.taxis_for_ann([12.00])
    twice = shown_to(office.ann) + shown_to(office.ann)
    _ = office.ann.send(Server.questions.pass_on(twice, office.bo_id, "Yours"))
    question = copy office.bo.send(Server.questions.mine())[0]
    expect question.lines.map(line => line.passed_by) == [[office.ann_id]]
    expect question.remarks.map(remark => remark.charge_count) == [1]

    version = question.lines[0].version
    _ = office.bo.send(Server.questions.explain([version, version], :personal, ""))
    expect office.kim.send(Server.answers.to_book()).map(it => "{it.explanation.total}")
      == ["12.00"]
  })
}

test "if a charge is explained, passed on and moved all at once, just one of those happens" {
  play(() => {
    office = Office()
    office.taxis_for_ann([12.00])
    seen = shown_to(office.ann)
    simulate(only: [], () => {
      saved = tasks.map_index(3, i => {
        reply = match i {
          0 => office.ann.post_call(Server.questions.explain(seen, :business, "Airport"))
          1 => office.ann.post_call(Server.questions.pass_on(seen, office.bo_id, ""))
          else => office.kim.post_call(Server.questions.pass_on(seen, office.cy_id, ""))
        }

        reply.status() < 300
      })

      expect saved.count(it => it) == 1 and totals(office.ann).is_empty()
      expect totals(office.bo).is_empty() != saved[1] and totals(office.cy).is_empty() != saved[2]
    })
  })
}

// ## Through the page

test "Ann passes on part of a question, and Bo sees why and can't send it back" with test_tabs {
  play(() => {
    office = Office()
    office.taxis_for_ann([12.00, 3.50])
    ann = office.ann.open_tab("/")
    ann.click("Taxi, Jan 2, 2027, $3.50")
    ann.click("Pass to someone else")
    expect ann.is_visible("1 charge, $12.00")
    ann.type("Pass to", "Bo")
    ann.type("A note for them (optional)", "You had my card")
    ann.click("Pass on")
    expect ann.is_visible("1 charge passed to Bo.")
    expect ann.texts(css(".question .total")) == ["$3.50"]

    bo = office.bo.open_tab("/")
    expect bo.is_visible("1 charge on Ann's card") and bo.is_visible("Ann passed this on")
    expect bo.is_visible("You had my card")
    bo.click("Pass to someone else")
    expect bo.texts(css("option"))
      == ["Choose someone", "Admin", "Ann (already passed it on)", "Cy", "Kim"]
    expect bo.texts(css("option[disabled]")) == ["Ann (already passed it on)"]
  })
}

test "passing one charge on doesn't tick another that Ann left out of her answer" with test_tabs {
  play(() => {
    office = Office()
    office.taxis_for_ann([12.00, 800.00])
    ann = office.ann.open_tab("/")
    ann.click("Taxi, Jan 2, 2027, $800.00")
    ann.type("What was it for?", "Airport")
    ann.click("Pass to someone else")
    ann.type("Pass to", "Bo")
    ann.click("Pass on")
    expect ann.value("What was it for?") == "Airport"
    expect not ann.is_checked("Taxi, Jan 2, 2027, $800.00")
  })
}

// Correcting and deleting charges.
import calls { Edit }
import test_tabs { css }
import server/scenarios { becomes_true }
import ./charge { Details }
import ./charges
import ./helpers { Office, details, explain_all, pass_all, shown_to, totals }
import ./ledger
import ./main { play }
import ./questions

with scenarios

test "an answer to a charge that has since been corrected is refused" {
  play(() => {
    office = Office()
    id = office.charge(office.ann_id, "Taxi", 8.00)
    seen = shown_to(office.ann)
    office.correct(id, it => Details { ..it, amount: 800.00 })
    expect office.ann.send(Server.questions.explain(seen, :business, "Airport")) fails _
    expect office.kim.send(Server.charges.delete(seen[0])) fails _
    expect totals(office.ann) == ["800.00"]
  })
}

test "correcting a merchant or a cardholder puts a charge in the right question" {
  play(() => {
    office = Office()
    office.taxis_for_ann([1.00])
    id = office.charge(office.kim_id, "Txai", 20.00)
    office.correct(id, it => Details { ..it, merchant: "Taxi", cardholder_id: office.ann_id })
    expect totals(office.ann) == ["21.00"] and totals(office.kim).is_empty()

    // That wasn't Kim passing it on, so it can be hers again.
    office.correct(id, it => Details { ..it, cardholder_id: office.kim_id })
    expect totals(office.kim) == ["20.00"]
  })
}

test "correcting the cardholder doesn't return a charge to someone who passed it on" {
  play(() => {
    office = Office()
    id = office.charge(office.ann_id, "Taxi", 12.00)
    pass_all(office.ann, office.bo_id)
    for cardholder_id in [office.bo_id, office.ann_id] {
      office.correct(id, it => Details { ..it, cardholder_id })
    }

    expect totals(office.ann).is_empty() and totals(office.bo) == ["12.00"]
  })
}

test "a charge that has been explained can't be corrected or deleted" {
  play(() => {
    office = Office()
    id = office.charge(office.ann_id, "Taxi", 12.00)
    _ = explain_all(office.ann)
    expect office.correct(id, it => Details { ..it, amount: 99.00 }) fails e
      and e.message.contains("has been explained")
    version = copy office.kim.send(Server.ledger.latest())[0].version
    expect office.kim.send(Server.charges.delete(version)) fails e and e.kind is :not_found
  })
}

test "a colleague can't correct or delete even their own charge" {
  play(() => {
    office = Office()
    office.taxis_for_ann([12.00])
    version = copy shown_to(office.ann)[0]
    change = Edit.of(details(office.ann_id, "Taxi", 12.00), details(office.ann_id, "Taxi", 1.00))
    expect office.ann.send(Server.charges.correct(version.id, change)) fails e
      and e.kind is :forbidden
    expect office.ann.send(Server.charges.delete(version)) fails e and e.kind is :forbidden
  })
}

// ## Through the page

test "Kim corrects an amount, which unticks it on Ann's screen, and then deletes it"
    with test_tabs {
  play(() => {
    office = Office()
    office.taxis_for_ann([8.00])
    (ann, kim) = (office.ann.open_tab("/"), office.kim.open_tab("/add"))
    kim.click("Change Taxi, Jan 2, 2027, $8.00")
    kim.click("Correct…")
    kim.type(css("dialog input[inputmode]"), "80")
    kim.click("Save")
    expect kim.texts(css("td .amount")) == ["$80.00"]
    expect becomes_true(15s, () => ann.is_visible("New or changed"))
    expect ann.is_disabled("Tick a charge to explain")

    kim.click("Change Taxi, Jan 2, 2027, $80.00")
    kim.click("Delete…")
    kim.click("Delete")
    expect becomes_true(15s, () => ann.is_visible("Nothing to explain"))
  })
}

import server/scenarios { anonymous }
import ./helpers { Office, details }
import ./main { play }

with scenarios

test "only a bookkeeper can add a charge" {
  play(() => {
    office = Office()
    adding = Server.charges.add(details(office.ann_id, "Taxi", 12.00))
    _ = office.kim.send(adding)
    expect office.ann.send(adding) fails e and e.kind is :forbidden
    expect anonymous().send(adding) fails e and e.kind is :signed_out
  })
}

test "a charge needs a date that has come, and a cardholder who exists" {
  play(() => {
    office = Office()
    _ = office.charge(office.ann_id, "Taxi", 12.00, date: "2027-03-01")
    expect office.charge(office.ann_id, "Taxi", 12.00, date: "2027-03-02") fails e
      and e.message == "That date hasn't come yet."
    expect office.charge(office.ann_id, "Taxi", 12.00, date: "0027-02-10") fails e
      and e.message == "Check the year."
    expect office.charge("nobody", "Taxi", 12.00) fails e
      and e.message == "Choose whose card it was."
  })
}

test "an amount of nothing, or with part of a cent, is refused" {
  play(() => {
    office = Office()
    adding = Server.charges.add(details(office.ann_id, "Taxi", 12.34))
    body = adding.body.replace("12.34", each("0", "12.345", "10000000"))
    expect office.kim.send(calls.ExportCall { ..adding, body }) fails e and e.kind is :invalid
  })
}

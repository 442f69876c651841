// A request's work mustn't grow much faster than the data. What it allocates stands in for its
// time, since that's the same on every machine.
import sim
import extra/data_table { Query }
import server/scenarios
import ./charges
import ./helpers { Office, details }
import ./ledger
import ./main { play }

with scenarios

test "the list of all charges copes with many on one card and one day" {
  play(() => {
    office = Office()
    tolls = List.filled(150, details(office.ann_id, "Toll", 2.50))
    costs = List.filled_by(2, _ => {
      _ = office.kim.send(Server.charges.add_many(tolls, false))
      sim.bytes_allocated(() => { _ = office.kim.send(Server.ledger.search(Query {})) })
    })

    expect costs[1] < costs[0] * 5 / 2
  })
}

// What the other tests share.
import time
import server/scenarios { TestClient }
import ../share/money { Amount }
import ./charge { Details, Merchant }
import ./charges
import ./people { invited }

pub fn day(text: Str) -> time.Date { time.Date.parse(text) else panic("that isn't a date") }

// A scene starts on 2027-03-01.
pub fn details(
  cardholder_id: Str,
  merchant: Merchant,
  amount: Amount,
  date: Str = "2027-02-10",
) -> Details {
  Details { date: day(date), merchant, amount, cardholder_id }
}

// Kim keeps the books, and Ann, Bo and Cy are her colleagues.
pub data Office {
  kim: TestClient,
  ann: TestClient,
  bo: TestClient,
  cy: TestClient,
  kim_id: Text,
  ann_id: Text,
  bo_id: Text,
  cy_id: Text,
}

pub fn Office.new() -> Office {
  (kim, kim_id) = invited("Kim", :bookkeeper)
  ((ann, ann_id), (bo, bo_id), (cy, cy_id)) = (invited("Ann"), invited("Bo"), invited("Cy"))
  Office { kim, ann, bo, cy, kim_id, ann_id, bo_id, cy_id }
}

// Has Kim add a charge, and returns its id.
pub fn Office.charge(
  self,
  cardholder_id: Str,
  merchant: Merchant,
  amount: Amount,
  date: Str = "2027-02-10",
) -> Text {
  @kim.send(Server.charges.add(details(cardholder_id, merchant, amount, date: date)))
}

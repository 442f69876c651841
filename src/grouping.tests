import ../share/money { Amount }
import ./bank_text { BankText }
import ./charge
import ./helpers { details }

fn filed(id: Str, cardholder_id: Str, text: BankText, amount: Amount) -> Filed {
  Filed { id, charge: Charge(details(cardholder_id, text, amount)) }
}

fn ids(groups: [Group]) -> List<Text> {
  groups.map(found => found.charges.map(it => it.id).join(""))
}

test "charges are grouped by cardholder and merchant, with the most money first" {
  groups = group(Catalog([]), [
    filed("a", "ann", "UBER *TRIP 1", 0.10),
    filed("b", "bo", "Uber Trip", 0.25),
    filed("c", "ann", "Uber Eats", 9.00),
    filed("d", "ann", "uber trip #2", 0.20),
  ])
  expect ids(groups) == ["c", "ad", "b"]
  expect groups.map(found => "{found.total}") == ["9.00", "0.30", "0.25"]
}

test "a refund lowers the total, but is more money to clear" {
  groups = group(Catalog([]), [
    filed("a", "ann", "Cafe", 100.00),
    filed("b", "ann", "Hotel", 90.00),
    filed("c", "ann", "Hotel", -90.00),
  ])
  expect ids(groups) == ["bc", "a"]
  expect groups[0].total == 0 and groups[0].clears == 180
}

test "groups that tie stay in order, and no charges make no groups" {
  expect ids(group(Catalog([]), [filed("a", "ann", "Zoo", 5.00), filed("b", "ann", "Bar", 5.00)]))
    == ["a", "b"]
  expect group(Catalog([]), []).is_empty()
}

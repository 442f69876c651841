import calls { Edit }
import tasks
import test_tabs { BrowserTab, css }
import server/scenarios { TestClient, anonymous, wait }
import ../share/money { Amount }
import ./account { signed_in }
import ./helpers { Office, details, totals }
import ./main { play }
import ./questions

with scenarios

test "only a bookkeeper can add a charge" {
  play(() => {
    office = Office()
    adding = Server.charges.add(details(office.ann_id, "Taxi", 12.00))
    _ = office.kim.send(adding)
    expect office.ann.send(adding) fails e and e.kind is :forbidden
    expect anonymous().send(adding) fails e and e.kind is :signed_out
  })
}

test "a charge needs a date that has come, and a cardholder who exists" {
  play(() => {
    office = Office()
    _ = office.charge(office.ann_id, "Taxi", 12.00, date: "2027-03-01")
    expect office.charge(office.ann_id, "Taxi", 12.00, date: "2027-03-02") fails e
      and e.message == "That date hasn't come yet."
    expect office.charge(office.ann_id, "Taxi", 12.00, date: "0027-02-10") fails e
      and e.message == "Check the year."
    expect office.charge("nobody", "Taxi", 12.00) fails e
      and e.message == "Choose whose card it was."
  })
}

test "an amount of nothing, or with part of a cent, is refused" {
  play(() => {
    office = Office()
    adding = Server.charges.add(details(office.ann_id, "Taxi", 12.34))
    body = adding.body.replace("12.34", each("0", "12.345", "10000000"))
    expect office.kim.send(calls.ExportCall { ..adding, body }) fails e and e.kind is :invalid
  })
}

// Has Kim paste these, and returns whether each was skipped.
fn skips(office: Office, pasted: List<Details>, skips_known: Bool = true) -> List<Bool> {
  office.kim.send(Server.charges.add_many(pasted, skips_known)).map(it => it.is_skipped)
}

test "a statement that's pasted again adds only what's new, unless Kim says otherwise" {
  play(() => {
    office = Office()
    office.taxis_for_ann([12.00])
    fare = details(office.ann_id, "Taxi", 12.00)
    pasted = [fare, fare, details(office.ann_id, "Taxi", 12.00, date: "2027-02-11")]
    expect skips(office, pasted) == [true, false, false]
    expect skips(office, pasted) == [true, true, true]
    expect skips(office, pasted, skips_known: false) == [false, false, false]
    expect totals(office.ann) == ["72.00"]
  })
}

// The merchant of each charge that someone is being asked about, in the order that they were added.
fn merchants(person: TestClient) -> List<Text> {
  person.send(Server.questions.mine()).flat_map(it => it.lines.map(line => copy line.merchant))
}

test "a pasted ticket isn't taken for another that differs only in its number" {
  play(() => {
    office = Office()
    _ = office.charge(office.ann_id, "DELTA AIR 0062341", 612.40)
    saved = details(office.ann_id, "DELTA AIR 0062341", 612.40)
    other = details(office.ann_id, "DELTA AIR 0062342", 612.40)
    _ = skips(office, each<List<Details>>([other, saved], [other]))
    expect merchants(office.ann) == ["DELTA AIR 0062341", "DELTA AIR 0062342"]
  })
}

test "the same fare on another card isn't taken for a repeat" {
  play(() => {
    office = Office()
    office.taxis_for_ann([12.00])
    pasted = [details(office.bo_id, "Taxi", 12.00), details(office.ann_id, "Taxi", 12.00)]
    expect skips(office, pasted) == [false, true]
    expect totals(office.ann) == ["12.00"] and totals(office.bo) == ["12.00"]
  })
}

// Each of these differs from the first in one way. With so few, one charge is often corrected to
// what another said.
type Fare = usual | other_card | other_day | other_text | other_amount

fn Fare.details(self, office: Office) -> Details {
  usual = details(office.ann_id, "Taxi", 12.00)
  match self {
    :usual => usual
    :other_card => Details { ..usual, cardholder_id: office.bo_id }
    :other_day => details(office.ann_id, "Taxi", 12.00, date: "2027-02-11")
    :other_text => Details { ..usual, merchant: "Cab" }
    :other_amount => Details { ..usual, amount: 21.00 }
  }
}

// A line of a statement, and what Kim corrects it to, twice over.
type History = [Fare; 3]

test "however a statement was corrected, pasting it again adds nothing" (
  histories: [History; 5],
  skips_known: Bool,
) {
  set_time_limit(2m)
  play(() => {
    office = Office()
    stages = [0, 1, 2].map(stage => histories.map(it => it[stage].details(office)))
    for i, outcome in office.kim.send(Server.charges.add_many(stages[0], skips_known)) {
      for stage in 1..3 {
        change = Edit.of(stages[stage - 1][i], stages[stage][i])
        _ = office.kim.send(Server.charges.correct(outcome.id, change))
      }
    }

    // Nor does one in which the bank has made some of the corrections too.
    for mended in 0..=histories.size {
      pasted = stages[2][..mended] + stages[0][mended..]
      expect skips(office, pasted).all(it => it) and skips(office, pasted.reversed()).all(it => it)
    }
  })
}

test "in the largest paste, every line can move to another charge to make room for the last" {
  set_time_limit(2m)
  play(() => {
    office = Office()
    fares = List.filled_by(501, i => details(office.ann_id, "Taxi", Amount.units(i + 1)))
    for i, outcome in office.kim.send(Server.charges.add_many(fares[..500], true)) {
      _ = office.kim.send(Server.charges.correct(outcome.id, Edit.of(fares[i], fares[i + 1])))
    }

    again = office.kim.send(Server.charges.add_many(fares[..500].reversed(), true))
    expect again.all(it => it.is_skipped and it.is_corrected)
  })
}

test "if two bookkeepers paste the same statement at once, each charge is added once" {
  play(() => {
    office = Office()
    bookkeepers = [office.kim, signed_in("admin")]
    pasted = [details(office.ann_id, "Taxi 1", 12.00), details(office.ann_id, "Taxi 2", 12.00)]
    simulate(only: [], () => {
      outcomes = tasks.map_index(2, i => bookkeepers[i].send(Server.charges.add_many(pasted, true)))
      expect outcomes.map(both => both.count(it => it.is_skipped)).sorted() == [0, 2]
      expect merchants(office.ann) == ["Taxi 1", "Taxi 2"]
    })
  })
}

test "if a pasted charge is wrong, or there are too many, none is added" {
  play(() => {
    office = Office()
    fare = details(office.ann_id, "Taxi", 12.00)
    late = details(office.ann_id, "Hotel", 90.00, date: "2027-12-01")
    expect office.kim.send(Server.charges.add_many([fare, late], true)) fails e
      and e.message == "Hotel, 2027-12-01: That date hasn't come yet."
    expect office.kim.send(Server.charges.add_many(List.filled(501, fare), true)) fails e
      and e.message == "Paste up to 500 charges at a time."
    expect office.ann.send(Server.charges.add_many([fare], true)) fails e and e.kind is :forbidden
    expect totals(office.ann).is_empty()
  })
}

// ## Through the page

fn type_charge(tab: BrowserTab, merchant: Str, amount: Str) {
  tab.type("Merchant", merchant)
  tab.type("Amount", amount)
  tab.click(css("form button"))
}

test "the bookkeeper types in a run of charges, and a repeat is pointed out" with test_tabs {
  play(() => {
    office = Office()
    tab = office.kim.open_tab("/")
    tab.click("Add charges")
    expect tab.value("Date") == "2027-03-01"
    tab.type("Cardholder", "Ann")
    tab.type("Date", "2027-02-12")
    type_charge(tab, "Hilton 12", "1,204.50")
    expect tab.value("Merchant") == "" and tab.value("Date") == "2027-02-12"
    expect tab.is_focused("Date")

    type_charge(tab, "Hilton", "-4.5")
    type_charge(tab, "Delta", "-4.5")
    expect not tab.is_visible("Duplicate?")
    type_charge(tab, "HILTON", "1204.5")
    expect tab.texts(css("td .amount")) == ["$1,204.50", "-$4.50", "-$4.50", "$1,204.50"]
    expect tab.count(css(".badge", text: "Duplicate?")) == 2
    expect tab.count(css("td", text: "Feb 12, 2027")) == 4
    expect totals(office.ann) == ["2404.50", "-4.50"]
  })
}

test "a mistake is explained, and what was typed stays" with test_tabs {
  play(() => {
    tab = Office().kim.open_tab("/add")
    tab.type("Cardholder", "Ann")
    type_charge(tab, "Taxi", "0")
    expect tab.is_visible("Enter an amount such as 42.50, or -42.50 for a refund.")
    tab.type("Date", "2027-12-02")
    type_charge(tab, "Taxi", "12")
    expect tab.is_visible("That date hasn't come yet.") and tab.value("Merchant") == "Taxi"
  })
}

test "a charge is added once, whatever the network does" with test_tabs {
  play(() => {
    office = Office()
    tab = office.kim.open_tab("/add")
    tab.type("Cardholder", "Ann")
    tab.set_network(each(:lost_request(1), :lost_reply(1), :repeat(5s)))
    type_charge(tab, "Taxi", "12")
    wait(45s)
    expect totals(office.ann) == ["12.00"]
  })
}

test "Kim pastes a statement, mends a line, and sees how it was read" with test_tabs {
  play(() => {
    office = Office()
    office.taxis_for_ann([12.00])
    tab = office.kim.open_tab("/add")
    tab.click("Paste several")
    tab.type("Whose card", "Ann")
    tab.type(css("textarea"), "1/2/27\tTaxi\t12\n2/3/27\tHotel\t90,50")
    tab.type("Order of dates", "month/day/year")
    expect tab.is_visible("Line 2: “90,50” isn't an amount such as 42.50.")
    expect tab.is_disabled(css("dialog .primary"))

    tab.type(css("textarea"), "1/2/27\tTaxi\t12\n2/3/27\tHotel\t90.50")
    expect tab.texts(css(".preview span"))
      == ["Jan 2, 2027", "Taxi", "$12.00", "Feb 3, 2027", "Hotel", "$90.50"]
    tab.click("Add 2 charges · $102.50")
    expect tab.is_visible("1 charge added, and 1 already here.")
    expect totals(office.ann) == ["90.50", "12.00"]
  })
}

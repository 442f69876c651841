// Pasting a statement, and pasting it again.
import calls { Edit }
import csv
import tasks
import test_tabs { BrowserTab, css, open_blank_tab }
import server/scenarios { TestClient, kill, start, wait }
import ../share/money { Amount }
import ./account { signed_in }
import ./bank_text { BankText }
import ./charge { Details }
import ./charges
import ./helpers { Office, asked, details, shown_to, totals }
import ./ledger
import ./main { play }
import ./questions

with scenarios

// Has Kim paste these, and returns whether each was skipped.
fn skips(office: Office, pasted: List<Details>, skips_known: Bool = true) -> List<Bool> {
  office.kim.send(Server.charges.add_many(pasted, skips_known)).map(it => it.is_skipped)
}

test "a statement that's pasted again adds only what's new, unless Kim says otherwise" {
  play(() => {
    office = Office()
    office.taxis_for_ann([12.00])
    fare = details(office.ann_id, "Taxi", 12.00)
    pasted = [fare, fare, details(office.ann_id, "Taxi", 12.00, date: "2027-02-11")]
    expect skips(office, pasted) == [true, false, false]
    expect skips(office, pasted) == [true, true, true]
    expect skips(office, pasted, skips_known: false) == [false, false, false]
    expect totals(office.ann) == ["72.00"]
  })
}

// The bank text of each charge that someone is being asked about, in the order that they were
// added.
fn bank_texts(person: TestClient) -> List<Text> {
  person.send(Server.questions.mine()).flat_map(it => it.lines.map(line => copy line.merchant))
}

test "a pasted ticket isn't taken for another that differs only in its number" {
  play(() => {
    office = Office()
    _ = office.charge(office.ann_id, "DELTA AIR 0062341", 612.40)
    saved = details(office.ann_id, "DELTA AIR 0062341", 612.40)
    other = details(office.ann_id, "DELTA AIR 0062342", 612.40)
    _ = skips(office, each<List<Details>>([other, saved], [other]))
    expect bank_texts(office.ann) == ["DELTA AIR 0062341", "DELTA AIR 0062342"]
  })
}

test "the same fare on another card isn't taken for a repeat" {
  play(() => {
    office = Office()
    office.taxis_for_ann([12.00])
    pasted = [details(office.bo_id, "Taxi", 12.00), details(office.ann_id, "Taxi", 12.00)]
    expect skips(office, pasted) == [false, true]
    expect totals(office.ann) == ["12.00"] and totals(office.bo) == ["12.00"]
  })
}

test "if two bookkeepers paste the same statement at once, each charge is added once" {
  play(() => {
    office = Office()
    bookkeepers = [office.kim, signed_in("admin")]
    pasted = [details(office.ann_id, "Taxi 1", 12.00), details(office.ann_id, "Taxi 2", 12.00)]
    simulate(only: [], () => {
      outcomes = tasks.map_index(2, i => bookkeepers[i].send(Server.charges.add_many(pasted, true)))
      expect outcomes.map(both => both.count(it => it.is_skipped)).sorted() == [0, 2]
      expect bank_texts(office.ann) == ["Taxi 1", "Taxi 2"]
    })
  })
}

test "if a pasted charge is wrong, or there are too many, none is added" {
  play(() => {
    office = Office()
    fare = details(office.ann_id, "Taxi", 12.00)
    late = details(office.ann_id, "Hotel", 90.00, date: "2027-12-01")
    expect office.kim.send(Server.charges.add_many([fare, late], true)) fails e
      and e.message == "Hotel, 2027-12-01: That date hasn't come yet."
    expect office.kim.send(Server.charges.add_many(List.filled(501, fare), true)) fails e
      and e.message == "Paste up to 500 charges at a time."
    expect office.ann.send(Server.charges.add_many([fare], true)) fails e and e.kind is :forbidden
    expect totals(office.ann).is_empty()
  })
}

// ## Through the page

// Fills in the dialog, and leaves it open.
fn begin_paste(tab: BrowserTab, lines: [Str], cardholder: Str = "Ann") {
  tab.click("Paste several")
  tab.type("Whose card", cardholder)
  tab.paste(css("textarea"), lines.join("\n"))
}

fn paste(tab: BrowserTab, lines: [Str], cardholder: Str = "Ann", skips_known: Bool = true) {
  begin_paste(tab, lines, cardholder: cardholder)
  if not skips_known { tab.click("Skip charges that are already here") }
  tab.click(css("dialog .primary"))
}

fn skipped(tab: BrowserTab) -> List<Text> { tab.texts(css(".skipped .line-number")) }

// The bank texts in the one question that Ann is being asked.
fn anns_question(office: Office) -> List<Text> {
  [question] = office.ann.send(Server.questions.mine()) else panic("she has one question")
  question.lines.map(line => copy line.merchant)
}

test "Kim pastes a statement, mends a line, and sees how it was read" with test_tabs {
  play(() => {
    office = Office()
    office.taxis_for_ann([12.00])
    tab = office.kim.open_tab("/add")
    tab.click("Paste several")
    tab.type("Whose card", "Ann")
    tab.type(css("textarea"), "1/2/27\tTaxi\t12\n2/3/27\tHotel\t90,50")
    tab.type("Order of dates", "month/day/year")
    expect tab.is_visible("Line 2: “90,50” isn't an amount such as 42.50.")
    expect tab.is_disabled(css("dialog .primary"))

    tab.type(css("textarea"), "1/2/27\tTaxi\t12\n2/3/27\tHotel\t90.50")
    expect tab.texts(css(".preview span"))
      == ["Jan 2, 2027", "Taxi", "$12.00", "Feb 3, 2027", "Hotel", "$90.50"]
    tab.click("Add 2 charges · $102.50")
    expect tab.is_visible("1 charge added, and 1 already here.")
    expect totals(office.ann) == ["90.50", "12.00"]
  })
}

test "Kim pastes two tickets, then again, and then without skipping" with test_tabs {
  play(() => {
    office = Office()
    _ = office.charge(office.ann_id, "DELTA AIR 0062341", 612.40)
    tickets: [Str] = [
      "2027-01-02, DELTA AIR 0062342, 612.40",
      "2027-01-02, DELTA AIR 0062341, 612.40",
    ]
    tab = office.kim.open_tab("/add")
    paste(tab, tickets)
    expect tab.is_visible("1 charge added, and 1 already here.")
    expect tab.texts(css(".skipped li span"))
      == ["Line 2", "Jan 2, 2027", "DELTA AIR 0062341", "$612.40"]
    expect anns_question(office) == ["DELTA AIR 0062341", "DELTA AIR 0062342"]
    expect totals(office.ann) == ["1224.80"]
    expect tab.count(css(".badge", text: "Duplicate?")) == 2

    paste(tab, tickets)
    expect skipped(tab) == ["Line 1", "Line 2"] and totals(office.ann) == ["1224.80"]

    paste(tab, tickets, skips_known: false)
    expect tab.is_visible("2 charges added.") and tab.count(css(".skipped")) == 0
    expect anns_question(office).size == 4 and totals(office.ann) == ["2449.60"]
  })
}

test "a saved charge accounts for one line, in its own spelling, and a heading is a line"
    with test_tabs {
  play(() => {
    office = Office()
    _ = office.charge(office.ann_id, "UBER *TRIP 88", 24.60)
    tab = office.kim.open_tab("/add")
    paste(tab, [
      "Date, Merchant, Amount",
      "2027-01-02, UBER *TRIP 88, 24.60",
      "2027-01-02, UBER *TRIP 88, 24.60",
      "2027-01-02, Uber *Trip 88, 24.60",
    ])

    expect skipped(tab) == ["Line 2"] and totals(office.ann) == ["73.80"]
    expect anns_question(office) == ["UBER *TRIP 88", "UBER *TRIP 88", "Uber *Trip 88"]
  })
}

const taxi = "2027-01-02, Taxi, 12"

test "the list stays until Kim dismisses it or leaves the screen" with test_tabs {
  play(() => {
    office = Office()
    office.taxis_for_ann([12.00])
    tab = office.kim.open_tab("/add")
    paste(tab, ["", "", taxi])
    office.taxis_for_ann([3.00])
    wait(5m)
    paste(tab, ["2027-12-01, Hotel, 90"])
    expect tab.is_visible("Hotel, 2027-12-01: That date hasn't come yet.")
    tab.click("Cancel")
    expect skipped(tab) == ["Line 3"]

    for control in each<List<Text>>(["Dismiss"], ["Board", "Add"]) {
      tab.click(css("nav a, .skipped button", text: control))
    }

    expect tab.is_visible("Last added") and tab.count(css(".skipped")) == 0
  })
}

test "the list is of the lines that were sent, whatever happens before the reply" with test_tabs {
  play(() => {
    office = Office()
    office.taxis_for_ann([12.00])
    tab = office.kim.open_tab("/add")
    tab.set_network(each(:late_request(5s), :lost_reply(1)))
    paste(tab, ["2027-01-02, Hotel, 90", taxi])
    tab.type(css("textarea"), "2027-02-11, Zoo, 1")
    if each(true, false) { tab.click("Cancel") }
    wait(45s)
    expect tab.texts(css(".skipped li span")) == ["Line 2", "Jan 2, 2027", "Taxi", "$12.00"]
    expect totals(office.ann) == ["90.00", "12.00"]
  })
}

test "the largest paste is accounted for, even if its reply is lost" with test_tabs {
  set_time_limit(2m)
  play(() => {
    office = Office()
    office.taxis_for_ann([12.00])
    tab = office.kim.open_tab("/add")
    tab.set_network(:lost_reply(1))
    paste(tab, List.filled(499, "2027-01-02, Taxi, 1") + [taxi])
    wait(45s)
    expect skipped(tab) == ["Line 500"] and totals(office.ann) == ["511.00"]
  })
}

// ## Charges that were corrected

// Each of these differs from the first in one way. With so few, one charge is often corrected to
// what another said.
type Fare = usual | other_card | other_day | other_text | other_amount

fn Fare.details(self, office: Office) -> Details {
  usual = details(office.ann_id, "Taxi", 12.00)
  match self {
    :usual => usual
    :other_card => Details { ..usual, cardholder_id: office.bo_id }
    :other_day => details(office.ann_id, "Taxi", 12.00, date: "2027-02-11")
    :other_text => Details { ..usual, merchant: "Cab" }
    :other_amount => Details { ..usual, amount: 21.00 }
  }
}

// A line of a statement, and what Kim corrects it to, twice over.
type History = [Fare; 3]

test "however a statement was corrected, pasting it again adds nothing" (
  histories: [History; 5],
  skips_known: Bool,
) {
  set_time_limit(2m)
  play(() => {
    office = Office()
    stages = [0, 1, 2].map(stage => histories.map(it => it[stage].details(office)))
    for i, outcome in office.kim.send(Server.charges.add_many(stages[0], skips_known)) {
      for stage in 1..3 {
        change = Edit.of(stages[stage - 1][i], stages[stage][i])
        _ = office.kim.send(Server.charges.correct(outcome.id, change))
      }
    }

    // Nor does one in which the bank has made some of the corrections too.
    for mended in 0..=histories.size {
      pasted = stages[2][..mended] + stages[0][mended..]
      expect skips(office, pasted).all(it => it) and skips(office, pasted.reversed()).all(it => it)
    }
  })
}

test "in the largest paste, every line can move to another charge to make room for the last" {
  set_time_limit(2m)
  play(() => {
    office = Office()
    fares = List.filled_by(501, i => details(office.ann_id, "Taxi", Amount.units(i + 1)))
    for i, outcome in office.kim.send(Server.charges.add_many(fares[..500], true)) {
      _ = office.kim.send(Server.charges.correct(outcome.id, Edit.of(fares[i], fares[i + 1])))
    }

    again = office.kim.send(Server.charges.add_many(fares[..500].reversed(), true))
    expect again.all(it => it.is_skipped and it.is_corrected)
  })
}

// The id of the latest charge that has this text.
fn id_of(office: Office, text: BankText) -> Text {
  office.kim.send(Server.ledger.latest()).first_where(it => it.details.merchant == text)?.version.id
    else panic("it's saved")
}

fn skipped_with_marks(tab: BrowserTab) -> List<Text> {
  tab.texts(css(".skipped .line-number, .skipped .badge"))
}

const corrected = "Corrected since"

test "a statement that's pasted again doesn't bring back what Kim has corrected" with test_tabs {
  play(() => {
    office = Office()
    statement: [Str] = ["2027-01-02,Hotel,240.00", "2027-01-02,Spa,60.00"]
    paste(office.kim.open_tab("/add"), statement)
    _ = office.ann.send(Server.questions.pass_on(shown_to(office.ann)[1..], office.cy_id, ""))
    office.correct(id_of(office, "Hotel"), it => Details { ..it, cardholder_id: office.bo_id })
    office.correct(id_of(office, "Spa"), it => Details { ..it, merchant: "Spa Hotel" })
    kill()
    start([])

    tab = office.kim.open_tab("/add")
    paste(tab, statement)
    expect totals(office.ann) == [] and totals(office.bo) == ["240.00"]
    expect totals(office.cy) == ["60.00"]
    expect skipped_with_marks(tab) == ["Line 1", corrected, "Line 2", corrected]

    paste(tab, statement[..1], cardholder: "Bo")
    expect skipped_with_marks(tab) == ["Line 1"] and totals(office.bo) == ["240.00"]
  })
}

test "a corrected charge accounts for one line, after those that were never corrected"
    with test_tabs {
  play(() => {
    office = Office()
    (tab, fare) = (office.kim.open_tab("/add"), "2027-01-02,Taxi,20.00")
    paste(tab, [fare])
    office.correct(id_of(office, "Taxi"), it => Details { ..it, amount: 22.00 })
    paste(tab, [fare, fare])
    expect totals(office.ann) == ["42.00"] and skipped_with_marks(tab) == ["Line 1", corrected]

    paste(tab, [fare, fare])
    expect skipped_with_marks(tab) == ["Line 1", "Line 2", corrected]
    paste(tab, [fare], skips_known: false)
    expect totals(office.ann) == ["62.00"]
  })
}

test "a charge that's corrected back is as it was pasted, and one that's deleted is forgotten"
    with test_tabs {
  play(() => {
    office = Office()
    (tab, fare) = (office.kim.open_tab("/add"), "2027-01-02,Taxi,20.00")
    paste(tab, [fare])
    id = id_of(office, "Taxi")
    office.correct(id, it => Details { ..it, amount: 22.00 })
    office.correct(id, it => Details { ..it, amount: 20.00 })
    paste(tab, [fare])
    expect skipped_with_marks(tab) == ["Line 1"]

    office.correct(id, it => Details { ..it, amount: 22.00 })
    paste(tab, [fare, "2027-01-02,Taxi,22.00"])
    expect skipped_with_marks(tab) == ["Line 1", corrected] and totals(office.ann) == ["44.00"]

    for version in shown_to(office.ann) { office.kim.send(Server.charges.delete(version)) }
    paste(tab, [fare])
    expect skipped(tab) == [] and totals(office.ann) == ["20.00"]
  })
}

test "a charge that was typed in matches only as it is now" with test_tabs {
  play(() => {
    office = Office()
    office.charge_each(office.ann_id, [("Cafe", 5.00)])
    office.correct(id_of(office, "Cafe"), it => Details { ..it, amount: 50.00 })
    paste(office.kim.open_tab("/add"), ["2027-01-02,Cafe,5.00"])
    expect totals(office.ann) == ["55.00"]
  })
}

// ## Dates with slashes

const order = "Order of dates"

fn open_in(office: Office, language: Str) -> BrowserTab {
  open_blank_tab(browser: "laptop").set_language(language)
  office.kim.open_tab("/add", browser: "laptop")
}

fn downloaded_dates(office: Office) -> List<Text> {
  csv.rows(office.kim.get("/charges.csv").body, ',')[1..].map(row => "{row[1]} {row[0]}")
}

test "Kim says how a statement writes its dates, and her browser remembers" with test_tabs {
  play(() => {
    office = Office()
    (tab, add) = (open_in(office, each("fr-FR", "en-US")), css("dialog .primary"))
    begin_paste(tab, ["2026-04-02,Bus,3"])
    expect not tab.is_visible(order)
    tab.click(add)

    begin_paste(tab, ["02/04/2026,Taxi,5", "25/12/2026,Taxi,5"])
    expect tab.is_disabled(add) and tab.texts(css(".preview li")) == []
    tab.type(order, "month/day/year")
    expect tab.is_disabled(add)
    expect tab.texts(css(".preview li"))
      == ["Line 2: “25/12/2026” isn't a date in the order month/day/year."]
    tab.type(order, "day/month/year")
    tab.click(add)
    expect downloaded_dates(office) == ["Bus 2026-04-02", "Taxi 2026-04-02", "Taxi 2026-12-25"]

    tab.reload()
    begin_paste(tab, ["03/04/26,Taxi,5"])
    expect tab.value(order) == "day_first" and tab.texts(css(".preview .day")) == ["Apr 3, 2026"]
    tab.type(order, "month/day/year")
    expect tab.texts(css(".preview .day")) == ["Mar 4, 2026"] and not tab.is_disabled(add)
  })
}

test "a statement with slashes is pasted again in the same order, and its correction is found"
    with test_tabs {
  play(() => {
    office = Office()
    statement: [Str] = [
      "Date,Merchant,Amount",
      `02/01/27,Hotel,"1,240.00"`,
      "2027-01-03,HOTEL 12,($40.00)",
    ]
    tab = office.kim.open_tab("/add")
    begin_paste(tab, statement, cardholder: "Bo")
    tab.type(order, "day/month/year")
    tab.click("Add 2 charges · $1,200.00")
    expect downloaded_dates(office) == ["Hotel 2027-01-02", "HOTEL 12 2027-01-03"]

    office.correct(id_of(office, "Hotel"), it => Details { ..it, amount: 1200.00 })
    paste(tab, statement, cardholder: "Bo")
    expect skipped_with_marks(tab) == ["Line 2", corrected, "Line 3"]
    expect tab.texts(css(".skipped .amount")) == ["$1,240.00", "-$40.00"]
    expect asked(office.bo) == ["Hotel 1160.00"]
  })
}

test "another tab's choice doesn't change an open paste, and a full browser can still choose"
    with test_tabs {
  play(() => {
    office = Office()
    (tab, other) = (office.kim.open_tab("/add"), office.kim.open_tab("/add"))
    if each(false, true) { tab.set_storage_full(true) }
    for (one, choice) in [(tab, "day/month/year"), (other, "month/day/year")] {
      begin_paste(one, ["02/04/2026,Taxi,5"])
      one.type(order, choice)
    }

    wait(5s)
    tab.click(css("dialog .primary"))
    expect downloaded_dates(office) == ["Taxi 2026-04-02"]
  })
}

table Language | tag: Str {
  american     | "en-US"
  british      | "en-GB"
  french       | "fr-FR"
  brazilian    | "pt-BR"
  japanese     | "ja-JP"
}

type Month = Int where 1 <= it <= 12
type Day = Int where 1 <= it <= 28

test "in any language, a pasted date is saved as its bank meant it" (
  language: Language,
  is_day_first: Bool,
  month: Month,
  day: Day,
) with test_tabs {
  set_time_limit(5m)
  play(() => {
    office = Office()
    (tab, add) = (open_in(office, language.tag), css("dialog .primary"))
    written = if is_day_first { "{day}/{month}/26" } else { "{month}/{day}/26" }
    begin_paste(tab, ["2026-01-31,Bus,3", "{written},Taxi,5"])
    if tab.is_visible(order) {
      expect tab.is_disabled(add)
      tab.type(order, if is_day_first { "day/month/year" } else { "month/day/year" })
    }

    tab.click(add)
    expect downloaded_dates(office).sorted()
      == ["Bus 2026-01-31", "Taxi 2026-{month.zero_pad(2)}-{day.zero_pad(2)}"]
  })
}

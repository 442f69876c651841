// What the page says about the lines that a paste skips.
import calls { Edit }
import csv
import test_tabs { BrowserTab, css, open_blank_tab }
import server/scenarios { kill, start, wait }
import ./charge { Details, Merchant }
import ./helpers { Office, shown_to, totals }
import ./ledger
import ./main { play }
import ./questions

with scenarios

// Fills in the dialog, and leaves it open.
fn begin_paste(tab: BrowserTab, lines: [Str], cardholder: Str = "Ann") {
  tab.click("Paste several")
  tab.type("Whose card", cardholder)
  tab.paste(css("textarea"), lines.join("\n"))
}

fn paste(tab: BrowserTab, lines: [Str], cardholder: Str = "Ann", skips_known: Bool = true) {
  begin_paste(tab, lines, cardholder: cardholder)
  if not skips_known { tab.click("Skip charges that are already here") }
  tab.click(css("dialog .primary"))
}

fn skipped(tab: BrowserTab) -> List<Text> { tab.texts(css(".skipped .line-number")) }

// The merchants in the one question that Ann is being asked.
fn anns_question(office: Office) -> List<Text> {
  [question] = office.ann.send(Server.questions.mine()) else panic("she has one question")
  question.lines.map(line => copy line.merchant)
}

test "Kim pastes two tickets, then again, and then without skipping" with test_tabs {
  play(() => {
    office = Office()
    _ = office.charge(office.ann_id, "DELTA AIR 0062341", 612.40)
    tickets: [Str] = [
      "2027-01-02, DELTA AIR 0062342, 612.40",
      "2027-01-02, DELTA AIR 0062341, 612.40",
    ]
    tab = office.kim.open_tab("/add")
    paste(tab, tickets)
    expect tab.is_visible("1 charge added, and 1 already here.")
    expect tab.texts(css(".skipped li span"))
      == ["Line 2", "Jan 2, 2027", "DELTA AIR 0062341", "$612.40"]
    expect anns_question(office) == ["DELTA AIR 0062341", "DELTA AIR 0062342"]
    expect totals(office.ann) == ["1224.80"]
    expect tab.count(css(".badge", text: "Duplicate?")) == 2

    paste(tab, tickets)
    expect skipped(tab) == ["Line 1", "Line 2"] and totals(office.ann) == ["1224.80"]

    paste(tab, tickets, skips_known: false)
    expect tab.is_visible("2 charges added.") and tab.count(css(".skipped")) == 0
    expect anns_question(office).size == 4 and totals(office.ann) == ["2449.60"]
  })
}

test "a saved charge accounts for one line, in its own spelling, and a heading is a line"
    with test_tabs {
  play(() => {
    office = Office()
    _ = office.charge(office.ann_id, "UBER *TRIP 88", 24.60)
    tab = office.kim.open_tab("/add")
    paste(tab, [
      "Date, Merchant, Amount",
      "2027-01-02, UBER *TRIP 88, 24.60",
      "2027-01-02, UBER *TRIP 88, 24.60",
      "2027-01-02, Uber *Trip 88, 24.60",
    ])

    expect skipped(tab) == ["Line 2"] and totals(office.ann) == ["73.80"]
    expect anns_question(office) == ["UBER *TRIP 88", "UBER *TRIP 88", "Uber *Trip 88"]
  })
}

const taxi = "2027-01-02, Taxi, 12"

test "the list stays until Kim dismisses it or leaves the screen" with test_tabs {
  play(() => {
    office = Office()
    office.taxis_for_ann([12.00])
    tab = office.kim.open_tab("/add")
    paste(tab, ["", "", taxi])
    office.taxis_for_ann([3.00])
    wait(5m)
    paste(tab, ["2027-12-01, Hotel, 90"])
    expect tab.is_visible("Hotel, 2027-12-01: That date hasn't come yet.")
    tab.click("Cancel")
    expect skipped(tab) == ["Line 3"]

    for control in each<List<Text>>(["Dismiss"], ["Board", "Add"]) {
      tab.click(css("nav a, .skipped button", text: control))
    }

    expect tab.is_visible("Last added") and tab.count(css(".skipped")) == 0
  })
}

test "the list is of the lines that were sent, whatever happens before the reply" with test_tabs {
  play(() => {
    office = Office()
    office.taxis_for_ann([12.00])
    tab = office.kim.open_tab("/add")
    tab.set_network(each(:late_request(5s), :lost_reply(1)))
    paste(tab, ["2027-01-02, Hotel, 90", taxi])
    tab.type(css("textarea"), "2027-02-11, Zoo, 1")
    if each(true, false) { tab.click("Cancel") }
    wait(45s)
    expect tab.texts(css(".skipped li span")) == ["Line 2", "Jan 2, 2027", "Taxi", "$12.00"]
    expect totals(office.ann) == ["90.00", "12.00"]
  })
}

test "the largest paste is accounted for, even if its reply is lost" with test_tabs {
  set_time_limit(2m)
  play(() => {
    office = Office()
    office.taxis_for_ann([12.00])
    tab = office.kim.open_tab("/add")
    tab.set_network(:lost_reply(1))
    paste(tab, List.filled(499, "2027-01-02, Taxi, 1") + [taxi])
    wait(45s)
    expect skipped(tab) == ["Line 500"] and totals(office.ann) == ["511.00"]
  })
}

// ## Charges that were corrected

// The id of the latest charge that has this text.
fn id_of(office: Office, text: Merchant) -> Text {
  office.kim.send(Server.ledger.latest()).first_where(it => it.details.merchant == text)?.version.id
    else panic("it's saved")
}

fn skipped_with_marks(tab: BrowserTab) -> List<Text> {
  tab.texts(css(".skipped .line-number, .skipped .badge"))
}

const corrected = "Corrected since"

test "a statement that's pasted again doesn't bring back what Kim has corrected" with test_tabs {
  play(() => {
    office = Office()
    statement: [Str] = ["2027-01-02,Hotel,240.00", "2027-01-02,Spa,60.00"]
    paste(office.kim.open_tab("/add"), statement)
    _ = office.ann.send(Server.questions.pass_on(shown_to(office.ann)[1..], office.cy_id, ""))
    office.correct(id_of(office, "Hotel"), it => Details { ..it, cardholder_id: office.bo_id })
    office.correct(id_of(office, "Spa"), it => Details { ..it, merchant: "Spa Hotel" })
    kill()
    start([])

    tab = office.kim.open_tab("/add")
    paste(tab, statement)
    expect totals(office.ann) == [] and totals(office.bo) == ["240.00"]
    expect totals(office.cy) == ["60.00"]
    expect skipped_with_marks(tab) == ["Line 1", corrected, "Line 2", corrected]

    paste(tab, statement[..1], cardholder: "Bo")
    expect skipped_with_marks(tab) == ["Line 1"] and totals(office.bo) == ["240.00"]
  })
}

test "a corrected charge accounts for one line, after those that were never corrected"
    with test_tabs {
  play(() => {
    office = Office()
    (tab, fare) = (office.kim.open_tab("/add"), "2027-01-02,Taxi,20.00")
    paste(tab, [fare])
    office.correct(id_of(office, "Taxi"), it => Details { ..it, amount: 22.00 })
    paste(tab, [fare, fare])
    expect totals(office.ann) == ["42.00"] and skipped_with_marks(tab) == ["Line 1", corrected]

    paste(tab, [fare, fare])
    expect skipped_with_marks(tab) == ["Line 1", "Line 2", corrected]
    paste(tab, [fare], skips_known: false)
    expect totals(office.ann) == ["62.00"]
  })
}

test "a charge that was typed in matches only as it is now" with test_tabs {
  play(() => {
    office = Office()
    office.charge_each(office.ann_id, [("Cafe", 5.00)])
    office.correct(id_of(office, "Cafe"), it => Details { ..it, amount: 50.00 })
    paste(office.kim.open_tab("/add"), ["2027-01-02,Cafe,5.00"])
    expect totals(office.ann) == ["55.00"]
  })
}

// ## Dates with slashes

const order = "Order of dates"

fn open_in(office: Office, language: Str) -> BrowserTab {
  open_blank_tab(browser: "laptop").set_language(language)
  office.kim.open_tab("/add", browser: "laptop")
}

fn downloaded_dates(office: Office) -> List<Text> {
  csv.rows(office.kim.get("/charges.csv").body, ',')[1..].map(row => "{row[1]} {row[0]}")
}

test "Kim says how a statement writes its dates, and her browser remembers" with test_tabs {
  play(() => {
    office = Office()
    (tab, add) = (open_in(office, each("fr-FR", "en-US")), css("dialog .primary"))
    begin_paste(tab, ["2026-04-02,Bus,3"])
    expect not tab.is_visible(order)
    tab.click(add)

    begin_paste(tab, ["02/04/2026,Taxi,5", "25/12/2026,Taxi,5"])
    expect tab.is_disabled(add) and tab.texts(css(".preview li")) == []
    tab.type(order, "month/day/year")
    expect tab.is_disabled(add)
    expect tab.texts(css(".preview li"))
      == ["Line 2: “25/12/2026” isn't a date in the order month/day/year."]
    tab.type(order, "day/month/year")
    tab.click(add)
    expect downloaded_dates(office) == ["Bus 2026-04-02", "Taxi 2026-04-02", "Taxi 2026-12-25"]

    tab.reload()
    begin_paste(tab, ["03/04/26,Taxi,5"])
    expect tab.value(order) == "day_first" and tab.texts(css(".preview .day")) == ["Apr 3, 2026"]
    tab.type(order, "month/day/year")
    expect tab.texts(css(".preview .day")) == ["Mar 4, 2026"] and not tab.is_disabled(add)
  })
}

test "another tab's choice doesn't change an open paste, and a full browser can still choose"
    with test_tabs {
  play(() => {
    office = Office()
    (tab, other) = (office.kim.open_tab("/add"), office.kim.open_tab("/add"))
    if each(false, true) { tab.set_storage_full(true) }
    for (one, choice) in [(tab, "day/month/year"), (other, "month/day/year")] {
      begin_paste(one, ["02/04/2026,Taxi,5"])
      one.type(order, choice)
    }

    wait(5s)
    tab.click(css("dialog .primary"))
    expect downloaded_dates(office) == ["Taxi 2026-04-02"]
  })
}

table Language | tag: Str {
  american     | "en-US"
  british      | "en-GB"
  french       | "fr-FR"
  brazilian    | "pt-BR"
  japanese     | "ja-JP"
}

type Month = Int where 1 <= it <= 12
type Day = Int where 1 <= it <= 28

test "in any language, a pasted date is saved as its bank meant it" (
  language: Language,
  is_day_first: Bool,
  month: Month,
  day: Day,
) with test_tabs {
  set_time_limit(5m)
  play(() => {
    office = Office()
    (tab, add) = (open_in(office, language.tag), css("dialog .primary"))
    written = if is_day_first { "{day}/{month}/26" } else { "{month}/{day}/26" }
    begin_paste(tab, ["2026-01-31,Bus,3", "{written},Taxi,5"])
    if tab.is_visible(order) {
      expect tab.is_disabled(add)
      tab.type(order, if is_day_first { "day/month/year" } else { "month/day/year" })
    }

    tab.click(add)
    expect downloaded_dates(office).sorted()
      == ["Bus 2026-01-31", "Taxi 2026-{month.zero_pad(2)}-{day.zero_pad(2)}"]
  })
}

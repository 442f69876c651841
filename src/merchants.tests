// Naming, changing and removing merchants. regrouping.tests has what that does to questions.
import tasks
import test_tabs { BrowserTab, css }
import server/scenarios { kill, start, wait }
import ./bank_text { BankText }
import ./helpers { Office, asked, cheap_order, dear_order, explain_all, listed_merchants }
import ./main { play }

with scenarios

fn namings(office: Office) -> List<Text> {
  listed_merchants(office).map(it => "{it.naming.name}: {it.naming.beginnings.replace("\n", "|")}")
}

// Lines that all have different letters.
fn different_lines(count: Int, start: Str = "") -> Text {
  List.filled_by(count, i => "{start}{Char('a' + i / 26)}{Char('a' + i % 26)}").join("\n")
}

test "Kim adds, changes and removes merchants, which are listed by name and outlast a restart" {
  play(() => {
    office = Office()
    expect namings(office) == []
    uber_id = office.name("Uber", "uber")
    _ = office.name(" delta ", "DELTA AIR")
    amazon_id = office.name_amazon()
    office.change(uber_id, "UBER", "Uber\nUbr")
    kill()
    start([])
    expect namings(office) == ["Amazon: AMZN|amazon.com", "delta: DELTA AIR", "UBER: Uber|Ubr"]

    // What a merchant had is free once it's gone.
    office.remove(amazon_id)
    _ = office.name("AMAZON", "amzn")
    expect namings(office) == ["AMAZON: amzn", "delta: DELTA AIR", "UBER: Uber|Ubr"]
  })
}

test "a name or a beginning that's taken is refused, and so is one with nothing in it" {
  play(() => {
    office = Office()
    _ = office.name("Coffee", "Cafe")
    (name, beginnings, message) = each<(MerchantName, Text, Text)>(
      ("Snacks", "CA-FE 24", "Coffee already has a beginning with the same letters as “CA-FE 24”."),
      ("COFFEE", "Starbucks", "There's already a merchant called Coffee."),
      (" Cof\u{ad}fee", "Starbucks", "There's already a merchant called Coffee."),
      ("Gas", "76", "“76” has no letters, and only letters count."),
      ("Gas", "Shell\n76", "“76” has no letters, and only letters count."),
      ("Gas", " \n\n", "Enter 1 to 20 beginnings, one on each line."),
      ("Gas", different_lines(21), "Enter 1 to 20 beginnings, one on each line."),
      ("Gas", "é".repeat(121), "Keep each beginning to 120 characters."),
      ("\u{ad} \u{200e}", "Shell", "Enter a name."),
    )
    expect office.name(name, beginnings) fails e and e.message == message
    if message.contains("letters") or message.contains("beginning") {
      expect office.kim.send(Server.merchants.preview(none, beginnings)) fails e
        and e.message == message
    }

    id = office.name("Tea", "Cafeteria")
    expect office.change(id, name, beginnings) fails e and e.message == message
    expect namings(office) == ["Coffee: Cafe", "Tea: Cafeteria"]
  })
}

test "a name has up to 60 characters" {
  expect MerchantName.of("語".repeat(60)) is not none
  expect MerchantName.of(each("a".repeat(61), " ", "")) is none
}

test "repeats count once, even toward the limit, and blank lines don't count" {
  play(() => {
    office = Office()
    _ = office.name("Amazon", " AMZN \r\n\r\namzn*24\nA.M.Z.N")
    expect namings(office) == ["Amazon: AMZN"]

    most = "{different_lines(19)}\n{"語".repeat(120)}"
    _ = office.name("Many", "{most}\nAA\nab 2")
    expect listed_merchants(office)[1].naming.beginnings == most
  })
}

test "there can be 500 merchants, and one of those can still be changed" {
  set_time_limit(2m)
  play(() => {
    office = Office()
    ids = different_lines(500).lines().map(line => office.name(MerchantName(line), line))
    expect office.name_amazon() fails e and e.message.contains("up to 500")
    office.change(ids[0], "Delta", "Delta")
    office.remove(ids[1])
    _ = office.name_amazon()
  })
}

test "a colleague can't list, preview, add, change or remove a merchant" {
  play(() => {
    office = Office()
    id = office.name("Coffee", "Cafe")
    (listed, tea) = (copy listed_merchants(office)[0], Naming { name: "Tea", beginnings: "Tea" })
    statuses = [
      office.bo.post_call(Server.merchants.list()).status(),
      office.bo.post_call(Server.merchants.preview(none, "Tea")).status(),
      office.bo.post_call(Server.merchants.preview_removal(id)).status(),
      office.bo.post_call(Server.merchants.add(tea)).status(),
      office.bo.post_call(Server.merchants.change(id, Edit.of(listed.naming, tea))).status(),
      office.bo.post_call(Server.merchants.remove(Seen.of(listed))).status(),
    ]
    expect statuses.all(status => status == 403) and namings(office) == ["Coffee: Cafe"]
  })
}

test "a change or a removal from an outdated screen is refused" {
  play(() => {
    office = Office()
    id = office.name_amazon()
    seen = copy listed_merchants(office)[0]
    audible = Naming { ..seen.naming, beginnings: "AMZN\namazon.com\nAudible" }
    changing = Server.merchants.change(id, Edit.of(seen.naming, audible))
    office.change(id, "Amazon", "AMZN\namazon.com\nPrime Video")
    expect office.kim.send(changing) fails e and e.code == "changed_elsewhere"
    expect office.kim.send(Server.merchants.remove(Seen.of(seen))) fails e
      and e.code == "changed_elsewhere"
    expect namings(office) == ["Amazon: AMZN|amazon.com|Prime Video"]

    office.remove(id)
    expect office.kim.send(changing) fails e and e.message == "That merchant has been removed."
    expect namings(office) == []
  })
}

test "of two who claim one beginning or change one merchant at the same time, just one does" {
  play(() => {
    office = Office()
    id = office.name("Uber", "uber")
    seen = copy listed_merchants(office)[0].naming
    rivals = [
      Naming { name: "Amazon", beginnings: "AMZN" },
      Naming { name: "Shop", beginnings: "amzn" },
    ]
    is_change = each(true, false)
    simulate(only: [], () => {
      saved = tasks.map_index(2, i => {
        reply = if is_change {
          office.kim.post_call(Server.merchants.change(id, Edit.of(seen, rivals[i])))
        } else {
          office.kim.post_call(Server.merchants.add(rivals[i]))
        }

        reply.status() < 300
      })

      expect saved[0] != saved[1]
      expect listed_merchants(office)[0].naming == rivals[if saved[0] { 0 } else { 1 }]
    })
  })
}

test "a preview lists each text that's gained or lost once, and counts only open questions" {
  play(() => {
    office = Office.with_two_orders()
    office.charge_each(office.ann_id, [(dear_order, 1.00), ("Prime Video", 9.00)])
    office.charge_each(office.bo_id, [("Amazon.com*MB7Q", 40.00)])
    _ = explain_all(office.bo)
    expect office.kim.send(Server.merchants.preview(none, "AMZN\namazon.com")) == Preview {
      gained: [dear_order, cheap_order, "Amazon.com*MB7Q"],
      lost: [],
      questions_before: 3,
      questions_after: 2,
    }

    expect namings(office) == []

    id = office.name_amazon()
    expect office.kim.send(Server.merchants.preview(id, "AMZN\nPrime")) == Preview {
      gained: ["Prime Video"],
      lost: ["Amazon.com*MB7Q"],
      questions_before: 2,
      questions_after: 1,
    }

    expect office.kim.send(Server.merchants.preview_removal(id)) == Preview {
      gained: [],
      lost: [dear_order, cheap_order, "Amazon.com*MB7Q"],
      questions_before: 2,
      questions_after: 3,
    }
  })
}

test "a preview leaves out what a longer beginning keeps, and has what's taken from a shorter" {
  play(() => {
    office = Office()
    office.charge_each(office.ann_id, [("UBER *TRIP", 1.00), ("UBEREATS", 2.00), ("UBER", 3.00)])
    (saved, typed, gained, counts) = each<(Text, Text, List<Text>, (Int, Int))>(
      ("Uber Eats", "uber", ["UBER", "UBER *TRIP"], (3, 2)),
      ("uber", "Uber Eats", ["UBEREATS"], (1, 2)),
    )
    _ = office.name("Saved", saved)
    expect office.kim.send(Server.merchants.preview(none, typed))
      == Preview { gained, lost: [], questions_before: counts.0, questions_after: counts.1 }
  })
}

// ## Through the page

const beginnings_field = "Its texts begin with (one on each line)"

fn choose(tab: BrowserTab, name: Str, item: Str) {
  tab.click("Change {name}")
  tab.click(item)
}

fn saved_beginnings(office: Office) -> List<Text> {
  listed_merchants(office).map(it => copy it.naming.beginnings)
}

test "Kim sees what naming, changing and removing Amazon would do, and does each" with test_tabs {
  play(() => {
    office = Office.with_two_orders()
    office.charge_each(office.ann_id, [("Amazon.com*MB7Q", 40.00), ("DELTA AIR 0062341", 150.00)])
    office.charge_each(office.bo_id, [("AMZN Mktp US*9XK2P", 25.00)])
    tab = office.kim.open_tab("/board")
    tab.click("Merchants")
    expect tab.is_visible("No merchants have been named yet.")

    tab.click("Name a merchant")
    tab.type("Name", "Amazon")
    tab.type(beginnings_field, "AMZN\namazon.com")
    expect tab.is_visible("Open questions: 5 now, 3 afterward.")
    expect tab.texts(css(".texts strong, .texts li"))
      == ["Gains 4 texts", dear_order, "AMZN Mktp US*9XK2P", cheap_order, "Amazon.com*MB7Q"]
    tab.click("Save")
    expect tab.texts(css("td .merchant, td .badge")) == ["Amazon", "AMZN", "amazon.com"]
    expect asked(office.ann) == ["Amazon 188.44", "DELTA AIR 0062341 150.00"]

    choose(tab, "Amazon", "Change…")
    expect tab.is_visible(
      "Open questions: 3 now, 3 afterward. It gains and loses no saved charges."
    )
    tab.type(beginnings_field, "amazon.com\nDelta")
    expect tab.is_visible("Open questions: 3 now, 4 afterward.")
    expect tab.texts(css(".texts strong, .texts li")) == [
      "Gains 1 text", "DELTA AIR 0062341",
      "Loses 3 texts", dear_order, "AMZN Mktp US*9XK2P", cheap_order,
    ]
    tab.click("Save")
    expect asked(office.ann)[0] == "Amazon 190.00"

    choose(tab, "Amazon", "Remove…")
    expect tab.is_visible("Open questions: 4 now, 5 afterward.")
    expect tab.texts(css(".texts strong, .texts li"))
      == ["Loses 2 texts", "Amazon.com*MB7Q", "DELTA AIR 0062341"]
    tab.click("Remove")
    expect tab.is_visible("No merchants have been named yet.") and asked(office.ann).size == 4
    expect tab.count(css("dialog")) == 0 and tab.texts(css("#notices")).join("") == ""
  })
}

test "Kim is told whose name or beginning is taken, and keeps what she typed" with test_tabs {
  play(() => {
    office = Office()
    _ = office.name("Coffee", "Cafe")
    tab = office.kim.open_tab("/merchants")
    tab.click("Name a merchant")
    tab.type("Name", "COFFEE")
    tab.type(beginnings_field, "CA-FE 24")
    expect tab.is_visible("Coffee already has a beginning with the same letters as “CA-FE 24”.")
    expect tab.is_disabled("Save")

    tab.type(beginnings_field, "Starbucks")
    tab.click("Save")
    expect tab.is_visible("There's already a merchant called Coffee.")
    tab.type("Name", "Snacks")
    tab.click("Save")
    expect saved_beginnings(office) == ["Cafe", "Starbucks"]
  })
}

test "a merchant can't be saved until the preview of what's typed has come" with test_tabs {
  play(() => {
    tab = Office.with_two_orders().kim.open_tab("/merchants")
    tab.click("Name a merchant")
    tab.type(beginnings_field, "Delta")
    tab.set_network(:offline)
    tab.type(beginnings_field, "AMZN")
    expect tab.is_disabled("Save")
    tab.set_network(:ok)
    wait(10s)
    expect tab.is_visible("Gains 2 texts") and not tab.is_disabled("Save")
  })
}

test "a second screen doesn't undo a change, whether or not it has heard of it" with test_tabs {
  play(() => {
    office = Office()
    _ = office.name_amazon()
    (first, second) = (office.kim.open_tab("/merchants"), office.kim.open_tab("/merchants"))
    is_removal = each(false, true)
    choose(first, "Amazon", "Change…")
    first.type(beginnings_field, "AMZN\namazon.com\nPrime Video")
    choose(second, "Amazon", if is_removal { "Remove…" } else { "Change…" })
    if not is_removal { second.type(beginnings_field, "AMZN\namazon.com\nAudible") }

    button = if is_removal { "Remove" } else { "Save" }
    if each(true, false) {
      first.click("Save")
      wait(15s)
      second.click(button)
    } else {
      second.set_network(:late_request(5s))
      second.click(button)
      first.click("Save")
    }

    wait(30s)
    expect saved_beginnings(office) == ["AMZN\namazon.com\nPrime Video"]
    expect second.has_text(css("dialog"), "Prime Video")
    expect second.has_text(css(".form-error"), "this has changed since")
  })
}

test "Kim starts a merchant from a question on the board, with its title filled in" with test_tabs {
  play(() => {
    tab = Office.with_two_orders().kim.open_tab("/board")
    tab.click(css("details:first-of-type > summary"))
    tab.click("Name the merchant of {dear_order}")
    expect tab.value("Name") == dear_order and tab.value(beginnings_field) == dear_order
    expect tab.is_visible("Gains 1 text")

    tab.type("Name", "Amazon")
    tab.type(beginnings_field, "AMZN")
    expect tab.is_visible("Open questions: 2 now, 1 afterward.")
    tab.click("Save")
    expect tab.texts(css("summary .merchant > span, summary .amount")) == ["Amazon", "$148.44"]
    tab.click(css("summary"))
    expect tab.texts(css(".lines .merchant")) == [dear_order, cheap_order]
    expect tab.texts(css("details button")) == ["Ask someone else"]
  })
}

test "a title can be saved just as it's filled in, unless it's too long for a name" with test_tabs {
  play(() => {
    office = Office()
    title = BankText("x".repeat(each(60, 61)))
    office.charge_each(office.ann_id, [(title, 1.00)])
    tab = office.kim.open_tab("/board")
    tab.click(css("summary"))
    tab.click("Name the merchant of {title}")
    tab.click("Save")
    if title.size > 60 {
      expect tab.is_visible("Enter a name of up to 60 characters.")
      tab.type("Name", "X")
      tab.click("Save")
    }

    expect saved_beginnings(office) == [title]
  })
}

// Naming merchants through the page.
import test_tabs { BrowserTab, css }
import server/scenarios { wait }
import ./charge { Merchant }
import ./helpers { Office, asked, cheap_order, dear_order, listed_merchants }
import ./main { play }

with scenarios

const beginnings_field = "Its texts begin with (one on each line)"

fn choose(tab: BrowserTab, name: Str, item: Str) {
  tab.click("Change {name}")
  tab.click(item)
}

fn saved_beginnings(office: Office) -> List<Text> {
  listed_merchants(office).map(it => copy it.naming.beginnings)
}

test "Kim sees what naming, changing and removing Amazon would do, and does each" with test_tabs {
  play(() => {
    office = Office.with_two_orders()
    office.charge_each(office.ann_id, [("Amazon.com*MB7Q", 40.00), ("DELTA AIR 0062341", 150.00)])
    office.charge_each(office.bo_id, [("AMZN Mktp US*9XK2P", 25.00)])
    tab = office.kim.open_tab("/board")
    tab.click("Merchants")
    expect tab.is_visible("No merchants have been named yet.")

    tab.click("Name a merchant")
    tab.type("Name", "Amazon")
    tab.type(beginnings_field, "AMZN\namazon.com")
    expect tab.is_visible("Open questions: 5 now, 3 afterward.")
    expect tab.texts(css(".texts strong, .texts li"))
      == ["Gains 4 texts", dear_order, "AMZN Mktp US*9XK2P", cheap_order, "Amazon.com*MB7Q"]
    tab.click("Save")
    expect tab.texts(css("td .merchant, td .badge")) == ["Amazon", "AMZN", "amazon.com"]
    expect asked(office.ann) == ["Amazon 188.44", "DELTA AIR 0062341 150.00"]

    choose(tab, "Amazon", "Change…")
    expect tab.is_visible(
      "Open questions: 3 now, 3 afterward. It gains and loses no saved charges."
    )
    tab.type(beginnings_field, "amazon.com\nDelta")
    expect tab.is_visible("Open questions: 3 now, 4 afterward.")
    expect tab.texts(css(".texts strong, .texts li")) == [
      "Gains 1 text", "DELTA AIR 0062341",
      "Loses 3 texts", dear_order, "AMZN Mktp US*9XK2P", cheap_order,
    ]
    tab.click("Save")
    expect asked(office.ann)[0] == "Amazon 190.00"

    choose(tab, "Amazon", "Remove…")
    expect tab.is_visible("Open questions: 4 now, 5 afterward.")
    expect tab.texts(css(".texts strong, .texts li"))
      == ["Loses 2 texts", "Amazon.com*MB7Q", "DELTA AIR 0062341"]
    tab.click("Remove")
    expect tab.is_visible("No merchants have been named yet.") and asked(office.ann).size == 4
    expect tab.count(css("dialog")) == 0 and tab.texts(css("#notices")).join("") == ""
  })
}

test "Kim is told whose name or beginning is taken, and keeps what she typed" with test_tabs {
  play(() => {
    office = Office()
    _ = office.name("Coffee", "Cafe")
    tab = office.kim.open_tab("/merchants")
    tab.click("Name a merchant")
    tab.type("Name", "COFFEE")
    tab.type(beginnings_field, "CA-FE 24")
    expect tab.is_visible("Coffee already has a beginning with the same letters as “CA-FE 24”.")
    expect tab.is_disabled("Save")

    tab.type(beginnings_field, "Starbucks")
    tab.click("Save")
    expect tab.is_visible("There's already a merchant called Coffee.")
    tab.type("Name", "Snacks")
    tab.click("Save")
    expect saved_beginnings(office) == ["Cafe", "Starbucks"]
  })
}

test "a merchant can't be saved until the preview of what's typed has come" with test_tabs {
  play(() => {
    tab = Office.with_two_orders().kim.open_tab("/merchants")
    tab.click("Name a merchant")
    tab.type(beginnings_field, "Delta")
    tab.set_network(:offline)
    tab.type(beginnings_field, "AMZN")
    expect tab.is_disabled("Save")
    tab.set_network(:ok)
    wait(10s)
    expect tab.is_visible("Gains 2 texts") and not tab.is_disabled("Save")
  })
}

test "a second screen doesn't undo a change, whether or not it has heard of it" with test_tabs {
  play(() => {
    office = Office()
    _ = office.name_amazon()
    (first, second) = (office.kim.open_tab("/merchants"), office.kim.open_tab("/merchants"))
    is_removal = each(false, true)
    choose(first, "Amazon", "Change…")
    first.type(beginnings_field, "AMZN\namazon.com\nPrime Video")
    choose(second, "Amazon", if is_removal { "Remove…" } else { "Change…" })
    if not is_removal { second.type(beginnings_field, "AMZN\namazon.com\nAudible") }

    button = if is_removal { "Remove" } else { "Save" }
    if each(true, false) {
      first.click("Save")
      wait(15s)
      second.click(button)
    } else {
      second.set_network(:late_request(5s))
      second.click(button)
      first.click("Save")
    }

    wait(30s)
    expect saved_beginnings(office) == ["AMZN\namazon.com\nPrime Video"]
    expect second.has_text(css("dialog"), "Prime Video")
    expect second.has_text(css(".form-error"), "this has changed since")
  })
}

test "Kim starts a merchant from a question on the board, with its title filled in" with test_tabs {
  play(() => {
    tab = Office.with_two_orders().kim.open_tab("/board")
    tab.click(css("details:first-of-type > summary"))
    tab.click("Name the merchant of {dear_order}")
    expect tab.value("Name") == dear_order and tab.value(beginnings_field) == dear_order
    expect tab.is_visible("Gains 1 text")

    tab.type("Name", "Amazon")
    tab.type(beginnings_field, "AMZN")
    expect tab.is_visible("Open questions: 2 now, 1 afterward.")
    tab.click("Save")
    expect tab.texts(css("summary .merchant > span, summary .amount")) == ["Amazon", "$148.44"]
    tab.click(css("summary"))
    expect tab.texts(css(".lines .merchant")) == [dear_order, cheap_order]
    expect tab.texts(css("details button")) == ["Ask someone else"]
  })
}

test "a title can be saved just as it's filled in, unless it's too long for a name" with test_tabs {
  play(() => {
    office = Office()
    title = Merchant("x".repeat(each(60, 61)))
    office.charge_each(office.ann_id, [(title, 1.00)])
    tab = office.kim.open_tab("/board")
    tab.click(css("summary"))
    tab.click("Name the merchant of {title}")
    tab.click("Save")
    if title.size > 60 {
      expect tab.is_visible("Enter a name of up to 60 characters.")
      tab.type("Name", "X")
      tab.click("Save")
    }

    expect saved_beginnings(office) == [title]
  })
}

// What someone has ticked, chosen and written outlasts other people's changes. These are worked
// examples, and choices_are_kept_generated.tests tries made-up visits.
import test_tabs { BrowserTab, css }
import server/scenarios { wait }
import ./account { signed_in }
import ./answers
import ./helpers { Office, adobe, asked, dropbox, zoom }
import ./main { play }
import ./people
import ./screen_helpers { choose, panel, repeat_button, use_repeat_button }

with scenarios

const small_zoom = "Zoom, Jan 2, 2027, $4.01"

fn four_charges() -> Office {
  Office.with_subscriptions([adobe, zoom, ("Zoom", 4.01), dropbox])
}

fn make_choices(tab: BrowserTab) {
  tab.click(small_zoom)
  choose(tab, "Dropbox", "Personal")
}

fn has_choices(tab: BrowserTab) -> Bool {
  not tab.is_checked(small_zoom)
    and tab.texts(css("{panel("Dropbox")} [aria-pressed='true']")) == ["Personal"]
}

fn marked(tab: BrowserTab) -> List<Text> { tab.texts(css(".lines .badge, .lines .amount")) }

// The amount of each charge on the screen, with its tick and its mark.
fn ticks(tab: BrowserTab) -> List<Text> {
  tab.texts(css(".question .amount")).map(amount => {
    box = "input[aria-label$='{amount}']"
    tick = if tab.is_checked(css(box)) { "ticked" } else { "unticked" }
    mark = if tab.count(css("{box} ~ .merchant .badge")) > 0 { " marked" } else { "" }
    "{amount} {tick}{mark}"
  })
}

test "after Back with no connection, Ann's choices stay, or aren't taken until it's up to date"
    with test_tabs {
  play(() => {
    office = four_charges()
    if each(false, true) {
      signed_in("admin").send(Server.people.set_role(office.ann_id, :bookkeeper))
    }

    tab = office.ann.open_tab("/questions")
    tab.click("Account menu")
    tab.click("Your account")
    tab.set_network(:offline)
    office.charge_each(office.ann_id, [("Zoom", 700.00)])
    tab.back()
    has_to_wait = tab.count(css("main input, main textarea, main button")) == 0
    if not has_to_wait { make_choices(tab) }
    expect not tab.is_visible("Nothing to explain")

    tab.set_network(:ok)
    wait(30s)
    if has_to_wait {
      tab.click("Zoom, Jan 2, 2027, $700.00")
      make_choices(tab)
    } else {
      expect tab.texts(css(".lines .merchant")).count(it => it == "Zoom New or changed") == 1
    }

    expect has_choices(tab) and not tab.is_checked("Zoom, Jan 2, 2027, $700.00")
    use_repeat_button(tab)
    expect tab.is_visible("Thanks! You've explained 2 questions about 2 charges, $75.98 in all.")
    expect asked(office.ann) == ["Zoom 704.01", "Dropbox 11.99"]
  })
}

test "naming or removing a merchant leaves a question with the same charges as Ann had it"
    with test_tabs {
  play(() => {
    office = four_charges()
    tab = office.ann.open_tab("/questions")
    make_choices(tab)
    words = css("{panel("Dropbox")} textarea")
    tab.type(words, "Family photos")
    var latest_id = ""
    for step in 0..3 {
      match step {
        0 => latest_id = office.name("Zoom Video", "Zoom")
        1 => latest_id = office.name("Dropbox", "Dropbox")
        else => office.remove(latest_id)
      }

      wait(15s)
      expect tab.texts(css(".question h2")) == ["Adobe", "Zoom Video", "Dropbox"]
      expect has_choices(tab) and tab.value(words) == "Family photos" and tab.is_focused(words)
      expect not tab.is_visible("New or changed") and tab.count(css("#notices")) == 0
    }

    use_repeat_button(tab)
    expect office.words_to_book() == ["Design software 59.99", "Client calls 15.99"]
  })
}

test "when Kim joins two questions, what Ann unticked or had begun on is marked and unticked"
    with test_tabs {
  play(() => {
    office = four_charges()
    tab = office.ann.open_tab("/questions")
    make_choices(tab)
    _ = office.name("Software", "Zoom\nDropbox")
    wait(15s)
    expect tab.texts(css(".question h2, .question .total"))
      == ["Adobe", "$59.99", "Software", "$31.99"]
    expect marked(tab)
      == ["$59.99", "$15.99", "New or changed", "$4.01", "New or changed", "$11.99"]
    expect tab.texts(css("{panel("Software")} .primary")) == ["Explain 1 charge · $15.99"]
  })
}

test "the parts of a question that was begun stay in sight, and its words are quoted"
    with test_tabs {
  play(() => {
    office = four_charges()
    office.charge_each(office.ann_id, [("Hotel", 240.00), ("Delta", 25.00), ("Avis", 21.00)])
    id = office.name("Software", "Zoom\nDropbox")
    tab = office.ann.open_tab("/questions")
    tab.type(css("{panel("Software")} textarea"), "Family things")
    office.remove(id)
    wait(15s)
    expect tab.texts(css(".question h2")) == ["Hotel", "Adobe", "Delta", "Zoom", "Dropbox"]
    expect tab.count(css(".lines .badge")) == 3 and not tab.is_checked(small_zoom)
    expect tab.has_text(css("#notices"), "Family things")
    expect not tab.is_visible(repeat_button)
  })
}

test "an answered charge comes back ticked, unless someone else undid a personal answer"
    with test_tabs {
  play(() => {
    office = Office.with_subscriptions([dropbox])
    tab = office.ann.open_tab("/questions")
    (kind, is_sent_back) = (each("For work", "Personal"), each(true, false))
    tab.click(kind)
    tab.type(css("textarea"), "Photos")
    tab.click("Explain 1 charge · $11.99")
    expect tab.is_visible("Nothing to explain")
    if is_sent_back {
      id = copy office.kim.send(Server.answers.to_book())[0].explanation.answer.id
      office.kim.send(Server.answers.send_back(id, office.ann_id, "Whose?"))
    } else {
      tab.click("Take back Dropbox")
    }

    wait(15s)
    is_held = is_sent_back and kind == "Personal"
    expect tab.is_checked("Dropbox, Jan 2, 2027, $11.99") != is_held
    expect tab.is_visible("New or changed") == is_held
  })
}

test "Ann's choices outlast what Kim adds and names while she's offline, and then the button"
    with test_tabs {
  play(() => {
    office = four_charges()
    tab = office.ann.open_tab("/questions")
    make_choices(tab)
    tab.set_network(:offline)
    _ = office.charge(office.ann_id, "Zoom", 700.00)
    _ = office.name("Software", "Adobe\nDropbox")
    tab.set_network(:ok)
    wait(30s)
    expect tab.texts(css(".question h2")) == ["Zoom", "Software"]
    expect ticks(tab) == [
      "$15.99 ticked", "$4.01 unticked", "$700.00 unticked marked",
      "$59.99 ticked", "$11.99 unticked marked",
    ]

    use_repeat_button(tab)
    expect office.words_to_book() == ["Client calls 15.99", "File sharing 59.99"]
    expect ticks(tab) == ["$4.01 ticked", "$700.00 unticked marked", "$11.99 unticked marked"]
  })
}

test "a charge that Ann takes back is marked and unticked if its question is still on her screen"
    with test_tabs {
  play(() => {
    tab = four_charges().ann.open_tab("/questions")
    tab.click(small_zoom)
    use_repeat_button(tab)
    expect ticks(tab) == ["$4.01 ticked"]
    tab.click("Take back Zoom")
    expect ticks(tab) == ["$15.99 unticked marked", "$4.01 ticked"]
  })
}

test "a personal charge that's sent back is kept from the button until Ann reloads" with test_tabs {
  play(() => {
    office = four_charges()
    tab = office.ann.open_tab("/questions")
    choose(tab, "Dropbox", "Personal")
    tab.click("Explain 1 charge · $11.99")
    id = copy office.kim.send(Server.answers.to_book())[0].explanation.answer.id
    office.kim.send(Server.answers.send_back(id, office.ann_id, "When?"))
    wait(15s)
    expect ticks(tab)[3] == "$11.99 unticked marked"

    tab.click(repeat_button)
    expect tab.texts(css(".repeats .amount")) == ["$59.99", "$15.99", "$4.01"]
    tab.click("Cancel")
    tab.reload()
    expect ticks(tab)[3] == "$11.99 ticked"
  })
}

test "words under one of several questions are quoted after a reload" with test_tabs {
  play(() => {
    tab = four_charges().ann.open_tab("/questions")
    words = css("{panel("Dropbox")} textarea")
    tab.type(words, "Family photos")
    tab.reload()
    expect tab.value(words) == "" and tab.has_text(css("#notices"), "Family photos")
  })
}

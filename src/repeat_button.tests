// "Same as last time for all", through the page.
import test_tabs { BrowserTab, css }
import server/scenarios { kill, start, wait }
import ./answers
import ./charges
import ./helpers { Office, adobe, asked, dropbox, pass_all, shown_to, zoom }
import ./main { play }
import ./questions
import ./screen_helpers { choose, confirm, panel, repeat_button, use_repeat_button }

with scenarios

fn is_told(tab: BrowserTab, figures: Str) -> Bool {
  tab.is_visible("Thanks! You've explained {figures} in all.")
}

// ## Using it

test "one use explains three questions, and each answer then stands by itself" with test_tabs {
  play(() => {
    office = Office.with_subscriptions([adobe, zoom, dropbox, ("Zoom", 4.01)])
    tab = office.ann.open_tab("/questions")
    use_repeat_button(tab)
    expect is_told(tab, "3 questions about 4 charges, $91.98")
    kill()
    start([])
    expect office.words_to_book()
      == ["Design software 59.99", "Client calls 20.00", "File sharing 11.99"]
    expect office.kim.open_tab("/answers").texts(css(".explanation blockquote"))
      == ["Design software", "Client calls", "File sharing"]

    tab.click("Take back Zoom")
    expect tab.texts(css(".question .total")) == ["$20.00"]
    expect office.words_to_book() == ["Design software 59.99", "File sharing 11.99"]
  })
}

test "a refund lowers the total, and a charge that was passed on gets its own answer"
    with test_tabs {
  play(() => {
    office = Office.with_subscriptions([adobe, ("Zoom", -15.99)])
    office.charge_each(office.bo_id, [adobe])
    pass_all(office.bo, office.ann_id)
    tab = office.ann.open_tab("/questions")
    use_repeat_button(tab)
    expect is_told(tab, "3 questions about 3 charges, $103.99")
    expect office.kim.send(Server.answers.to_book()).map(it => {
      "{it.explanation.writer}, {it.explanation.cardholder}'s card: {it.explanation.answer.text}"
    })
      == [
        "Ann, Ann's card: Design software",
        "Ann, Bo's card: Design software",
        "Ann, Ann's card: Client calls",
      ]
  })
}

// ## Which questions and charges it covers

fn listed(tab: BrowserTab, part: Str) -> List<Text> { tab.texts(css(".repeats {part}")) }

test "a question with no words to offer is left, and the button goes" with test_tabs {
  play(() => {
    office = Office.with_subscriptions([adobe, zoom, ("Hotel", 240.00)])
    tab = office.ann.open_tab("/questions")
    use_repeat_button(tab)
    expect is_told(tab, "2 questions about 2 charges, $75.98")
    expect tab.texts(css(".question h2")) == ["Hotel"] and not tab.is_visible(repeat_button)
  })
}

test "there's no button unless two questions have the person's own words for work" with test_tabs {
  play(() => {
    office = Office.with_subscriptions([("Spa", 45.00)])
    _ = office.ann.send(Server.questions.explain(shown_to(office.ann), :personal, "I'll pay cash"))
    office.charge_each(office.ann_id, [adobe, ("Spa", 60.00)])
    office.charge_each(office.bo_id, [adobe, zoom])
    for person in [office.ann, office.bo] {
      tab = person.open_tab("/questions")
      expect tab.count(css(".question")) == 2 and not tab.is_visible(repeat_button)
    }
  })
}

test "a question that's begun doesn't count, and keeps what was put there" with test_tabs {
  play(() => {
    office = Office.with_subscriptions([adobe, zoom, dropbox])
    tab = office.ann.open_tab("/questions")
    tab.type(css("{panel("Zoom")} textarea"), "Webinar")
    choose(tab, "Dropbox", each("Personal", "I don't recognize it"))
    expect not tab.is_visible(repeat_button)

    choose(tab, "Dropbox", "For work")
    use_repeat_button(tab)
    expect is_told(tab, "2 questions about 2 charges, $71.98")
    expect office.words_to_book() == ["Design software 59.99", "File sharing 11.99"]
    expect asked(office.ann) == ["Zoom 15.99"] and tab.value("What was it for?") == "Webinar"
  })
}

test "it counts and lists the questions that are still to come, and Cancel saves nothing"
    with test_tabs {
  play(() => {
    office =
      Office.with_subscriptions([adobe, ("Hotel", 240.00), ("Delta", 410.00), ("Avis", 88.00)])
    office.charge_each(office.bo_id, [zoom, ("Zoom", 4.01)])
    _ = office.bo.send(Server.questions.pass_on(shown_to(office.bo), office.ann_id, "Your seats"))
    tab = office.ann.open_tab("/questions")
    expect tab.texts(css(".question h2")) == ["Delta", "Hotel", "Avis"]

    tab.click(repeat_button)
    expect tab.is_visible("This explains 2 questions about 3 charges, $79.99 in all, as for work.")
    expect listed(tab, "h3") == ["Adobe", "Zoom on Bo's card"]
    expect listed(tab, "q") == ["Design software", "Client calls", "Your seats"]
    expect listed(tab, ".amount") == ["$59.99", "$15.99", "$4.01"]
    tab.click("Cancel")
    expect listed(tab, "h3").is_empty() and office.words_to_book().is_empty()

    use_repeat_button(tab)
    expect office.words_to_book() == ["Design software 59.99", "Client calls 20.00"]
  })
}

test "a bookkeeper has it for her own questions, and nobody else's" with test_tabs {
  play(() => {
    office = Office.with_subscriptions([adobe, zoom])
    _ = office.explained_last_month(office.kim, office.kim_id, "Adobe", "Invoices")
    _ = office.explained_last_month(office.kim, office.kim_id, "Zoom", "Audit calls")
    office.charge_each(office.kim_id, [adobe, zoom])
    use_repeat_button(office.kim.open_tab("/questions"))
    expect office.words_to_book()[2..] == ["Invoices 59.99", "Audit calls 15.99"]
    expect asked(office.ann) == ["Adobe 59.99", "Zoom 15.99"]
  })
}

test "it covers no unticked charge, and one that was left out is then ticked again" with test_tabs {
  play(() => {
    office = Office.with_subscriptions([adobe, zoom, ("Zoom", 4.01)])
    tab = office.ann.open_tab("/questions")
    tab.click("Zoom, Jan 2, 2027, $4.01")
    office.charge_each(office.ann_id, [("Adobe", 800.00)])
    wait(15s)
    tab.click(repeat_button)
    expect listed(tab, ".amount") == ["$59.99", "$15.99"]
    expect listed(tab, "article > small") == List.filled(2, Text("1 left out will stay open"))

    confirm(tab)
    expect is_told(tab, "2 questions about 2 charges, $75.98")
    expect asked(office.ann) == ["Adobe 800.00", "Zoom 4.01"]
    expect tab.is_checked("Zoom, Jan 2, 2027, $4.01")
    expect not tab.is_checked("Adobe, Jan 2, 2027, $800.00")
  })
}

test "a question with nothing ticked doesn't count, and is left as it is" with test_tabs {
  play(() => {
    office = Office.with_subscriptions([adobe, zoom, dropbox])
    tab = office.ann.open_tab("/questions")
    tab.click("Zoom, Jan 2, 2027, $15.99")
    tab.click("Adobe, Jan 2, 2027, $59.99")
    expect not tab.is_visible(repeat_button)

    tab.click("Adobe, Jan 2, 2027, $59.99")
    use_repeat_button(tab)
    expect asked(office.ann) == ["Zoom 15.99"] and not tab.is_checked("Zoom, Jan 2, 2027, $15.99")
  })
}

test "nothing joins the list while it's being read" with test_tabs {
  play(() => {
    office = Office.with_subscriptions([adobe, zoom])
    tab = office.ann.open_tab("/questions")
    tab.click(repeat_button)
    office.charge_each(office.ann_id, [dropbox, ("Zoom", 800.00)])
    wait(15s)
    confirm(tab)
    expect is_told(tab, "2 questions about 2 charges, $75.98")
    expect asked(office.ann) == ["Zoom 800.00", "Dropbox 11.99"]
  })
}

test "a begun question is left alone, even once larger ones have taken its place" with test_tabs {
  play(() => {
    office = Office.with_subscriptions([adobe, zoom, dropbox])
    tab = office.ann.open_tab("/questions")
    way = each("Personal", "Same as last time: File sharing")
    choose(tab, "Dropbox", way)
    office.charge_each(office.ann_id, [("Hotel", 240.00), ("Delta", 410.00), ("Avis", 88.00)])
    wait(15s)
    use_repeat_button(tab)
    expect office.words_to_book() == ["Design software 59.99", "Client calls 15.99"]
    expect tab.texts(css("{panel("Dropbox")} [aria-pressed='true']"))
      == [if way == "Personal" { "Personal" } else { "For work" }]
  })
}

// ## When it's refused, or the network fails

test "if a charge is deleted first, nothing is saved, Ann is told why, and she can try again"
    with test_tabs {
  play(() => {
    office = Office.with_subscriptions([adobe, zoom, dropbox])
    tab = office.ann.open_tab("/questions")
    deleting = Server.charges.delete(shown_to(office.ann)[1])
    tab.click(repeat_button)
    if each(true, false) {
      tab.set_network(:late_request(5s))
      confirm(tab)
      office.kim.send(deleting)
    } else {
      office.kim.send(deleting)
      wait(15s)
      confirm(tab)
    }

    wait(30s)
    expect tab.has_text(css("body"), "A charge has changed or moved on since you saw it")
    expect office.words_to_book().is_empty()

    use_repeat_button(tab)
    expect is_told(tab, "2 questions about 2 charges, $71.98")
    expect office.words_to_book() == ["Design software 59.99", "File sharing 11.99"]
    expect not tab.has_text(css("body"), "nothing was saved")
  })
}

test "on a bad network the answers are saved once, and Ann is told so" with test_tabs {
  play(() => {
    office = Office.with_subscriptions([adobe, zoom])
    tab = office.ann.open_tab("/questions")
    tab.set_network(each(:lost_reply(1), :lost_request(1), :late_request(5s), :repeat(5s)))
    use_repeat_button(tab)
    wait(10s)
    expect is_told(tab, "2 questions about 2 charges, $75.98")
    expect office.words_to_book() == ["Design software 59.99", "Client calls 15.99"]
    expect tab.is_visible("Nothing to explain")
    expect not tab.has_text(css("body"), "nothing was saved")
  })
}

test "if every question has gone before it arrives, Ann is still told why" with test_tabs {
  play(() => {
    office = Office.with_subscriptions([adobe, zoom])
    tab = office.ann.open_tab("/questions")
    tab.set_network(:late_request(5s))
    use_repeat_button(tab)
    _ = office.kim.send(Server.questions.pass_on(shown_to(office.ann), office.bo_id, ""))
    wait(30s)
    expect tab.is_visible("Nothing to explain") and tab.has_text(css("body"), "nothing was saved")
  })
}

test "after an outage nothing is saved, and Ann can try again" with test_tabs {
  play(() => {
    office = Office.with_subscriptions([adobe, zoom])
    tab = office.ann.open_tab("/questions")
    tab.set_network(:offline)
    use_repeat_button(tab)
    wait(45s)
    tab.set_network(:ok)
    wait(45s)
    expect office.words_to_book().is_empty() and tab.count(css("[role='alert']")) > 0

    use_repeat_button(tab)
    expect office.words_to_book() == ["Design software 59.99", "Client calls 15.99"]
  })
}

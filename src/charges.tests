// Typing in one charge at a time.
import test_tabs { BrowserTab, css }
import server/scenarios { anonymous, wait }
import ./helpers { Office, details, totals }
import ./main { play }

with scenarios

test "only a bookkeeper can add a charge" {
  play(() => {
    office = Office()
    adding = Server.charges.add(details(office.ann_id, "Taxi", 12.00))
    _ = office.kim.send(adding)
    expect office.ann.send(adding) fails e and e.kind is :forbidden
    expect anonymous().send(adding) fails e and e.kind is :signed_out
  })
}

test "a charge needs a date that has come, and a cardholder who exists" {
  play(() => {
    office = Office()
    _ = office.charge(office.ann_id, "Taxi", 12.00, date: "2027-03-01")
    expect office.charge(office.ann_id, "Taxi", 12.00, date: "2027-03-02") fails e
      and e.message == "That date hasn't come yet."
    expect office.charge(office.ann_id, "Taxi", 12.00, date: "0027-02-10") fails e
      and e.message == "Check the year."
    expect office.charge("nobody", "Taxi", 12.00) fails e
      and e.message == "Choose whose card it was."
  })
}

test "an amount of nothing, or with part of a cent, is refused" {
  play(() => {
    office = Office()
    adding = Server.charges.add(details(office.ann_id, "Taxi", 12.34))
    body = adding.body.replace("12.34", each("0", "12.345", "10000000"))
    expect office.kim.send(calls.ExportCall { ..adding, body }) fails e and e.kind is :invalid
  })
}

// ## Through the page

fn type_charge(tab: BrowserTab, text: Str, amount: Str) {
  tab.type("Merchant", text)
  tab.type("Amount", amount)
  tab.click(css("form button"))
}

test "the bookkeeper types in a run of charges, and a repeat is pointed out" with test_tabs {
  play(() => {
    office = Office()
    tab = office.kim.open_tab("/")
    tab.click("Add charges")
    expect tab.value("Date") == "2027-03-01"
    tab.type("Cardholder", "Ann")
    tab.type("Date", "2027-02-12")
    type_charge(tab, "Hilton 12", "1,204.50")
    expect tab.value("Merchant") == "" and tab.value("Date") == "2027-02-12"
    expect tab.is_focused("Date")

    type_charge(tab, "Hilton", "-4.5")
    type_charge(tab, "Delta", "-4.5")
    expect not tab.is_visible("Duplicate?")
    type_charge(tab, "HILTON", "1204.5")
    expect tab.texts(css("td .amount")) == ["$1,204.50", "-$4.50", "-$4.50", "$1,204.50"]
    expect tab.count(css(".badge", text: "Duplicate?")) == 2
    expect tab.count(css("td", text: "Feb 12, 2027")) == 4
    expect totals(office.ann) == ["2404.50", "-4.50"]
  })
}

test "a mistake is explained, and what was typed stays" with test_tabs {
  play(() => {
    tab = Office().kim.open_tab("/add")
    tab.type("Cardholder", "Ann")
    type_charge(tab, "Taxi", "0")
    expect tab.is_visible("Enter an amount such as 42.50, or -42.50 for a refund.")
    tab.type("Date", "2027-12-02")
    type_charge(tab, "Taxi", "12")
    expect tab.is_visible("That date hasn't come yet.") and tab.value("Merchant") == "Taxi"
  })
}

test "a charge is added once, whatever the network does" with test_tabs {
  play(() => {
    office = Office()
    tab = office.kim.open_tab("/add")
    tab.type("Cardholder", "Ann")
    tab.set_network(each(:lost_request(1), :lost_reply(1), :repeat(5s)))
    type_charge(tab, "Taxi", "12")
    wait(45s)
    expect totals(office.ann) == ["12.00"]
  })
}

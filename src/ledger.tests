import csv
import test_tabs { css }
import server/scenarios { anonymous, wait }
import ./answers
import ./charges
import ./helpers {
  Office, asked, cheap_order, dear_order, details, explain_all, pass_all, shown_to, totals,
}
import ./main { play }
import ./questions

with scenarios

// Ann's hotel is booked, Bo has explained her taxi, and Cy's two charges are open.
fn busy_office() -> Office {
  office = Office()
  _ = office.charge(office.ann_id, "Hotel", 900.00, date: "2027-01-05")
  office.kim.send(Server.answers.set_booked(explain_all(office.ann, text: "Trade fair"), true))
  _ = office.charge(office.ann_id, "taxi", 12.30, date: "2027-02-01")
  pass_all(office.ann, office.bo_id)
  _ = explain_all(office.bo, text: "=1+1, to the fair")
  _ = office.charge(office.cy_id, "Café", -4.05, date: "2027-01-20")
  _ = office.charge(office.cy_id, "Zoo", 100.00, date: "2027-02-20")
  office
}

test "the list has every charge, newest first, with what has become of it" with test_tabs {
  play(() => {
    tab = busy_office().kim.open_tab("/charges")
    expect tab.is_visible("4 charges, $1,008.25 in all")
    expect tab.texts(css("td .merchant")) == ["Zoo", "taxi", "Café", "Hotel"]
    expect tab.texts(css("td .amount")) == ["$100.00", "$12.30", "-$4.05", "$900.00"]
    expect tab.texts(css("td .status")) == ["Asking Cy", "Answered by Bo", "Asking Cy", "Booked"]
    expect tab.is_visible("Trade fair")

    tab.type("Search", "fair")
    wait(1s)
    expect tab.texts(css("td .merchant")) == ["taxi", "Hotel"]
    expect tab.is_visible("2 charges, $912.30 found")
  })
}

test "the list can be filtered, sorted and paged, and its total covers every page" {
  play(() => {
    office = busy_office()
    (query, texts, total) = each(
      (Query { filter: "status:open" }, "Zoo Café", "95.95"),
      (Query { filter: "cardholder:{office.ann_id},status:booked" }, "Hotel", "900.00"),
      (Query { search: "cafe 4.05" }, "Café", "-4.05"),
      (Query { sort: "details.merchant" }, "Café Hotel taxi Zoo", "1008.25"),
      (Query { sort: "-details.amount", page: 2, page_size: 3 }, "Café", "1008.25"),
      (Query { sort: "status" }, "Café Zoo taxi Hotel", "1008.25"),
      (Query { sort: "cardholder" }, "Hotel taxi Café Zoo", "1008.25"),
    )
    found = office.kim.send(Server.ledger.search(query))
    expect found.page.rows.map(it => Text(it.details.merchant)).join(" ") == texts
    expect "{found.total}" == total
  })
}

test "from the list, Kim moves one charge and undoes a booking" with test_tabs {
  play(() => {
    office = busy_office()
    tab = office.kim.open_tab("/charges")
    tab.click("Change Zoo, Feb 20, 2027, $100.00")
    tab.click("Ask someone else…")
    tab.type("Pass to", "Bo")
    tab.click("Pass on")
    tab.click("Change Hotel, Jan 5, 2027, $900.00")
    tab.click("Mark its answer as not booked")
    expect tab.texts(css("td .status"))
      == ["Asking Bo", "Answered by Bo", "Asking Cy", "Answered by Ann"]
  })
}

test "only a bookkeeper can download the charges, and an answer can't run as a formula" {
  play(() => {
    office = busy_office()
    expect office.ann.get("/charges.csv").status() == 403
    expect anonymous().get("/charges.csv").status() == 401
    expect csv.rows(office.kim.get("/charges.csv").body, ',').map(row => row.join("|")) == [
      "Date|Merchant|Amount|Cardholder|Status|Asked of|Kind|Answer|Named merchant",
      "2027-01-05|Hotel|900.00|Ann|booked|Ann|for work|Trade fair|",
      "2027-01-20|Café|-4.05|Cy|open|Cy|||",
      "2027-02-01|taxi|12.30|Ann|explained|Bo|for work|'=1+1, to the fair|",
      "2027-02-20|Zoo|100.00|Cy|open|Cy|||",
    ]
  })
}

test "the download has charges that weren't recognized, and a refund that was passed on" {
  play(() => {
    office = Office()
    office.charge_each(office.cy_id, [
      ("UBER *TRIP 8841", 24.60), ("Uber Trip", 10.00), ("UBER TRIP 2", -4.60),
    ])
    expect asked(office.cy) == ["Uber Trip 30.00"]

    _ = office.cy.send(Server.questions.explain(shown_to(office.cy)[..2], :unknown, ""))
    pass_all(office.cy, office.bo_id)
    expect csv.rows(office.kim.get("/charges.csv").body, ',')[1..].map(row => row.join("|")) == [
      "2027-01-02|UBER *TRIP 8841|24.60|Cy|explained|Cy|not recognized||",
      "2027-01-02|Uber Trip|10.00|Cy|explained|Cy|not recognized||",
      "2027-01-02|UBER TRIP 2|-4.60|Cy|open|Bo|||",
    ]
  })
}

test "a merchant's name is shown, searched and downloaded, and makes no charge a duplicate"
    with test_tabs {
  play(() => {
    office = Office()
    office.charge_each(office.ann_id, [(dear_order, 20.00), (cheap_order, 20.00), ("Taxi", 12.00)])
    _ = office.name_amazon()
    third = details(office.ann_id, "AMZN Mktp US*7HH2", 20.00)
    expect not office.kim.send(Server.charges.add_many([third], true))[0].is_skipped

    tab = office.kim.open_tab("/charges")
    expect tab.is_visible("4 charges, $72.00 in all") and not tab.is_visible("Duplicate?")
    expect tab.texts(css("td .merchant, td .named"))
      == ["AMZN Mktp US*7HH2", "Amazon", "Taxi", cheap_order, "Amazon", dear_order, "Amazon"]
    tab.type("Search", each("amazon", "amzn"))
    wait(1s)
    expect tab.is_visible("3 charges, $60.00 found")

    rows = csv.rows(office.kim.get("/charges.csv").body, ',')
    expect rows.map(row => "{row[1]}|{row[8..].join("|")}") == [
      "Merchant|Named merchant",
      "{dear_order}|Amazon",
      "{cheap_order}|Amazon",
      "Taxi|",
      "AMZN Mktp US*7HH2|Amazon",
    ]
  })
}

test "an explained charge has its merchant's name too, which can't run as a formula" {
  play(() => {
    office = busy_office()
    _ = office.name("=Inn", "Hotel")
    expect csv.rows(office.kim.get("/charges.csv").body, ',')[1].join("|")
      == "2027-01-05|Hotel|900.00|Ann|booked|Ann|for work|Trade fair|'=Inn"
  })
}

// What naming a merchant does to questions and answers.
import tasks
import test_tabs { css }
import server/scenarios { TestClient, kill, start, wait }
import ./answers
import ./catalog { MerchantName }
import ./charge { Details }
import ./charges
import ./helpers { Office, asked, cheap_order, dear_order, details, explain_all, shown_to, totals }
import ./ledger
import ./main { play }
import ./questions

with scenarios

fn to_book(office: Office) -> List<Text> {
  office.kim.send(Server.answers.to_book())
    .map(it => "{it.explanation.title} {it.explanation.total}")
}

fn offered(person: TestClient) -> List<Text> {
  person.send(Server.questions.mine()).map(it => it.last_answer else "nothing")
}

test "naming Amazon gathers each person's orders, and removing it parts them again" {
  play(() => {
    office = Office.with_two_orders()
    office.charge_each(office.ann_id, [("Amazon.com*MB7Q", 40.00), ("DELTA AIR 0062341", 150.00)])
    office.charge_each(office.bo_id, [("AMZN Mktp US*9XK2P", 25.00)])
    id = office.name_amazon()
    kill()
    start([])
    expect asked(office.ann) == ["Amazon 188.44", "DELTA AIR 0062341 150.00"]
    expect asked(office.bo) == ["Amazon 25.00"]
    expect office.ann.send(Server.questions.mine())[0].lines.map(line => line.merchant)
      == [dear_order, cheap_order, "Amazon.com*MB7Q"]

    office.remove(id)
    expect asked(office.ann) == [
      "DELTA AIR 0062341 150.00",
      "{dear_order} 129.99",
      "Amazon.com*MB7Q 40.00",
      "{cheap_order} 18.45",
    ]
  })
}

test "the longest beginning wins, in whichever order the merchants were made" {
  play(() => {
    office = Office()
    office.charge_each(office.ann_id, [
      ("UBER *TRIP K3X9P", 24.60),
      ("UBER *TRIP 7QW2M", 31.10),
      ("UBEREATS 8005928996", 42.00),
      ("UBERTO'S PIZZA", 19.00),
    ])
    merchants: List<(MerchantName, Text)> = [
      ("Uber", "uber"), ("Uber Eats", "Uber Eats"), ("Uberto's", "UBERTO"),
    ]
    for i, (name, beginning) in each(merchants, merchants.reversed()) {
      _ = office.name(name, beginning)
      if i == 0 and name == "Uber" { expect asked(office.ann) == ["Uber 116.70"] }
    }

    trip = details(office.ann_id, "UBER *TRIP ZZ81A", 10.00)
    _ = office.kim.send(Server.charges.add_many([trip], true))
    expect asked(office.ann) == ["Uber 65.70", "Uber Eats 42.00", "Uberto's 19.00"]
  })
}

test "accents count, the name plays no part, and an unnamed charge never joins a named one" {
  play(() => {
    office = Office()
    _ = office.name("Coffee", "Cafe")
    office.charge_each(office.ann_id, [
      ("CAFE NERO 12", 9.00), ("Café 9", 8.00), ("LE CAFE", 7.00), ("Coffee", 6.00),
    ])
    expect asked(office.ann) == ["Coffee 9.00", "Café 9 8.00", "LE CAFE 7.00", "Coffee 6.00"]
    mine = office.ann.send(Server.questions.mine())
    expect mine.map(it => it.is_named) == [true, false, false, false]
    expect Set.of(mine.map(it => it.id)).size == 4
  })
}

test "a corrected charge goes to the merchant that it now belongs to" {
  play(() => {
    office = Office.with_two_orders()
    _ = office.name_amazon()
    id = office.charge(office.ann_id, "AMNZ Mktp", 1.00)
    office.correct(id, it => Details { ..it, merchant: "AMZN Mktp" })
    expect asked(office.ann) == ["Amazon 149.44"]
  })
}

test "an answer from before a merchant was named covers just its charge, and is offered again" {
  play(() => {
    office = Office.with_two_orders()
    office.charge_each(office.bo_id, [("AMZN Mktp US*9XK2P", 25.00)])
    seen = shown_to(office.ann)
    id = office.name_amazon()
    _ = office.ann.send(Server.questions.explain(seen[..1], :business, "Monitor"))
    expect to_book(office) == ["Amazon 129.99"]
    expect office.ann.send(Server.answers.mine()).map(it => it.title) == ["Amazon"]
    expect asked(office.ann) == ["Amazon 18.45"]
    expect offered(office.ann) == ["Monitor"] and offered(office.bo) == ["nothing"]

    office.remove(id)
    expect offered(office.ann) == ["nothing"]
  })
}

test "an answer to charges that were parted is refused, but one that stands stays whole" {
  play(() => {
    office = Office.with_two_orders()
    first_id = office.name_amazon()
    explaining = Server.questions.explain(shown_to(office.ann), :business, "Supplies")
    office.remove(first_id)
    expect office.ann.send(explaining) fails e and e.message.contains("regrouped")
    expect totals(office.ann) == ["129.99", "18.45"]

    second_id = office.name_amazon()
    answer_id = office.ann.send(explaining)
    office.remove(second_id)
    expect to_book(office) == ["AMZN Mktp US*2K4AB12C 148.44"]

    office.ann.send(Server.answers.take_back(answer_id))
    expect totals(office.ann) == ["129.99", "18.45"]
    expect office.kim.send(Server.ledger.latest()).map(it => it.earlier.map(kept => kept.text))
      == [["Supplies"], ["Supplies"]]
  })
}

test "an answer has a merchant's name only while all of its charges belong to it" {
  play(() => {
    office = Office.with_two_orders()
    _ = office.name_amazon()
    _ = explain_all(office.ann)
    other_id = office.name("Other", each(dear_order, cheap_order))
    expect to_book(office) == ["AMZN Mktp US*2K4AB12C 148.44"]
    office.remove(other_id)
    expect to_book(office) == ["Amazon 148.44"]
  })
}

test "answers that stand aren't joined" {
  play(() => {
    office = Office.with_two_orders()
    for version in shown_to(office.ann) {
      _ = office.ann.send(Server.questions.explain([version], :business, "Supplies"))
    }

    _ = office.name_amazon()
    expect to_book(office) == ["Amazon 129.99", "Amazon 18.45"]
  })
}

test "a merchant's charges on two cards are two questions, and none returns to its passer" {
  play(() => {
    office = Office.with_two_orders()
    seen = shown_to(office.ann)
    _ = office.ann.send(Server.questions.pass_on(seen[..1], office.bo_id, ""))
    _ = office.kim.send(Server.questions.pass_on(seen[1..], office.bo_id, ""))
    office.charge_each(office.bo_id, [("AMZN Mktp US*9XK2P", 25.00)])
    _ = office.name_amazon()
    expect asked(office.bo) == ["Amazon 148.44", "Amazon 25.00"]
    expect office.bo.send(Server.questions.mine()).map(it => it.cardholder) == ["Ann", "Bo"]

    orders = shown_to(office.bo).first_items(2)
    expect office.bo.send(Server.questions.pass_on(orders, office.ann_id, "")) fails e
      and e.message.contains("already passed")
    _ = office.bo.send(Server.questions.pass_on(orders[1..], office.ann_id, ""))
    expect asked(office.ann) == ["Amazon 18.45"]
  })
}

test "if a merchant is removed just as it's answered, the answer covers both orders or neither" {
  play(() => {
    office = Office.with_two_orders()
    id = office.name_amazon()
    explaining = Server.questions.explain(shown_to(office.ann), :business, "Supplies")
    simulate(only: [], () => {
      saved = tasks.map_index(2, i => {
        if i == 0 { return office.ann.post_call(explaining).status() < 300 }
        office.remove(id)
        true
      })

      expect if saved[0] {
        totals(office.ann) == [] and to_book(office).size == 1
      } else {
        totals(office.ann) == ["129.99", "18.45"] and to_book(office) == []
      }
    })
  })
}

// ## Through the page

const cheap_box = "AMZN Mktp US*RT5GH88Z1, Jan 2, 2027, $18.45"

test "an answer that's on its way when Kim names Amazon covers just its own order" with test_tabs {
  play(() => {
    office = Office.with_two_orders()
    tab = office.ann.open_tab("/questions")
    tab.type(css("[aria-label='{dear_order}'] textarea"), "Monitor")
    tab.set_network(:late_request(5s))
    tab.click("Explain 1 charge · $129.99")
    _ = office.name_amazon()
    wait(30s)
    expect to_book(office) == ["Amazon 129.99"]
    expect tab.texts(css(".question h2, .question .total")) == ["Amazon", "$18.45"]
    expect tab.texts(css(".question .merchant")) == [cheap_order]
    expect tab.texts(css(".suggestion q")) == ["Monitor"]
  })
}

test "if Kim removes Amazon while an answer is on its way, Ann is told, and her words are quoted"
    with test_tabs {
  play(() => {
    office = Office.with_two_orders()
    id = office.name_amazon()
    tab = office.ann.open_tab("/questions")
    tab.type("What was it for?", "Supplies")
    tab.set_network(:late_request(5s))
    tab.click("Explain 2 charges · $148.44")
    office.remove(id)
    wait(30s)
    expect tab.has_text(css("#notices"), "regrouped") and tab.has_text(css("#notices"), "Supplies")
    expect tab.texts(css(".question .total")) == ["$129.99", "$18.45"]
  })
}

test "words about a question that naming takes away are quoted, and don't move to the new one"
    with test_tabs {
  play(() => {
    office = Office.with_two_orders()
    tab = office.ann.open_tab("/questions")
    tab.type(css("[aria-label='{dear_order}'] textarea"), "Monitor")
    _ = office.name_amazon()
    wait(15s)
    expect tab.texts(css(".question h2")) == ["Amazon"] and tab.value("What was it for?") == ""
    expect tab.has_text(css("#notices"), "Monitor")
  })
}

test "a half-written answer stays when its merchant changes, and a charge that joins is unticked"
    with test_tabs {
  play(() => {
    office = Office.with_two_orders()
    id = office.name("Amazon", dear_order)
    tab = office.ann.open_tab("/questions")
    tab.type(css("[aria-label='Amazon'] textarea"), "Monitor")
    office.change(id, "Amazon.com", "AMZN")
    wait(15s)
    expect tab.is_visible("New or changed") and not tab.is_checked(cheap_box)
    tab.click("Explain 1 charge · $129.99")
    expect to_book(office) == ["Amazon.com 129.99"]
  })
}

test "a charge that leaves a question and comes back isn't ticked in the answer begun meanwhile"
    with test_tabs {
  play(() => {
    office = Office.with_two_orders()
    _ = office.name_amazon()
    tab = office.ann.open_tab("/questions")
    other_id = office.name("Other", cheap_order)
    wait(15s)
    tab.type(css("[aria-label='Amazon'] textarea"), "Monitor")
    office.remove(other_id)
    wait(15s)
    expect tab.is_visible("New or changed") and not tab.is_checked(cheap_box)
    expect tab.value("What was it for?") == "Monitor"

    // Everything is ticked after a reload, so the words can't be put back.
    tab.reload()
    expect tab.value("What was it for?") == ""
  })
}

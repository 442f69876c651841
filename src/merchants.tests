import tasks
import server/scenarios { kill, start }
import ./helpers { Office, cheap_order, dear_order, explain_all, listed_merchants }
import ./main { play }

with scenarios

fn namings(office: Office) -> List<Text> {
  listed_merchants(office).map(it => "{it.naming.name}: {it.naming.beginnings.replace("\n", "|")}")
}

// Lines that all have different letters.
fn different_lines(count: Int, start: Str = "") -> Text {
  List.filled_by(count, i => "{start}{Char('a' + i / 26)}{Char('a' + i % 26)}").join("\n")
}

test "Kim adds, changes and removes merchants, which are listed by name and outlast a restart" {
  play(() => {
    office = Office()
    expect namings(office) == []
    uber_id = office.name("Uber", "uber")
    _ = office.name(" delta ", "DELTA AIR")
    amazon_id = office.name_amazon()
    office.change(uber_id, "UBER", "Uber\nUbr")
    kill()
    start([])
    expect namings(office) == ["Amazon: AMZN|amazon.com", "delta: DELTA AIR", "UBER: Uber|Ubr"]

    // What a merchant had is free once it's gone.
    office.remove(amazon_id)
    _ = office.name("AMAZON", "amzn")
    expect namings(office) == ["AMAZON: amzn", "delta: DELTA AIR", "UBER: Uber|Ubr"]
  })
}

test "a name or a beginning that's taken is refused, and so is one with nothing in it" {
  play(() => {
    office = Office()
    _ = office.name("Coffee", "Cafe")
    (name, beginnings, message) = each<(MerchantName, Text, Text)>(
      ("Snacks", "CA-FE 24", "Coffee already has a beginning with the same letters as “CA-FE 24”."),
      ("COFFEE", "Starbucks", "There's already a merchant called Coffee."),
      (" Cof\u{ad}fee", "Starbucks", "There's already a merchant called Coffee."),
      ("Gas", "76", "“76” has no letters, and only letters count."),
      ("Gas", "Shell\n76", "“76” has no letters, and only letters count."),
      ("Gas", " \n\n", "Enter 1 to 20 beginnings, one on each line."),
      ("Gas", different_lines(21), "Enter 1 to 20 beginnings, one on each line."),
      ("Gas", "é".repeat(121), "Keep each beginning to 120 characters."),
      ("\u{ad} \u{200e}", "Shell", "Enter a name."),
    )
    expect office.name(name, beginnings) fails e and e.message == message
    if message.contains("letters") or message.contains("beginning") {
      expect office.kim.send(Server.merchants.preview(none, beginnings)) fails e
        and e.message == message
    }

    id = office.name("Tea", "Cafeteria")
    expect office.change(id, name, beginnings) fails e and e.message == message
    expect namings(office) == ["Coffee: Cafe", "Tea: Cafeteria"]
  })
}

test "a name has up to 60 characters" {
  expect MerchantName.of("語".repeat(60)) is not none
  expect MerchantName.of(each("a".repeat(61), " ", "")) is none
}

test "repeats count once, even toward the limit, and blank lines don't count" {
  play(() => {
    office = Office()
    _ = office.name("Amazon", " AMZN \r\n\r\namzn*24\nA.M.Z.N")
    expect namings(office) == ["Amazon: AMZN"]

    most = "{different_lines(19)}\n{"語".repeat(120)}"
    _ = office.name("Many", "{most}\nAA\nab 2")
    expect listed_merchants(office)[1].naming.beginnings == most
  })
}

test "there can be 500 merchants, and one of those can still be changed" {
  set_time_limit(2m)
  play(() => {
    office = Office()
    ids = different_lines(500).lines().map(line => office.name(MerchantName(line), line))
    expect office.name_amazon() fails e and e.message.contains("up to 500")
    office.change(ids[0], "Delta", "Delta")
    office.remove(ids[1])
    _ = office.name_amazon()
  })
}

test "a colleague can't list, preview, add, change or remove a merchant" {
  play(() => {
    office = Office()
    id = office.name("Coffee", "Cafe")
    (listed, tea) = (copy listed_merchants(office)[0], Naming { name: "Tea", beginnings: "Tea" })
    statuses = [
      office.bo.post_call(Server.merchants.list()).status(),
      office.bo.post_call(Server.merchants.preview(none, "Tea")).status(),
      office.bo.post_call(Server.merchants.preview_removal(id)).status(),
      office.bo.post_call(Server.merchants.add(tea)).status(),
      office.bo.post_call(Server.merchants.change(id, Edit.of(listed.naming, tea))).status(),
      office.bo.post_call(Server.merchants.remove(Seen.of(listed))).status(),
    ]
    expect statuses.all(status => status == 403) and namings(office) == ["Coffee: Cafe"]
  })
}

test "a change or a removal from an outdated screen is refused" {
  play(() => {
    office = Office()
    id = office.name_amazon()
    seen = copy listed_merchants(office)[0]
    audible = Naming { ..seen.naming, beginnings: "AMZN\namazon.com\nAudible" }
    changing = Server.merchants.change(id, Edit.of(seen.naming, audible))
    office.change(id, "Amazon", "AMZN\namazon.com\nPrime Video")
    expect office.kim.send(changing) fails e and e.code == "changed_elsewhere"
    expect office.kim.send(Server.merchants.remove(Seen.of(seen))) fails e
      and e.code == "changed_elsewhere"
    expect namings(office) == ["Amazon: AMZN|amazon.com|Prime Video"]

    office.remove(id)
    expect office.kim.send(changing) fails e and e.message == "That merchant has been removed."
    expect namings(office) == []
  })
}

test "of two who claim one beginning or change one merchant at the same time, just one does" {
  play(() => {
    office = Office()
    id = office.name("Uber", "uber")
    seen = copy listed_merchants(office)[0].naming
    rivals = [
      Naming { name: "Amazon", beginnings: "AMZN" },
      Naming { name: "Shop", beginnings: "amzn" },
    ]
    is_change = each(true, false)
    simulate(only: [], () => {
      saved = tasks.map_index(2, i => {
        reply = if is_change {
          office.kim.post_call(Server.merchants.change(id, Edit.of(seen, rivals[i])))
        } else {
          office.kim.post_call(Server.merchants.add(rivals[i]))
        }

        reply.status() < 300
      })

      expect saved[0] != saved[1]
      expect listed_merchants(office)[0].naming == rivals[if saved[0] { 0 } else { 1 }]
    })
  })
}

test "a preview lists each text that's gained or lost once, and counts only open questions" {
  play(() => {
    office = Office.with_two_orders()
    office.charge_each(office.ann_id, [(dear_order, 1.00), ("Prime Video", 9.00)])
    office.charge_each(office.bo_id, [("Amazon.com*MB7Q", 40.00)])
    _ = explain_all(office.bo)
    expect office.kim.send(Server.merchants.preview(none, "AMZN\namazon.com")) == Preview {
      gained: [dear_order, cheap_order, "Amazon.com*MB7Q"],
      lost: [],
      questions_before: 3,
      questions_after: 2,
    }

    expect namings(office) == []

    id = office.name_amazon()
    expect office.kim.send(Server.merchants.preview(id, "AMZN\nPrime")) == Preview {
      gained: ["Prime Video"],
      lost: ["Amazon.com*MB7Q"],
      questions_before: 2,
      questions_after: 1,
    }

    expect office.kim.send(Server.merchants.preview_removal(id)) == Preview {
      gained: [],
      lost: [dear_order, cheap_order, "Amazon.com*MB7Q"],
      questions_before: 2,
      questions_after: 3,
    }
  })
}

test "a preview leaves out what a longer beginning keeps, and has what's taken from a shorter" {
  play(() => {
    office = Office()
    office.charge_each(office.ann_id, [("UBER *TRIP", 1.00), ("UBEREATS", 2.00), ("UBER", 3.00)])
    (saved, typed, gained, counts) = each<(Text, Text, List<Text>, (Int, Int))>(
      ("Uber Eats", "uber", ["UBER", "UBER *TRIP"], (3, 2)),
      ("uber", "Uber Eats", ["UBEREATS"], (1, 2)),
    )
    _ = office.name("Saved", saved)
    expect office.kim.send(Server.merchants.preview(none, typed))
      == Preview { gained, lost: [], questions_before: counts.0, questions_after: counts.1 }
  })
}

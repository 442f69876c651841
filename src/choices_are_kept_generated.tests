// Whatever others do, and however late the page hears of it, it undoes none of Ann's choices.
import test_tabs { BrowserTab, css }
import server/scenarios { wait }
import ../share/money { Amount }
import ./account { signed_in }
import ./answers
import ./catalog { MerchantName }
import ./charge { Details }
import ./charges
import ./helpers { Office }
import ./ledger { Entry }
import ./main { play }
import ./people
import ./questions
import ./roles { Role }
import ./screen_helpers { repeat_button }

with scenarios

// Ann has last time's words for each of these.
table Shop | text: Str {
  adobe    | "Adobe"
  zoom     | "Zoom"
  dropbox  | "Dropbox"
}

// Each charge is known by its amount in dollars, and these are the first four.
type Dollars = Int where 1 <= it <= 4

// Ann does this to a charge, or to its question.
type Choice = untick(Dollars) | personal(Dollars) | unknown(Dollars) | write(Dollars)

// Kim names each of these, or removes it if it's named. The longer beginning wins.
table Brand  | beginnings: Str {
  video      | "Zoom"
  files      | "Dropbox"
  software   | "Zoo\nDrop"
  everything | "Z\nD\nA"
}

type Change =
  | add(Shop)
  | correct_date(Dollars)
  | correct_shop(dollars: Dollars, shop: Shop)
  | delete(Dollars)
  | move(Dollars)  // This goes to Bo, or back to Ann.
  | name_or_remove(Brand)
  | unbook
  | promote_ann

// How Ann's page comes to hear of a change.
type Way = at_once | on_reconnecting | after_back

data Round { way: Way, choices: [Choice; 2], changes: [Change; 2] }

test "nobody else's change undoes a choice" (role: Role, rounds: [Round; 3]) with test_tabs {
  set_time_limit(5m)
  play(() => {
    var visit = Visit(role)
    for round in rounds { visit.take_round(round) }
  })
}

test "that's so for each thing that can change behind Back" with test_tabs {
  set_time_limit(5m)
  play(() => {
    var visit = Visit(each(Role.colleague, :bookkeeper))
    change = each(Change.add(:zoom), :correct_date(1), :delete(1), :unbook, :promote_ann)
    choices = [Choice.untick(3), :personal(4)]
    visit.take_round(Round { way: :after_back, choices, changes: [change, change] })
  })
}

test "that's so for each way that questions are renamed, joined and parted" with test_tabs {
  set_time_limit(5m)
  play(() => {
    var visit = Visit(:colleague)
    (way, first) = (each(Way.at_once, :on_reconnecting), each(Brand.all))
    visit.make(:name_or_remove(first))
    wait(30s)
    changes = [
      Change.name_or_remove(each(Brand.all)),
      each(Change.add(:zoom), :name_or_remove(first)),
    ]
    visit.take_round(Round { way, choices: [:untick(3), :personal(4)], changes })
  })
}

test "that's so when a charge is corrected to another shop, or moved away and back" with test_tabs {
  set_time_limit(5m)
  play(() => {
    var visit = Visit(:colleague)
    visit.make(:delete(2))
    dollars = Dollars(each(3, 4))
    changes = each(
      [Change.move(dollars), :move(dollars)],
      [Change.delete(1), :correct_shop(dollars, :adobe)],
    )
    visit.take_round(Round { way: :at_once, choices: [:untick(3), :personal(4)], changes })
  })
}

// ## What the screen shows

data Row { dollars: Int, is_ticked: Bool, is_marked: Bool }

data Panel { selector: Text, rows: List<Row>, kind: Text, words: Text }

fn Panel.charges(self) -> List<Int> { @rows.map(it => it.dollars).sorted() }

fn Panel.is_begun(self) -> Bool { @kind != "For work" or @words != "" }

fn Panel.row(self, dollars: Int) -> Row? { @rows.first_where(it => it.dollars == dollars) }

fn read_panels(tab: BrowserTab) -> List<Panel> {
  List.filled_by(tab.count(css(".question")), i => {
    selector = ".question:nth-of-type({i + 1})"
    Panel {
      selector,
      rows: List.filled_by(tab.count(css("{selector} .lines li")), j => {
        read_row(tab, "{selector} .lines li:nth-child({j + 1})")
      }),
      kind: copy tab.texts(css("{selector} [aria-pressed='true']"))[0],
      words: tab.value(css("{selector} textarea")),
    }
  })
}

fn read_row(tab: BrowserTab, selector: Str) -> Row {
  Row {
    dollars: dollars_in(tab.texts(css("{selector} .amount"))[0]),
    is_ticked: tab.is_checked(css("{selector} input")),
    is_marked: tab.count(css("{selector} .badge")) > 0,
  }
}

fn dollars_in(amount: Str) -> Int {
  amount.strip_prefix("$")?.strip_suffix(".00")?.to_int() else panic("it's whole dollars")
}

// ## A visit to the screen

type Visit {
  office: Office,
  tab: BrowserTab,
  latest: Int = 4,
  named: Map<Brand, Text> = Map(),
  changed: Set<Int> = Set(),  // corrected or moved since the screen was last read
  unticked: Set<Int> = Set(),
  not_for_work: Set<Int> = Set(),
}

fn Visit.new(role: Role) -> Visit {
  office =
    Office.with_subscriptions([("Adobe", 1.00), ("Zoom", 2.00), ("Zoom", 3.00), ("Dropbox", 4.00)])
  set_anns_role(office, role)
  Visit { office, tab: office.ann.open_tab("/questions") }
}

fn set_anns_role(office: Office, role: Role) {
  signed_in("admin").send(Server.people.set_role(office.ann_id, role))
}

fn Visit.take_round(edit self, round: Round) {
  if round.way is :after_back {
    @tab.click("Account menu")
    @tab.click("Your account")
    @unticked = Set()
    @not_for_work = Set()
  }

  if round.way is not :at_once { @tab.set_network(:offline) }
  if round.way is :after_back { @tab.back() }
  for choice in round.choices { @choose(choice) }
  var before = read_panels(@tab)
  for change in round.changes {
    @make(change)
    if round.way is :at_once { before = @check_since(before) }
  }

  @tab.set_network(:ok)
  _ = @check_since(before)
}

fn Visit.choose(edit self, choice: Choice) {
  (:untick(dollars) | :personal(dollars) | :unknown(dollars) | :write(dollars)) = choice
  panel = read_panels(@tab).first_where(it => it.row(dollars) is not none) else return
  match choice {
    :untick(_) => if panel.row(dollars)?.is_ticked == true {
      @tab.click(css("{panel.selector} input[aria-label$='${dollars}.00']"))
      _ = @unticked.add(dollars)
    }
    :personal(_) => @tab.click(css("{panel.selector} button", text: "Personal"))
    :unknown(_) => @tab.click(css("{panel.selector} button", text: "I don't recognize it"))
    :write(_) => @tab.type(css("{panel.selector} textarea"), "About {dollars}")
  }

  if choice is :personal(_) | :unknown(_) {
    for row in panel.rows { _ = @not_for_work.add(row.dollars) }
  }
}

fn Visit.make(edit self, change: Change) {
  if change is :correct_date(dollars) | :correct_shop(dollars, _) | :move(dollars) {
    _ = @changed.add(dollars)
  }

  kim = copy @office.kim
  match change {
    :add(shop) => {
      @latest += 1
      @office.charge_each(@office.ann_id, [(shop.text, Amount.units(@latest * 100))])
    }
    :correct_date(dollars) => if @open_charge(dollars) is some(entry) {
      date = entry.details.date.plus_days(1) else panic("there's a next day")
      @office.correct(entry.version.id, it => Details { ..it, date })
    }
    :correct_shop(dollars, shop) => if @open_charge(dollars) is some(entry) {
      @office.correct(entry.version.id, it => Details { ..it, merchant: shop.text })
    }
    :move(dollars) => if @open_charge(dollars) is some(entry) {
      to_id = if entry.asked_id == @office.ann_id { @office.bo_id } else { @office.ann_id }
      _ = kim.send(Server.questions.pass_on([entry.version], to_id, ""))
    }
    :name_or_remove(brand) => if @named.swap_remove(brand) is some(id) {
      @office.remove(id)
    } else {
      @named[brand] = @office.name(MerchantName(brand.name), brand.beginnings)
    }
    :delete(dollars) => if @open_charge(dollars) is some(entry) {
      kim.send(Server.charges.delete(entry.version))
    }
    :unbook => {
      answer_id = copy @office.ann.send(Server.answers.mine())[0].answer.id
      kim.send(Server.answers.set_booked(answer_id, false))
    }
    :promote_ann => set_anns_role(@office, :admin)
  }
}

fn Visit.open_charge(self, dollars: Int) -> Entry? {
  @office.kim.send(Server.ledger.latest())
    .first_where(it => it.status is :open and it.details.amount.units == dollars * 100)
}

// Lets the page catch up, and returns what it then shows.
fn Visit.check_since(edit self, before: [Panel]) -> List<Panel> {
  wait(30s)
  after = read_panels(@tab)
  for panel in after {
    for row in panel.rows.filter(it => it.is_ticked) {
      expect not @unticked.has(row.dollars)
      expect not (panel.kind == "For work" and @not_for_work.has(row.dollars))
    }

    if before.first_where(it => it.charges() == panel.charges()) is some(was) {
      expect panel.kind == was.kind and panel.words == was.words
      for row in panel.rows.filter(it => not @changed.has(it.dollars)) {
        expect was.row(row.dollars) == row
      }
    } else {
      for was in before.filter(it => it.is_begun()) {
        // What's begun stays with one question at most, and its other charges are held back.
        is_same_answer = panel.kind == was.kind and panel.words == was.words
        for row in panel.rows.filter(it => was.row(it.dollars) is not none) {
          expect is_same_answer or (row.is_marked and not row.is_ticked)
        }
      }
    }
  }

  @changed = Set()
  @check_button()
  after
}

// The button also covers questions that are behind "Show the rest".
fn Visit.check_button(self) {
  if not @tab.is_visible(repeat_button) { return }
  @tab.click(repeat_button)
  for dollars in @tab.texts(css(".repeats .amount")).map(dollars_in) {
    expect not @unticked.has(dollars) and not @not_for_work.has(dollars)
  }

  @tab.click("Cancel")
}

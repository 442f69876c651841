// An answer covers just the charges that its writer ticked, whatever they do on the screen. The
// server's claims can't tell whether the page sends those.
import test_tabs { BrowserTab, css }
import server/scenarios { wait }
import ../share/money { Amount }
import ./answers
import ./bank_text { BankText }
import ./helpers { Office }
import ./main { play }
import ./screen_helpers { choose, panel }

with scenarios

type Place = Int where 0 <= it <= 2
type Step = toggle(Place) | write | say_personal | pass | explain | another_arrives | regroup
type Steps = List<Step> where it.size <= 8

test "once an answer is begun, only its writer ticks a charge, and it covers just those" (
  steps: Steps,
  is_named: Bool,
) with test_tabs {
  set_time_limit(5m)
  play(() => {
    var sitting = Sitting(is_named: is_named)
    for step in steps { sitting.take_step(step) }
  })
}

test "that's so however it's begun, and whatever happens next" with test_tabs {
  set_time_limit(5m)
  play(() => {
    var sitting = Sitting()
    sitting.take_step(each(Step.write, :say_personal))
    sitting.take_step(each(Step.toggle(0), :pass, :another_arrives))
    sitting.take_step(:explain)
  })
}

test "that's so when a ticked charge is regrouped away and back, whenever it's begun"
    with test_tabs {
  set_time_limit(5m)
  play(() => {
    var sitting = Sitting(is_named: true), steps: List<Step> = [:regroup, :regroup, :explain]
    steps.insert(each(0, 1), each(Step.write, :say_personal))
    for step in steps { sitting.take_step(step) }
  })
}

// Ann has one question on her screen. Each charge is known by its amount in dollars. If the
// question is a named merchant's, their texts differ, so that another merchant can take one away.
type Sitting {
  office: Office,
  tab: BrowserTab,
  is_named: Bool,
  taken_away: (Int, Text)? = none,  // a charge, and the id of the merchant that has it
  open: List<Int> = [1, 2, 3],
  latest: Int = 3,
  is_begun: Bool = false,
}

// She has left out the last of three charges.
fn Sitting.new(is_named: Bool = false) -> Sitting {
  office = Office()
  if is_named { _ = office.name("Taxi", "Taxi") }
  for dollars in 1..=3 { add_taxi(office, is_named, dollars) }
  sitting = Sitting { office, tab: office.ann.open_tab("/questions"), is_named }
  sitting.tab.click(sitting.box(3))
  sitting
}

fn text(is_named: Bool, dollars: Int) -> BankText {
  if is_named { BankText("Taxi {Char('A' + dollars)}") } else { "Taxi" }
}

fn add_taxi(office: Office, is_named: Bool, dollars: Int) {
  _ = office.charge(office.ann_id, text(is_named, dollars), Amount.units(dollars * 100))
}

fn Sitting.box(self, dollars: Int) -> Text {
  "{text(@is_named, dollars)}, Jan 2, 2027, ${dollars}.00"
}

fn Sitting.ticked(self) -> List<Int> { @open.filter(dollars => @tab.is_checked(@box(dollars))) }

fn Sitting.take_step(edit self, step: Step) {
  if @open.is_empty() { return }
  ticked = @ticked()
  match step {
    :toggle(place) => @tab.click(@box(@open[place % @open.size]))
    :write => @tab.type(css("{panel("Taxi")} textarea"), "Airport")
    :say_personal => choose(@tab, "Taxi", "Personal")
    :pass => if not ticked.is_empty() { @pass(ticked) }
    :explain => if @is_begun and not ticked.is_empty() { @explain(ticked) }
    :another_arrives => @add_another()
    :regroup => @regroup()
  }

  if step is :write | :say_personal { @is_begun = true }
  if @is_begun and step is not :toggle(_) { expect @ticked().all(it => ticked.has(it)) }
}

fn Sitting.pass(edit self, ticked: [Int]) {
  choose(@tab, "Taxi", "Pass to someone else")
  @tab.type("Pass to", "Bo")
  @tab.click("Pass on")
  wait(1s)
  @open.retain(it => not ticked.has(it))
}

fn Sitting.explain(edit self, ticked: [Int]) {
  @tab.click(css("{panel("Taxi")} .primary"))
  wait(1s)
  sent = copy @office.ann.send(Server.answers.mine())[0]
  expect sent.lines.map(line => line.amount.units / 100) == ticked
  @open.retain(it => not ticked.has(it))
  @is_begun = false
}

fn Sitting.add_another(edit self) {
  @latest += 1
  add_taxi(@office, @is_named, @latest)
  @open.push(@latest)
  wait(15s)
}

// Takes the first charge away to another merchant, or brings back the one that was taken.
fn Sitting.regroup(edit self) {
  if @taken_away.take() is some((dollars, merchant_id)) {
    @office.remove(merchant_id)
    @open.push(dollars)
    @open.sort()
  } else if @is_named and @open.size > 1 {
    dollars = @open.remove(0)
    @taken_away = (dollars, @office.name("Other", text(@is_named, dollars)))
  }

  wait(15s)
}

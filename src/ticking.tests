// The server's claims can't tell whether the page sends just what its reader chose.
import test_tabs { BrowserTab }
import server/scenarios { wait }
import ../share/money { Amount }
import ./answers
import ./helpers { Office }
import ./main { play }

with scenarios

type Place = Int where 0 <= it <= 2
type Step = toggle(Place) | write | say_personal | pass | explain | another_arrives
type Steps = List<Step> where it.size <= 8

test "once an answer is begun, only its writer ticks a charge, and it covers just those" (
  steps: Steps,
) with test_tabs {
  set_time_limit(5m)
  play(() => {
    var sitting = Sitting()
    for step in steps { sitting.take_step(step) }
  })
}

test "that's so however it's begun, and whatever happens next" with test_tabs {
  set_time_limit(5m)
  play(() => {
    var sitting = Sitting()
    sitting.take_step(each(Step.write, :say_personal))
    sitting.take_step(each(Step.toggle(0), :pass, :another_arrives))
    sitting.take_step(:explain)
  })
}

// Ann has one question on her screen. Each charge is known by its amount in dollars.
type Sitting {
  office: Office,
  tab: BrowserTab,
  open: List<Int> = [1, 2, 3],
  latest: Int = 3,
  is_begun: Bool = false,
}

// She has left out the last of three charges.
fn Sitting.new() -> Sitting {
  office = Office()
  office.taxis_for_ann([1.00, 2.00, 3.00])
  tab = office.ann.open_tab("/questions")
  tab.click(box(3))
  Sitting { office, tab }
}

fn box(dollars: Int) -> Text { "Taxi, Feb 10, 2027, ${dollars}.00" }

fn Sitting.ticked(self) -> List<Int> { @open.filter(dollars => @tab.is_checked(box(dollars))) }

fn Sitting.take_step(edit self, step: Step) {
  if @open.is_empty() { return }
  ticked = @ticked()
  match step {
    :toggle(place) => @tab.click(box(@open[place % @open.size]))
    :write => @tab.type(test_tabs.css("textarea"), "Airport")
    :say_personal => @tab.click("Personal")
    :pass => if not ticked.is_empty() { @pass(ticked) }
    :explain => if @is_begun and not ticked.is_empty() { @explain(ticked) }
    :another_arrives => @add_another()
  }

  if step is :write | :say_personal { @is_begun = true }
  if @is_begun and step is not :toggle(_) { expect @ticked().all(it => ticked.has(it)) }
}

fn Sitting.pass(edit self, ticked: [Int]) {
  @tab.click("Pass to someone else")
  @tab.type("Pass to", "Bo")
  @tab.click("Pass on")
  wait(1s)
  @open.retain(it => not ticked.has(it))
}

fn Sitting.explain(edit self, ticked: [Int]) {
  @tab.click(test_tabs.css(".question .primary"))
  wait(1s)
  sent = copy @office.ann.send(Server.answers.mine())[0]
  expect sent.lines.map(line => line.amount.units / 100) == ticked
  @open.retain(it => not ticked.has(it))
  @is_begun = false
}

fn Sitting.add_another(edit self) {
  @latest += 1
  @office.taxis_for_ann([Amount.units(@latest * 100)])
  @open.push(@latest)
  wait(15s)
}

// Plays made-up weeks at the office against the server, and against a plain model of the brief.
import extra/data_table
import server/scenarios { TestClient }
import ../share/money { Amount }
import ./answers
import ./board
import ./charge { Version }
import ./helpers { Office }
import ./ledger
import ./main { play }
import ./questions

with scenarios

type Who = Int where 0 <= it <= 2
type Cents = Int where 1 <= it <= 99_999

table Spelling | text: Str       | shop: Int {
  shouted      | "UBER *TRIP 88" | 1
  tidy         | "Uber Trip"     | 1
  other        | "Uber Eats #2"  | 2
}

// `pick` chooses a charge, whatever has become of it.
type Step =
  | add(cardholder: Who, spelling: Spelling, cents: Cents)
  | explain(pick: u8)
  | pass(pick: u8, to: Who)
  | take_back(pick: u8)

data Plain {
  id: Text,
  cardholder: Int,
  shop: Int,
  cents: Int,
  holder: Int,
  passers: List<Int> = [],
  answer_id: Text? = none,
}

test "everyone's questions match a plain model, whatever is done" (steps: List<Step>) {
  set_time_limit(5m)
  play(() => {
    office = Office()
    var model = List<Plain>()
    apply(office, edit model, :add(0, :tidy, 100))
    for step in steps[..min(steps.size, 30)] { apply(office, edit model, step) }

    desks = office.kim.send(Server.board.desks())
    for who in 0..3 {
      asked = client(office, who).send(Server.questions.mine())
      expect asked.map(it => it.total.units) == expected_totals(model, who)
      expect asked.flat_map(it => it.lines.map(line => copy line.version.id)).sorted()
        == model.filter(it => it.holder == who and it.answer_id is none).map(it => it.id).sorted()
      on_board = desks.first_where(desk => desk.id == id_of(office, who))?.questions else []
      expect on_board.map(it => it.lines) == asked.map(it => it.lines)
    }
  })
}

fn expected_totals(model: [Plain], who: Int) -> List<Int> {
  var totals = Map<(Int, Int), Int>()
  for plain in model {
    if plain.holder == who and plain.answer_id is none {
      totals.get_or_insert((plain.cardholder, plain.shop), 0) += plain.cents
    }
  }

  totals.values().sorted().reversed()
}

fn apply(office: Office, edit model: List<Plain>, step: Step) {
  match step {
    :add(cardholder, spelling, cents) => {
      id = office.charge(id_of(office, cardholder), spelling.text, Amount.units(cents))
      model.push(Plain { id, cardholder, shop: spelling.shop, cents, holder: cardholder })
    }
    :explain(pick) => explain(office, edit model[Int(pick) % model.size])
    :pass(pick, to) => pass(office, edit model[Int(pick) % model.size], to)
    :take_back(pick) => {
      edit plain = model[Int(pick) % model.size]
      answer_id = plain.answer_id.take() else return
      client(office, plain.holder).send(Server.answers.take_back(answer_id))
    }
  }
}

fn explain(office: Office, edit plain: Plain) {
  holder = client(office, plain.holder)
  explaining = Server.questions.explain([version_of(office, plain)], :personal, "")
  if plain.answer_id is none {
    plain.answer_id = holder.send(explaining)
  } else {
    expect holder.send(explaining) fails e and e.kind is :not_found
  }
}

fn pass(office: Office, edit plain: Plain, to: Int) {
  passing = Server.questions.pass_on([version_of(office, plain)], id_of(office, to), "")
  may_go = plain.answer_id is none and to != plain.holder and not plain.passers.has(to)
  expect may_go != (client(office, plain.holder).send(passing) fails _)
  if may_go {
    plain.passers.push(plain.holder)
    plain.holder = to
  }
}

fn version_of(office: Office, plain: Plain) -> Version {
  found = office.kim.send(Server.ledger.search(data_table.Query { page_size: 100 }))
  found.page.rows.first_where(it => it.version.id == plain.id)?.version else panic("it's listed")
}

fn client(office: Office, who: Int) -> TestClient { [office.ann, office.bo, office.cy][who] }

fn id_of(office: Office, who: Int) -> Text { [office.ann_id, office.bo_id, office.cy_id][who] }

// What the other tests share.
import calls { Edit, Seen }
import time
import server/scenarios { TestClient }
import ../share/money { Amount }
import ./answer { Words }
import ./answers
import ./bank_text { BankText }
import ./catalog { MerchantName }
import ./charge { Details, Version }
import ./charges
import ./ledger
import ./merchants { Listed, Naming }
import ./people { invited }
import ./questions { Repeat }

pub fn day(text: Str) -> time.Date { time.Date.parse(text) else panic("that isn't a date") }

// A charge has this date unless a test gives another. A scene starts on 2027-03-01.
const usual_date = "2027-01-02"

pub fn details(
  cardholder_id: Str,
  text: BankText,
  amount: Amount,
  date: Str = usual_date,
) -> Details {
  Details { date: day(date), merchant: text, amount, cardholder_id }
}

// Kim keeps the books, and Ann, Bo and Cy are her colleagues.
pub data Office {
  kim: TestClient,
  ann: TestClient,
  bo: TestClient,
  cy: TestClient,
  kim_id: Text,
  ann_id: Text,
  bo_id: Text,
  cy_id: Text,
}

pub fn Office.new() -> Office {
  (kim, kim_id) = invited("Kim", :bookkeeper)
  ((ann, ann_id), (bo, bo_id), (cy, cy_id)) = (invited("Ann"), invited("Bo"), invited("Cy"))
  Office { kim, ann, bo, cy, kim_id, ann_id, bo_id, cy_id }
}

// Has Kim add a charge, and returns its id.
pub fn Office.charge(
  self,
  cardholder_id: Str,
  text: BankText,
  amount: Amount,
  date: Str = usual_date,
) -> Text {
  @kim.send(Server.charges.add(details(cardholder_id, text, amount, date: date)))
}

pub fn Office.charge_each(self, cardholder_id: Str, entered: [(BankText, Amount)]) {
  for (text, amount) in entered { _ = @charge(cardholder_id, text, amount) }
}

pub fn Office.taxis_for_ann(self, amounts: [Amount]) {
  for amount in amounts { _ = @charge(@ann_id, "Taxi", amount) }
}

// Has Kim correct one of the last charges that she added.
pub fn Office.correct(self, id: Str, change: fn(Details) -> Details) {
  entry = @kim.send(Server.ledger.latest()).first_where(it => it.version.id == id)
    else panic("it's among the last to be added")
  _ = @kim.send(Server.charges.correct(id, Edit.of(entry.details, change(entry.details))))
}

pub const dear_order: BankText = "AMZN Mktp US*2K4AB12C3"
pub const cheap_order: BankText = "AMZN Mktp US*RT5GH88Z1"

pub fn Office.with_two_orders() -> Office {
  office = Office()
  office.charge_each(office.ann_id, [(dear_order, 129.99), (cheap_order, 18.45)])
  office
}

// Has Kim name a merchant, with a beginning on each line, and returns its id.
pub fn Office.name(self, name: MerchantName, beginnings: Str) -> Text {
  @kim.send(Server.merchants.add(Naming { name, beginnings }))
}

pub fn Office.name_amazon(self) -> Text { @name("Amazon", "AMZN\namazon.com") }

pub fn Office.change(self, merchant_id: Str, name: MerchantName, beginnings: Str) {
  change = Edit.of(@listed(merchant_id).naming, Naming { name, beginnings })
  _ = @kim.send(Server.merchants.change(merchant_id, change))
}

pub fn Office.remove(self, merchant_id: Str) {
  @kim.send(Server.merchants.remove(Seen.of(@listed(merchant_id))))
}

fn Office.listed(self, merchant_id: Str) -> Listed {
  listed_merchants(self).first_where(it => it.id == merchant_id) else panic("it's listed")
}

pub fn listed_merchants(office: Office) -> List<Listed> { office.kim.send(Server.merchants.list()) }

// Every charge that this person is being asked about, as their screen would show it now.
pub fn shown_to(person: TestClient) -> List<Version> {
  person.send(Server.questions.mine()).flat_map(it => it.lines.map(line => copy line.version))
}

// The total of each of this person's questions.
pub fn totals(person: TestClient) -> List<Text> {
  person.send(Server.questions.mine()).map(it => "{it.total}")
}

// The title and total of each of this person's questions.
pub fn asked(person: TestClient) -> List<Text> {
  person.send(Server.questions.mine()).map(it => "{it.title} {it.total}")
}

// Has someone explain all that they're being asked, and returns the answer's id.
pub fn explain_all(person: TestClient, text: Str = "Client visit") -> Text {
  person.send(Server.questions.explain(shown_to(person), :business, text))
}

pub fn pass_all(person: TestClient, to_id: Str) {
  _ = person.send(Server.questions.pass_on(shown_to(person), to_id, ""))
}

// Has someone explain a charge on their own card as for work, and returns the answer's id.
pub fn Office.explained_last_month(
  self,
  person: TestClient,
  person_id: Str,
  text: BankText,
  words: Words,
) -> Text {
  id = @charge(person_id, text, 1.00, date: "2026-12-02")
  ticked = shown_to(person).filter(version => version.id == id)
  person.send(Server.questions.explain(ticked, :business, words))
}

pub const adobe: (BankText, Amount) = ("Adobe", 59.99)
pub const zoom: (BankText, Amount) = ("Zoom", 15.99)
pub const dropbox: (BankText, Amount) = ("Dropbox", 11.99)

// Ann explained three subscriptions last month, and Kim has booked them. Now she has these charges.
pub fn Office.with_subscriptions(entered: [(BankText, Amount)]) -> Office {
  office = Office()
  last_month: List<(BankText, Words)> = [
    ("Adobe", "Design software"), ("Zoom", "Client calls"), ("Dropbox", "File sharing"),
  ]
  for (text, words) in last_month {
    id = office.explained_last_month(office.ann, office.ann_id, text, words)
    office.kim.send(Server.answers.set_booked(id, true))
  }

  office.charge_each(office.ann_id, entered)
  office
}

// Each of this person's questions that has words to offer, as their screen would show it now.
pub fn repeats_for(person: TestClient) -> List<Repeat> {
  person.send(Server.questions.mine()).filter_map(it => some(Repeat {
    ticked: it.lines.map(line => copy line.version),
    words: Words(try it.last_answer),
  }))
}

// The words and total of each answer that Kim has to book.
pub fn Office.words_to_book(self) -> List<Text> {
  @kim.send(Server.answers.to_book())
    .map(it => "{it.explanation.answer.text} {it.explanation.total}")
}

// Charges and questions as the page is given them.
part shown_lemmas

import time
import server/backend { Staff }
import ../share/money { Money }
import ./answer { Answer }
import ./bank_text
import ./catalog { Catalog }
import ./charge { Charge, Filed, Note, Reason, Version }
import ./earlier { Earlier }
import ./grouping { Group, Payee }
import ./rules { Actor }
import ./state { State }

pub data Line {
  version: Version,
  date: time.Date,
  merchant: Text,  // the bank text
  amount: Money,
  passed_by: List<Text>,
}

// A note on `charge_count` of a question's charges. Its quote is blank if the reader mayn't have
// it.
pub data Remark { author: Text, reason: Reason, text: Text, at: Moment, charge_count: Int }

pub data Question {
  key id: Text,
  title: Text,
  is_named: Bool,  // whether it's about a named merchant
  asked_id: Text,
  cardholder: Text,
  is_own_card: Bool,
  lines: List<Line>,
  total: Money,
  remarks: List<Remark>,
  last_answer: Text?,
}

// An answer, with the charges that it covers.
pub data Explanation {
  answer: Answer,
  title: Text,
  writer_id: Text,
  writer: Text,
  cardholder: Text,
  lines: List<Line>,
  total: Money,
}

// An answer that's waiting to be booked. Colleagues are sent an Explanation, so that can't have the
// earlier answers.
pub data Waiting { explanation: Explanation, earlier: List<Earlier> }

// `explained` are charges whose answers may be offered again, as suits a subscription.
pub fn questions(
  db: State,
  reader: Actor,
  open: [Filed],
  explained: [Filed] = [],
) -> List<Question> {
  claim if db.are_saved(open) and every filed in open { filed.charge.answer is none } {
    are_sound(db, result)
  }

  claim every filed in open {
    any question in result { question.lists(filed.id) }
  }

  claim every question in result {
    any filed in open { filed.charge.asked_id == question.asked_id }
  }

  claim if db.are_saved(open) {
    every question in result { question.may_be_sent(db, reader) }
  }

  catalog = db.catalog()
  latest = last_answers(catalog, explained)
  groups = grouping.group(catalog, open)
  asked = groups.map(group => Question(db, reader, group, latest.get(group.topic.payee)?.text))
  proof groups_make_questions(db, open, groups, asked)
  prove every group in groups {
    every filed in group.charges { open.has(filed) }
  }

  prove every i, question in asked {
    every remark in question.remarks { may_quote(groups[i].charges, reader, remark.reason) }
  }

  prove every question in asked {
    every remark in question.remarks { may_quote(open, reader, remark.reason) }
  }

  asked
}

// The latest reason that was given for buying something for work, by its payee.
pub fn last_answers(catalog: Catalog, explained: [Filed]) -> Map<Payee, Answer> {
  claim every payee, answer in result {
    answer.kind is :business and any filed in explained {
      filed.charge.answer == answer and grouping.payee_of(catalog, filed.charge) == payee
    }
  }

  var latest = Map<Payee, Answer>()
  for filed in explained {
    answer = filed.charge.answer else continue
    if answer.kind is not :business { continue }
    edit known = latest.get_or_insert(grouping.payee_of(catalog, filed.charge), answer)
    if answer.id > known.id { known = answer }
  }

  latest
}

fn Question.new(db: State, reader: Actor, group: Group, last_answer: Text?) -> Question {
  claim result.shows(group)
  claim every remark in result.remarks { may_quote(group.charges, reader, remark.reason) }

  grouping.Topic { asked_id, cardholder_id, payee } = group.topic

  // A question keeps its id when its merchant is changed, so that a half-written answer stays.
  (payee_id, title) = match payee {
    :named(merchant_id) => ("#{merchant_id}", db.merchant_name(merchant_id))
    :unnamed(letters) => (letters, title_of(group.charges))
  }

  Question {
    id: "{asked_id}/{cardholder_id}/{payee_id}",
    title,
    is_named: payee is :named(_),
    asked_id,
    cardholder: db.name_of(cardholder_id),
    is_own_card: asked_id == cardholder_id,
    lines: group.charges.map(filed => Line(filed)),
    total: group.total,
    remarks: remarks(db, reader, group.charges),
    last_answer,
  }
}

// Gives the oldest answer first.
pub fn explanations(db: State, explained: [Filed]) -> List<Explanation> {
  catalog = db.catalog()
  by_answer(explained)
    .map((answer, charges) => Explanation(db, catalog, answer, charges))
    .sorted_by(it => it.answer.id[..])
}

// The same, for a bookkeeper to book.
pub fn waiting(staff: Staff, db: State, explained: [Filed]) -> List<Waiting> {
  catalog = db.catalog()
  by_answer(explained)
    .map((answer, charges) => Waiting {
      explanation: Explanation(db, catalog, answer, charges),
      earlier: earlier.answers_to(staff, db, charges),
    })
    .sorted_by(it => it.explanation.answer.id[..])
}

fn by_answer(explained: [Filed]) -> Map<Answer, List<Filed>> {
  var covered = Map<Answer, List<Filed>>()
  for filed in explained {
    if filed.charge.answer is some(answer) { covered.get_or_insert(answer, []).push(filed) }
  }

  covered
}

// An answer's charges all came from one question, so any of them can say whose they are.
fn Explanation.new(db: State, catalog: Catalog, answer: Answer, charges: [Filed]) -> Explanation {
  first = charges[0].charge
  Explanation {
    answer,
    title: shared_name(db, catalog, charges) else title_of(charges),
    writer_id: first.asked_id,
    writer: db.name_of(first.asked_id),
    cardholder: db.name_of(first.details.cardholder_id),
    lines: charges.map(filed => Line(filed)),
    total: charges.sum(filed => filed.charge.details.amount),
  }
}

fn Line.new(filed: Filed) -> Line {
  details = filed.charge.details
  Line {
    version: filed.version(),
    date: details.date,
    merchant: details.merchant,
    amount: details.amount,
    passed_by: filed.charge.passed_by,
  }
}

// Charges that changed hands together have the same note, which is shown once.
fn remarks(db: State, reader: Actor, charges: [Filed]) -> List<Remark> {
  claim every remark in result { may_quote(charges, reader, remark.reason) }

  var counts = Map<Note, Int>()
  for filed in charges {
    invariant every note, _ in counts { may_quote(charges, reader, note.reason) }

    for note in filed.charge.notes {
      is_withheld = note.reason is :asked_again(_)
        and not reader.is_bookkeeper
        and filed.charge.quoted_writer(note) != reader.id
      if is_withheld {
        counts.get_or_insert(Note { ..note, reason: :asked_again("") }, 0) += 1
      } else {
        counts.get_or_insert(note, 0) += 1
      }
    }
  }

  counts
    .map((note, charge_count) => Remark {
      author: db.name_of(note.author_id),
      reason: note.reason,
      text: note.text,
      at: note.at,
      charge_count,
    })
    .sorted_by(remark => remark.at)
}

// The name of the merchant that all of these belong to, if there is one.
fn shared_name(db: State, catalog: Catalog, charges: [Filed]) -> Text? {
  payee = grouping.payee_of(catalog, charges[0].charge)
  :named(merchant_id) = payee else return none
  if charges.any(filed => grouping.payee_of(catalog, filed.charge) != payee) { return none }
  db.merchant_name(merchant_id)
}

fn title_of(charges: [Filed]) -> Text {
  bank_text.title(charges.map(filed => Text(filed.charge.details.merchant.trim())))
}

// ## What the claims about questions mean

// Each question is right, no two overlap, and those that clear the most money come first.
pub spec fn are_sound(db: State, asked: [Question]) -> Bool {
  opaque

  (every question in asked { question.is_sound(db) }) and every i in 0..asked.size {
    every j in 0..i {
      asked[j].clears() >= asked[i].clears() and are_apart(db, asked[j], asked[i])
    }
  }
}

// Its lines are different open charges that belong together, and its total is their sum.
pub spec fn Question.is_sound(self, db: State) -> Bool {
  not @lines.is_empty()
    and @lines.all_distinct(line => line.version.id)
    and @total.units == @lines.sum(line => line.amount.units)
    and (every line in @lines {
      db.waits_on(line.version.id) == @asked_id
        and db.saved(line.version.id) is some(charge)
        and line.shows(line.version.id, charge)
    })
    and every line in @lines { line.topic(db) == @lines[0].topic(db) }
}

pub spec fn are_apart(db: State, one: Question, other: Question) -> Bool {
  every line in one.lines {
    every other_line in other.lines {
      line.version.id != other_line.version.id and line.topic(db) != other_line.topic(db)
    }
  }
}

pub spec fn Question.lists(self, id: Text) -> Bool {
  any line in @lines { line.version.id == id }
}

// Whatever its notes quote is from an answer that the reader wrote, unless they're a bookkeeper.
pub spec fn Question.may_be_sent(self, db: State, reader: Actor) -> Bool {
  every remark in @remarks {
    if remark.reason is :asked_again(words) and words != "" and not reader.is_bookkeeper {
      any id: Text {
        db.saved(id) is some(charge) and once_said(charge, reader.id, words)
      }
    }
  }
}

spec fn may_quote(charges: [Filed], reader: Actor, reason: Reason) -> Bool {
  if reason is :asked_again(words) and words != "" and not reader.is_bookkeeper {
    any filed in charges { once_said(filed.charge, reader.id, words) }
  }
}

spec fn once_said(charge: Charge, writer_id: Text, words: Text) -> Bool {
  any kept in charge.earlier_answers { kept.writer_id == writer_id and kept.answer.text == words }
}

pub spec fn Question.clears(self) -> Int { @lines.sum(line => line.amount.units.abs()) }

spec fn Question.shows(self, group: Group) -> Bool {
  @asked_id == group.topic.asked_id
    and @total == group.total
    and @lines.size == group.charges.size
    and every i, filed in group.charges { @lines[i].shows(filed.id, filed.charge) }
}

spec fn Line.shows(self, id: Text, charge: Charge) -> Bool {
  @version.id == id
    and @version.revision == charge.revision
    and @date == charge.details.date
    and @merchant == charge.details.merchant
    and @amount.units == charge.details.amount.units
    and @passed_by == charge.passed_by
}

spec fn Line.topic(self, db: State) -> grouping.Topic? {
  if db.saved(@version.id) is some(charge) {
    some(grouping.topic_of(db.catalog(), charge))
  } else {
    none
  }
}

// Charges and questions as the page is given them.
import time
import ../share/money { Money }
import ./answer { Answer }
import ./charge { Filed, Note, Reason, Version }
import ./grouping { Group }
import ./merchant
import ./state { State }

pub data Line {
  version: Version,
  date: time.Date,
  merchant: Text,
  amount: Money,
  passed_by: List<Text>,
}

// A note on `charge_count` of a question's charges.
pub data Remark { author: Text, reason: Reason, text: Text, at: Moment, charge_count: Int }

pub data Question {
  key id: Text,
  title: Text,
  asked_id: Text,
  cardholder: Text,
  is_own_card: Bool,
  lines: List<Line>,
  total: Money,
  remarks: List<Remark>,
  last_answer: Text?,
}

// An answer, with the charges that it covers.
pub data Explanation {
  answer: Answer,
  title: Text,
  writer_id: Text,
  writer: Text,
  cardholder: Text,
  lines: List<Line>,
  total: Money,
}

// `explained` are charges whose answers may be offered again, as suits a subscription.
pub fn questions(db: State, open: [Filed], explained: [Filed] = []) -> List<Question> {
  earlier = last_answers(explained)
  grouping.group(open)
    .map(group => Question(db, group, earlier.get(group.topic.merchant_key)?.text))
}

// The latest reason that was given for buying something for work, by the merchant's key.
fn last_answers(explained: [Filed]) -> Map<Text, Answer> {
  var latest = Map<Text, Answer>()
  for filed in explained {
    answer = filed.charge.answer else continue
    if answer.kind is not :business { continue }
    edit known = latest.get_or_insert(merchant.key(filed.charge.details.merchant), answer)
    if answer.id > known.id { known = answer }
  }

  latest
}

fn Question.new(db: State, group: Group, last_answer: Text?) -> Question {
  grouping.Topic { asked_id, cardholder_id, merchant_key } = group.topic
  Question {
    id: "{asked_id}/{cardholder_id}/{merchant_key}",
    title: title_of(group.charges),
    asked_id,
    cardholder: db.name_of(cardholder_id),
    is_own_card: asked_id == cardholder_id,
    lines: group.charges.map(filed => Line(filed)),
    total: group.total,
    remarks: remarks(db, group.charges),
    last_answer,
  }
}

// Gives the oldest answer first.
pub fn explanations(db: State, explained: [Filed]) -> List<Explanation> {
  var covered = Map<Answer, List<Filed>>()
  for filed in explained {
    if filed.charge.answer is some(answer) { covered.get_or_insert(answer, []).push(filed) }
  }

  covered
    .map((answer, charges) => Explanation(db, answer, charges))
    .sorted_by(it => it.answer.id[..])
}

// An answer's charges all come from one question, so any of them can say whose they are.
fn Explanation.new(db: State, answer: Answer, charges: [Filed]) -> Explanation {
  first = charges[0].charge
  Explanation {
    answer,
    title: title_of(charges),
    writer_id: first.asked_id,
    writer: db.name_of(first.asked_id),
    cardholder: db.name_of(first.details.cardholder_id),
    lines: charges.map(filed => Line(filed)),
    total: charges.sum(filed => filed.charge.details.amount),
  }
}

fn Line.new(filed: Filed) -> Line {
  details = filed.charge.details
  Line {
    version: filed.version(),
    date: details.date,
    merchant: details.merchant,
    amount: details.amount,
    passed_by: filed.charge.passed_by,
  }
}

// Charges that changed hands together have the same note, which is shown once.
fn remarks(db: State, charges: [Filed]) -> List<Remark> {
  var counts = Map<Note, Int>()
  for filed in charges {
    for note in filed.charge.notes { counts.get_or_insert(note, 0) += 1 }
  }

  counts
    .map((note, charge_count) => Remark {
      author: db.name_of(note.author_id),
      reason: note.reason,
      text: note.text,
      at: note.at,
      charge_count,
    })
    .sorted_by(remark => remark.at)
}

fn title_of(charges: [Filed]) -> Text {
  merchant.title(charges.map(filed => Text(filed.charge.details.merchant.trim())))
}

// Charges and questions as the page is given them.
import time
import ../share/money { Money }
import ./charge { Filed, Version }
import ./grouping { Group }
import ./merchant
import ./state { State }

pub data Line { version: Version, date: time.Date, merchant: Text, amount: Money }

pub data Question {
  key id: Text,
  title: Text,
  cardholder: Text,
  is_own_card: Bool,
  lines: List<Line>,
  total: Money,
}

pub fn questions(db: State, open: [Filed]) -> List<Question> {
  grouping.group(open).map(group => Question(db, group))
}

fn Question.new(db: State, group: Group) -> Question {
  grouping.Topic { asked_id, cardholder_id, merchant_key } = group.topic
  Question {
    id: "{asked_id}/{cardholder_id}/{merchant_key}",
    title: title_of(group.charges),
    cardholder: db.name_of(cardholder_id),
    is_own_card: asked_id == cardholder_id,
    lines: group.charges.map(filed => Line(filed)),
    total: group.total,
  }
}

fn Line.new(filed: Filed) -> Line {
  details = filed.charge.details
  Line {
    version: filed.version(),
    date: details.date,
    merchant: details.merchant,
    amount: details.amount,
  }
}

fn title_of(charges: [Filed]) -> Text {
  merchant.title(charges.map(filed => Text(filed.charge.details.merchant.trim())))
}

// Earlier answers as a bookkeeper's page is given them.
import server/backend { Staff }
import ./answer { Answer, EarlierAnswer, Kind }
import ./charge { Filed }
import ./state { State }

// An earlier answer to `charge_count` of some charges. If nobody sent it back, it was taken back.
pub data Earlier {
  key id: Text,
  writer: Text,
  kind: Kind,
  text: Text,
  at: Moment,
  sent_back_by: Text?,
  charge_count: Int = 0,
}

// Gives each once, oldest first. This takes `Staff` so that a colleague's query can't call it.
pub fn answers_to(_: Staff, db: State, charges: [Filed]) -> List<Earlier> {
  var by_id = Map<Text, Earlier>()
  for filed in charges {
    for kept in filed.charge.earlier_answers {
      if not by_id.has(kept.answer.id) { by_id[kept.answer.id] = Earlier(db, kept) }
      by_id[kept.answer.id].charge_count += 1
    }
  }

  by_id.values().sorted_by(it => it.id[..])
}

fn Earlier.new(db: State, kept: EarlierAnswer) -> Earlier {
  Answer { id, kind, text, at, .. } = kept.answer
  sent_back_by = match kept.ending {
    :taken_back => none
    :sent_back(by_id) => some(db.name_of(by_id))
  }

  Earlier { id, writer: db.name_of(kept.writer_id), kind, text, at, sent_back_by }
}

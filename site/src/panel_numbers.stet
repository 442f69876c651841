// Says which panel on the screen each question has. A panel holds someone's ticks, choice and
// words, so it can't go by its question's id, which changes when a merchant is named or removed.

// A question, and the charges that are in it.
pub data Contents { id: Text, charge_ids: List<Text> }

pub type PanelNumbers {
  by_question: Map<Text, Int> = Map(),
  by_charge: Map<Text, Int> = Map(),
  latest: Int = 0,
}

pub fn PanelNumbers.new(questions: [Contents]) -> PanelNumbers { PanelNumbers {}.after(questions) }

pub fn PanelNumbers.is_empty(self) -> Bool { @by_question.is_empty() }

pub fn PanelNumbers.of(self, question_id: Text) -> Int {
  @by_question.get(question_id) else panic("each question on the screen has a number")
}

pub fn PanelNumbers.of_charge(self, id: Text) -> Int? { @by_charge.get(id) }

// A panel stays with its charges, unless they've been parted or joined with another panel's. It
// then stays with its question's id. A question that has neither gets a new panel.
pub fn PanelNumbers.after(self, questions: [Contents]) -> PanelNumbers {
  sources = questions.map(question => {
    Set.of(question.charge_ids.filter_map(id => @of_charge(id))).into_list()
  })

  var heir_counts = Map<Int, Int>()
  for number in sources.flat_map(it => copy it) { heir_counts.get_or_insert(number, 0) += 1 }
  intact = sources.map(numbers => match numbers {
    [number] if heir_counts[number] == 1 => some(number)
    else => none
  })

  taken = Set.of(intact.filter_map(it => it))
  var next = PanelNumbers { latest: @latest }
  for i, question in questions {
    number = if intact[i] is some(same_charges) {
      same_charges
    } else if @by_question.get(question.id) is some(same_id) and not taken.has(same_id) {
      same_id
    } else {
      next.latest += 1
      next.latest
    }

    next.by_question[question.id] = number
    for id in question.charge_ids { next.by_charge[id] = number }
  }

  next
}

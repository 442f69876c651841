// The questions that someone is being asked. Each thing that they can do about them has a part of
// its own, and is still called as `Server.questions`.
part explaining, passing, repeating, repeating_lemmas

import calls
import unicode
import server/backend { Tx, User }
import ./access
import ./answer { Answer, Kind, Words }
import ./catalog { Catalog }
import ./charge { Charge, Filed, Note, Version }
import ./grouping { Payee, Topic }
import ./handover { hand_over }
import ./roles { Role }
import ./shown { Question }
import ./state { State }

export query mine(user: User, db: State) -> List<Question> {
  // Each open charge that the user is asked about is in exactly one question, and no other is.
  claim succeeds and shown.are_sound(db, result)
  claim succeeds and every question in result { question.asked_id == user.id }
  claim if succeeds and db.is_valid() {
    every id: Text {
      if db.waits_on(id) == user.id {
        any question in result { question.lists(id) }
      }
    }
  }

  // A colleague is quoted no words but their own.
  claim succeeds and every question in result { question.may_be_sent(db, access.actor(user)) }

  open = access.asked_of(db, user)
  shown.questions(db, access.actor(user), open, explained: access.explained_by(db, user))
}

// ## What the parts share

// Otherwise a caller could fill the memory with copies of one charge.
fn once_each(ticked: [Version]) -> List<Version> {
  claim every version in ticked { result.has(version) }
  claim every version in result { ticked.has(version) }

  Set.of(ticked).into_list()
}

spec fn are_as_shown(db: State, ticked: [Version]) -> Bool {
  every version in ticked { access.is_as_shown(db, version) }
}

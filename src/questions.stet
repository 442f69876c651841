// The questions that someone is being asked, and what they can do about them.
import server/backend { User }
import ./access
import ./shown { Question }
import ./state { State }

export query mine(user: User, db: State) -> List<Question> {
  shown.questions(db, access.asked_of(db, user))
}

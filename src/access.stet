// Who may see which charges. Queries and mutations get their rows from these functions.
import server/backend { User }
import server/private_rows { Private }
import ./charge { Charge, Filed }
import ./roles { Role }
import ./state { State }

// A bookkeeper may look inside every charge, and anyone else only those that they're asked about.
pub fn look_inside(user: User, stored: Private<Charge>) -> Charge? {
  claim (result is not none) == (stored.owner == user.id or user.role >= Role.bookkeeper.rank())

  reader_id = if is_bookkeeper(user) { stored.owner } else { user.id }
  stored.read(private_rows.read_as(reader_id))
}

pub fn is_bookkeeper(user: User) -> Bool { user.role >= Role.bookkeeper.rank() }

// The open charges that the user is being asked about, oldest first.
pub fn asked_of(db: State, user: User) -> List<Filed> {
  visible(db, user, db.charges.all_with_key(it => it.open, user.id).keys())
}

// Returns those of these charges that the user may see, oldest first.
fn visible(db: State, user: User, ids: [Text]) -> List<Filed> {
  ids
    .filter_map(id => some(Filed { id, charge: try look_inside(user, try db.charges.get(id)) }))
    .sorted_by(filed => (filed.charge.details.date, filed.id[..]))
}

// Everyone's names, for choosing a cardholder or someone to ask.
import unicode
import server/backend { User }
import ./state { State }

pub data Name { key id: Text, name: Text, has_left: Bool }

export query everyone(_: User, db: State) -> List<Name> {
  db.people.all()
    .map(row => Name { id: row.key(), name: row.value().name, has_left: row.value().has_left })
    .sorted_by(person => (person.has_left, unicode.name_key(person.name)))
}

// The streets that are being surveyed.
import server/backend { User }
import ./state { State }

pub data ListedStreet { key id: Text, name: Text, pipe_count: Int }

// The newest comes first.
export query list(_user: User, db: State) -> List<ListedStreet> {
  db.streets.all().reversed().map(row => {
    ListedStreet { id: row.key(), name: row.value().name, pipe_count: row.value().legs.size }
  })
}

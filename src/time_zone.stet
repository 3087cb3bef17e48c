// The time zone that office hours are in, which admins set.
import calls { Edit }
import tzdata
import server/backend { Staff }
import ./state { State }

export query current(_: Staff, db: State) -> Text { db.zone }

export query choices(_: Staff) -> List<Text> { tzdata.names() }

// Deadlines are saved as moments, so this moves none of them.
export mutation set(_: Staff, edit db: State, change: Edit<Text?>) -> Text? {
  name = change.over(db.zone) else ""
  if tzdata.load(name) is none { fail calls.invalid("There's no such time zone.") }
  db.zone = name
  db.zone
}

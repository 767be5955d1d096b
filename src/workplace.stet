// The workplace's time zone, which decides when a day of leave has begun.
import calls { Edit }
import tzdata
import server/backend { Staff }
import ./state { State }

pub data TimeZones { chosen: Text, all: List<Text> }

export query time_zones(_: Staff, db: State) -> TimeZones {
  TimeZones { chosen: db.time_zone, all: tzdata.names() }
}

export mutation set_time_zone(_: Staff, edit db: State, change: Edit<Text>) -> Text {
  name = change.over(db.time_zone)
  if tzdata.load(name) is none { fail calls.invalid("Choose a time zone from the list.") }
  db.time_zone = name
  name
}

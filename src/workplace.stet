// The workplace's time zone, which decides when a day of leave has begun.
import calls { Edit }
import tzdata
import server/backend { Staff, Tx }
import ../share/wording
import ./state { State }

pub data TimeZones { chosen: Text, all: List<Text> }

export query time_zones(_: Staff, db: State) -> TimeZones {
  TimeZones { chosen: db.time_zone, all: tzdata.names() }
}

export mutation set_time_zone(_: Staff, edit db: State, edit tx: Tx, change: Edit<Text>) -> Text {
  name = change.over(db.time_zone)
  if tzdata.load(name) is none { fail calls.invalid("Choose a time zone from the list.") }
  (today, offset) = (db.today(tx.now), db.utc_offset(tx.now))
  db.time_zone = name

  // Going back a day would let begun leave be canceled, and an expired request be approved.
  if db.request_rows().size() > 0 and db.today(tx.now) < today {
    // Such a zone has an earlier date at every hour, so waiting wouldn't help.
    if offset - db.utc_offset(tx.now) >= 24h {
      fail calls.invalid(
        "That would turn the date back. Choose a zone in between first, such as UTC."
      )
    }

    fail calls.invalid("That would turn the date back. Try once it's {wording.day(today)} there.")
  }

  name
}

// Reading and changing the carpool's settings.
import calls { Edit }
import time { Date }
import tzdata
import server/backend { Now, Staff, User }
import ./pool_settings { PoolName, Settings }
import ./state { State }

pub data Details { name: PoolName, time_zone: Text, has_weekends: Bool }

fn details_of(saved: Settings) -> Details {
  Details { name: saved.name, time_zone: saved.time_zone, has_weekends: saved.has_weekends }
}

export query details(_: User, db: State) -> Details { details_of(db.settings) }

export query today(_: User, db: State, now: Now) -> Date { db.today(now) }

export query time_zones(_: Staff) -> List<Text> { tzdata.names() }

export mutation update(_: Staff, edit db: State, change: Edit<Details>) -> Details {
  Details { name, time_zone, has_weekends } = change.over(details_of(db.settings))
  changed = Settings { name, time_zone, has_weekends }
  if not changed.has_known_zone() {
    fail calls.invalid("Choose a time zone from the list.", field: "time_zone")
  }

  db.settings = changed
  details_of(changed)
}

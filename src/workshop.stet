// The workshop's clock. Every day and time in the app is as its wall calendar and clock show it.
import calls
import time { Date }
import tzdata
import server/backend { Now, User }
import ./access
import ./state { State }

pub data WorkshopClock { time_zone: Text, today: Date }

export query clock(user: User, db: State, now: Now) -> WorkshopClock {
  access.permit(user, :look)
  WorkshopClock { time_zone: db.time_zone, today: db.local_time(now).date }
}

export query time_zones(user: User) -> List<Text> {
  access.permit(user, :coordinate)
  tzdata.names()
}

export mutation set_time_zone(user: User, edit db: State, name: Text) {
  access.permit(user, :coordinate)
  if tzdata.load(name) is none {
    fail calls.invalid("Choose a time zone from the list.", field: "name")
  }

  db.time_zone = name
}

// The donated laptops.
import fields
import time { Date }
import server/backend { User }
import ../share/grades { Grade }
import ../share/labels
import ./access
import ./state { State }

pub data ListedLaptop {
  key number: Int,
  label: Text,
  model: Text,
  grade: Grade,
  donated_on: Date,
  minutes_left: Int,
}

pub ListedLaptop is fields.Fields

export query list(user: User, db: State) -> List<ListedLaptop> {
  access.permit(user, :look)
  db.laptops.all().map(row => {
    (number, laptop) = (row.key(), row.value())
    ListedLaptop {
      number,
      label: labels.laptop(number),
      model: laptop.details.model,
      grade: laptop.details.grade,
      donated_on: laptop.details.donated_on,
      minutes_left: laptop.minutes_left,
    }
  })
}

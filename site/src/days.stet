// How days are written, and laid out in weeks.
import locale
import time { Date }

// Writes a day as in "Tue, Mar 9".
pub fn short(day: Date) -> Text {
  "{locale.date(day, :short_weekday)}, {locale.date(day, :month_and_day)}"
}

pub fn after(day: Date, count: Int) -> Date {
  day.plus_days(count) else panic("the app's days are far from the calendar's ends")
}

// The Monday of each week that has any of these days.
pub fn mondays(first: Date, last: Date) -> List<Date> {
  first.monday().through(last).filter(day => day.weekday() == 1)
}

pub fn week(monday: Date) -> List<Date> { monday.through(after(monday, 6)) }

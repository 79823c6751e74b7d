// Turning a day of the forecast into a date, and a date into words.
import time { Date }
import ./forecast { Day }

pub fn date_of(day: Day, today: Date) -> Date {
  claim time.days_between(today, result) == day

  today.plus_days(day) else panic("today is far from the end of the calendar")
}

// Writes a day for a message, as in "March 9".
pub fn in_words(day: Date) -> Text { "{time.month_names[day.month - 1]} {day.day}" }

// Days as numbers, so that adding a grace period to any date has an answer.
import time

// Counts from 1970-01-01, in UTC.
pub type Day = Int

pub fn of(moment: Moment) -> Day {
  claim if 0 <= moment.seconds() < 250_000_000_000 { result == moment.seconds() / 86_400 }

  time.date(moment).day_number()
}

pub fn text(day: Day) -> Text {
  number = time.DayNumber.of(day)
    else return if day < 0 { "a day before year 0" } else { "a day after 9999" }
  "{time.Date.from_day_number(number)}"
}

expect text(20_825) == "2027-01-07"
expect text(3_000_000) == "a day after 9999"

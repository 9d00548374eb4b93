// Days as numbers, so that adding a grace period to any date has an answer.
import time

// Counts from 1970-01-01, in UTC.
pub type Day = Int

// 10000-01-01, the first day that has no date.
pub const past_calendar: Day = 2_932_897

pub fn of(moment: Moment) -> Day {
  claim if 0 <= moment.seconds() < 250_000_000_000 { result == moment.seconds() / 86_400 }

  time.date(moment).day_number()
}

pub fn text(day: Day) -> Text {
  number = time.DayNumber.of(day)
    else return if day < 0 { "a day before year 0" } else { "a day after 9999" }
  "{time.Date.from_day_number(number)}"
}

expect text(20_825) == "2027-01-07"
expect text(past_calendar - 1) == "9999-12-31" and text(past_calendar) == "a day after 9999"
expect text(3_000_000) == "a day after 9999"

// Short ways to write the values that several modules' tests need.
import time
import ./accounts { Plan, Snapshot, Subscription }
import ./billing { Card, Payment, Terms }
import ./days { Day }
import ./decisions
import ./inventory { Inventory }

pub fn date(text: Str) -> time.Date { time.Date.parse(text) else panic("that's a date") }

pub fn day(text: Str) -> Day { date(text).day_number() }

pub fn card(expires: Str, id: Str = "c1") -> Card {
  month = time.YearMonth.parse(expires) else panic("that's a month")
  Card { id, label: "Visa {id}", expires: month }
}

// Charged on the day of the renewal, with ten days of grace.
pub fn yearly(renews_on: Str, payment: Payment) -> Terms {
  Terms { renews_on: date(renews_on), months: 12, charge_days_before: 0, grace_days: 10, payment }
}

pub fn domain(name: Str, terms: Terms, reminders_to: Str = "me@mail.example") -> Subscription {
  Subscription { product: :domain(name), terms, reminders_to }
}

pub fn hosting(plan: Plan, terms: Terms, reminders_to: Str = "me@mail.example") -> Subscription {
  Subscription { product: :plan(plan), terms, reminders_to }
}

// `file` is the text of the decisions.
pub fn inventory_of(subscriptions: List<Subscription>, file: Str = "") -> Inventory {
  snapshot = Snapshot { read_at: date("2027-01-07").start_of_day(), subscriptions }
  today = day("2027-01-07")
  Inventory.of([snapshot], decisions.parse(file, today), today)
}

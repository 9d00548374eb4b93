import ./samples { card, date, day, yearly }

// Each lapse as its deadline and the day on which the service stops.
fn dates(terms: Terms, read_on: Str = "2027-01-07") -> List<Text> {
  terms.lapses(day(read_on)).map(lapse => {
    "{days.text(lapse.deadline())} {days.text(lapse.renewal.stops)}"
  })
}

test "with nothing to charge, a service stops when its grace period ends" {
  expect dates(yearly("2027-03-01", each(Payment.manual, Payment.no_card)))
    == ["2027-03-01 2027-03-11"]
}

test "a card pays through the last day of its month, and no later" {
  by_card = Payment.automatic(card("2028-02"))
  expect dates(yearly("2028-02-29", by_card)) == ["2029-02-28 2029-03-10"]
  expect dates(yearly("2028-03-01", by_card)) == ["2028-03-01 2028-03-11"]
}

test "the charging date decides, and not the renewal date" {
  terms = yearly("2027-04-30", :automatic(card("2027-03")))
  expect dates(Terms { ..terms, charge_days_before: 30 }) == ["2028-03-31 2028-05-10"]
  expect dates(Terms { ..terms, charge_days_before: 29 }) == ["2027-04-01 2027-05-10"]
}

test "monthly renewals keep their day after a short month" {
  terms = Terms { ..yearly("2027-01-31", :automatic(card("2027-04"))), months: 1 }
  expect dates(terms) == ["2027-05-31 2027-06-10"]
}

test "a charge that should already have been made isn't trusted" {
  visa = card("2028-06")
  terms = yearly("2027-01-07", :automatic(visa))
  expect dates(terms, read_on: "2027-01-07") == ["2029-01-07 2029-01-17"]
  expect dates(terms, read_on: "2027-01-08") == ["2027-01-07 2027-01-17", "2029-01-07 2029-01-17"]
  expect terms.lapses(day("2027-01-08")).map(lapse => lapse.cause)
    == [Cause.charge_missed(visa), Cause.card_expired(visa)]
}

test "dates at the ends of the calendar" {
  expect dates(Terms { ..yearly("2027-02-01", :automatic(card("9999-12"))), months: 1 }).is_empty()
  expect dates(yearly("9999-12-31", :manual)) == ["9999-12-31 a day after 9999"]
  ancient = Terms { ..yearly("0000-01-01", :automatic(card("0000-01"))), charge_days_before: 30 }
  expect dates(ancient)[0] == "a day before year 0 0000-01-11"
}

test "only a card that's in the account can be charged" {
  cards = [card("2030-01", id: "a"), card("2029-01", id: "b"), card("2028-01", id: "b")]
  expect payment(true, "a", cards) == :automatic(cards[0])
  expect payment(true, "b", cards) == :automatic(cards[2])
  expect payment(true, "removed", cards) == :no_card and payment(true, none, cards) == :no_card
  expect payment(false, "a", cards) == :manual
}

type Offset = Int where 0 <= it <= 900
type Few = Int where 1 <= it <= 28

test "agrees with living through the days" (start: Offset, life: Offset, months: Few, lead: Few) {
  read_on = date("2026-12-01")
  renews_on = date("2027-01-01").plus_days(start) else panic("in range")
  expires = (read_on.plus_days(life) else panic("in range")).year_month()

  var today = read_on, due = renews_on, paid = 0
  while today < due {
    if time.days_between(today, due) == lead and today.year_month() <= expires {
      paid += 1
      due = renews_on.plus_months(paid * months) else panic("in range")
    }

    today = today.plus_days(1) else panic("in range")
  }

  by_card = Payment.automatic(Card { id: "c", label: "", expires })
  terms = Terms { renews_on, months, charge_days_before: lead, grace_days: 3, payment: by_card }
  expect terms.lapses(read_on.day_number()).map(lapse => lapse.renewal.stops)
    == [today.day_number() + 3]
}

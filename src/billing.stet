// Projects one subscription's renewals forward, to find those that won't happen by themselves.
import time
import ./days { Day }

// These are far beyond what any provider offers, so a larger number is a mistake in its reply.
pub type TermMonths = Int where 1 <= it <= 1_200
pub type DayCount = Int where 0 <= it <= 3_650

pub data Card { id: Text, label: Text, expires: time.YearMonth }

// `no_card` is a subscription that's set to renew automatically, but has nothing to charge.
pub type Payment = manual | no_card | automatic(Card)

// If two cards have the same id, only the one that expires first is counted on.
pub fn payment(auto_renews: Bool, card_id: Str?, cards: [Card]) -> Payment {
  if not auto_renews { return :manual }
  id = card_id else return :no_card
  :automatic(cards.filter(card => card.id == id).min_by(card => card.expires) else return :no_card)
}

pub data Terms {
  renews_on: time.Date,  // The first day that isn't paid for.
  months: TermMonths,
  charge_days_before: DayCount,
  grace_days: DayCount,
  payment: Payment,
}

// The next renewal is number 0. If it isn't paid, `stops` is the first day without the service.
pub data Renewal { number: Size, charged: Day, due: Day, stops: Day }

pub type Cause = not_automatic | no_card | charge_missed(Card) | card_expired(Card)

// A renewal that won't happen unless someone acts.
pub data Lapse { renewal: Renewal, cause: Cause }

// A card works through the last day of the month that's printed on it.
pub fn Card.is_valid_on(self, day: Day) -> Bool {
  claim every date: time.Date {
    if time.epoch_day(date) == day {
      result == (month_index(date) <= @expires.year * 12 + @expires.month)
    }
  }

  day <= @expires.last_day().day_number()
}

spec fn month_index(date: time.Date) -> Int { date.year * 12 + date.month }

// Each date is counted from `renews_on`, so a short month doesn't pull the later ones back. Returns
// none past the end of the calendar, in 9999.
pub fn Terms.renewal(self, number: Size) -> Renewal? {
  claim (result is none) == (month_index(@renews_on) + number * @months > 10_000 * 12)
  claim if result is some(renewal) {
    renewal.number == number
      and renewal.due - renewal.charged == @charge_days_before
      and renewal.stops - renewal.due == @grace_days
      and @renews_on.plus_months(number * @months) is some(date)
      and renewal.due == time.epoch_day(date)
  }

  date = try @renews_on.plus_months(try number.checked_mul(@months))
  due: Day = date.day_number()
  Renewal { number, charged: due - @charge_days_before, due, stops: due + @grace_days }
}

fn Terms.first_renewal_without(self, card: Card, from: Size) -> Renewal? {
  claim if result is some(found) {
    found.number >= from and @renewal(found.number) == found and not card.is_valid_on(found.charged)
  }

  claim every number: Size {
    if number >= from
        and @renewal(number) is some(renewal)
        and not card.is_valid_on(renewal.charged) {
      result is some(found) and found.number <= number
    }
  }

  var number = from
  while @renewal(number) is some(renewal) {
    if not card.is_valid_on(renewal.charged) { return renewal }
    number += 1
  }

  none
}

spec fn has_valid_card(terms: Terms, renewal: Renewal) -> Bool {
  terms.payment is :automatic(card) and card.is_valid_on(renewal.charged)
}

// Returns what will go wrong, soonest first, given the day on which the provider gave these terms.
// A missed charge is followed by the card's expiry, since paying once by hand doesn't mend that.
pub fn Terms.lapses(self, read_on: Day) -> List<Lapse> {
  // No renewal is trusted unless its card is valid on the charging date.
  claim every number: Size {
    if @renewal(number) is some(renewal) and not has_valid_card(self, renewal) {
      any lapse in result { lapse.renewal.number <= number }
    }
  }

  // There are no false alarms.
  claim every lapse in result {
    @renewal(lapse.renewal.number) == lapse.renewal
      and (not has_valid_card(self, lapse.renewal) or lapse.renewal.charged < read_on)
  }

  // Whoever acts before the deadline is in time, even with no grace period.
  claim every lapse in result { lapse.deadline() <= lapse.renewal.due <= lapse.renewal.stops }

  next = @renewal(0) else panic("the next renewal is on `renews_on`")
  card = match @payment {
    :manual => return [Lapse { renewal: next, cause: :not_automatic }]
    :no_card => return [Lapse { renewal: next, cause: :no_card }]
    :automatic(card) => card
  }

  // A charge that had gone through would have moved `renews_on`.
  is_missed = next.charged < read_on
  var lapses = List<Lapse>()
  if is_missed {
    lapses.push(Lapse { renewal: next, cause: :charge_missed(card) })
  }

  if @first_renewal_without(card, from: if is_missed { 1 } else { 0 }) is some(renewal) {
    lapses.push(Lapse { renewal, cause: :card_expired(card) })
  }

  lapses
}

// The first day on which it's too late to prevent this in the ordinary way.
pub fn Lapse.deadline(self) -> Day {
  match @cause {
    :card_expired(_) => @renewal.charged
    :not_automatic | :no_card | :charge_missed(_) => @renewal.due
  }
}

// However long a card seems to last, a service isn't said to run past the end of the grace period
// of any renewal that can't be charged.
pub proof fn unpaid_time_is_never_promised(terms: Terms, read_on: Day, number: Size) {
  claim if terms.renewal(number) is some(unpaid) and not has_valid_card(terms, unpaid) {
    any lapse in terms.lapses(read_on) { lapse.renewal.stops <= unpaid.stops }
  }
}

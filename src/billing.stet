// Projects one subscription's renewals forward, to find those that won't happen by themselves.
import time
import ./days { Day }

// These are far beyond what any provider offers, so a larger number is a mistake in its reply.
pub type TermMonths = Int where 1 <= it <= 1_200
pub type DayCount = Int where 0 <= it <= 3_650

pub data Card { id: Text, label: Text, expires: time.YearMonth }

// `no_card` is a subscription that's set to renew automatically, but has nothing to charge.
pub type Payment = manual | no_card | automatic(Card)

// A subscription is charged to the card that it names, and only if it renews automatically. If two
// cards have the same id, only the one that expires first is counted on.
pub spec fn is_own_payment(paid: Payment, auto_renews: Bool, card_id: Str?, cards: [Card]) -> Bool {
  match paid {
    :manual => not auto_renews
    :no_card => auto_renews and every card in cards { card.id != card_id }
    :automatic(charged) => auto_renews
      and cards.has(charged)
      and charged.id == card_id
      and every card in cards {
        card.id != card_id or charged.last_month() <= card.last_month()
      }
  }
}

pub fn payment(auto_renews: Bool, card_id: Str?, cards: [Card]) -> Payment {
  claim is_own_payment(result, auto_renews, card_id, cards)

  if not auto_renews { return :manual }
  id = card_id else return :no_card
  :automatic(cards.filter(card => card.id == id).min_by(card => card.expires) else return :no_card)
}

pub data Terms {
  renews_on: time.Date,  // The first day that isn't paid for.
  months: TermMonths,
  charge_days_before: DayCount,
  grace_days: DayCount,
  payment: Payment,
}

// The next renewal is number 0. If it isn't paid, `stops` is the first day without the service.
pub data Renewal { number: Size, charged: Day, due: Day, stops: Day }

pub type Cause = not_automatic | no_card | charge_missed(Card) | card_expired(Card)

// When something that never renews by itself is due again after one payment, and would stop again.
pub data Repeat { due: Day, stops: Day }

// A renewal that won't happen unless someone acts.
pub data Lapse { renewal: Renewal, cause: Cause, repeat: Repeat? = none }

// A card works through the last day of the month that's printed on it.
pub fn Card.is_valid_on(self, day: Day) -> Bool {
  claim every date: time.Date {
    if time.epoch_day(date) == day { result == (month_index(date) <= @last_month()) }
  }

  day <= @expires.last_day().day_number()
}

spec fn month_index(date: time.Date) -> Int { date.year * 12 + date.month }
spec fn Card.last_month(self) -> Int { @expires.year * 12 + @expires.month }

// Each date is counted from `renews_on`, so a short month doesn't pull the later ones back. Returns
// none past the end of the calendar, in 9999.
pub fn Terms.renewal(self, number: Size) -> Renewal? {
  claim (result is none) == (month_index(@renews_on) + number * @months > 10_000 * 12)
  claim if result is some(renewal) {
    renewal.number == number
      and renewal.due - renewal.charged == @charge_days_before
      and renewal.stops - renewal.due == @grace_days
      and @renews_on.plus_months(number * @months) is some(date)
      and renewal.due == time.epoch_day(date)
  }

  date = try @renews_on.plus_months(try number.checked_mul(@months))
  due: Day = date.day_number()
  Renewal { number, charged: due - @charge_days_before, due, stops: due + @grace_days }
}

// The renewal that's next to be charged, or none if there's no card to charge by itself.
pub fn Terms.next_charge(self) -> Renewal? {
  claim (result is not none) == (@payment is :automatic(_))
  claim if result is some(next) {
    next.charged + @charge_days_before == time.epoch_day(@renews_on)
      and next.stops - @grace_days == time.epoch_day(@renews_on)
  }

  if @payment is not :automatic(_) { return none }
  @renewal(0) else panic("the next renewal is on `renews_on`")
}

// A renewal after 9999 has no date, but still has to be paid.
fn Terms.repeat(self) -> Repeat {
  due = @renewal(1)?.due else days.past_calendar
  Repeat { due, stops: due + @grace_days }
}

fn Terms.first_renewal_without(self, card: Card, from: Size) -> Renewal? {
  claim if result is some(found) {
    found.number >= from and @renewal(found.number) == found and not card.is_valid_on(found.charged)
  }

  claim every number: Size {
    if number >= from
        and @renewal(number) is some(renewal)
        and not card.is_valid_on(renewal.charged) {
      result is some(found) and found.number <= number
    }
  }

  var number = from
  while @renewal(number) is some(renewal) {
    if not card.is_valid_on(renewal.charged) { return renewal }
    number += 1
  }

  none
}

spec fn has_valid_card(terms: Terms, renewal: Renewal) -> Bool {
  terms.payment is :automatic(card) and card.is_valid_on(renewal.charged)
}

// A renewal can't be counted on if it has no valid card, or if its charge was already past when
// the account was read.
pub spec fn Terms.is_unpaid(self, renewal: Renewal, read_on: Day) -> Bool {
  not has_valid_card(self, renewal) or renewal.charged < read_on
}

spec fn Terms.has_cause(self, lapse: Lapse, read_on: Day) -> Bool {
  match lapse.cause {
    :not_automatic => @payment is :manual
    :no_card => @payment is :no_card
    :charge_missed(card) => @payment == :automatic(card) and lapse.renewal.charged < read_on
    :card_expired(card) =>
      @payment == :automatic(card) and not card.is_valid_on(lapse.renewal.charged)
  }
}

// Returns what will go wrong, soonest first, given the day on which the provider gave these terms.
// A missed charge is followed by the card's expiry, since paying once by hand doesn't mend that.
pub fn Terms.lapses(self, read_on: Day) -> List<Lapse> {
  // No renewal is trusted unless its card is valid on the charging date.
  claim every number: Size {
    if @renewal(number) is some(renewal) and not has_valid_card(self, renewal) {
      any lapse in result { lapse.renewal.number <= number }
    }
  }

  // Nor is a charge that was already past when the account was read, whatever its card.
  claim every number: Size {
    if @renewal(number) is some(renewal) and renewal.charged < read_on {
      result.first() is some(lapse)
        and lapse.renewal.number == 0
        and lapse.cause is not :card_expired(_)
    }
  }

  // Paying the next renewal by hand doesn't hide a card that's expired for a later one.
  claim every number: Size {
    if number > 0
        and @renewal(number) is some(renewal)
        and @payment is :automatic(card)
        and not card.is_valid_on(renewal.charged) {
      any lapse in result {
        lapse.cause == :card_expired(card) and lapse.renewal.number <= number
      }
    }
  }

  // There are no false alarms, and the reason that's given is true.
  claim every lapse in result {
    @renewal(lapse.renewal.number) == lapse.renewal
      and @is_unpaid(lapse.renewal, read_on)
      and @has_cause(lapse, read_on)
  }

  // What never renews by itself is due again at the following renewal, and nothing else is.
  claim every lapse in result { (lapse.repeat is none) == (@payment is :automatic(_)) }
  claim every lapse in result {
    if lapse.repeat is some(repeat) and @renewal(1) is some(following) {
      repeat.due == following.due and repeat.stops == following.stops
    }
  }

  // Whoever acts before the deadline is in time, even with no grace period.
  claim every lapse in result { lapse.deadline() <= lapse.renewal.due <= lapse.renewal.stops }

  next = @renewal(0) else panic("the next renewal is on `renews_on`")
  card = match @payment {
    :manual => return [Lapse { renewal: next, cause: :not_automatic, repeat: @repeat() }]
    :no_card => return [Lapse { renewal: next, cause: :no_card, repeat: @repeat() }]
    :automatic(card) => card
  }

  // A charge that had gone through would have moved `renews_on`.
  is_missed = next.charged < read_on
  var lapses = List<Lapse>()
  if is_missed {
    lapses.push(Lapse { renewal: next, cause: :charge_missed(card) })
  }

  if @first_renewal_without(card, from: if is_missed { 1 } else { 0 }) is some(renewal) {
    lapses.push(Lapse { renewal, cause: :card_expired(card) })
  }

  lapses
}

// The first day on which it's too late to prevent this in the ordinary way.
pub fn Lapse.deadline(self) -> Day {
  // What's on a card is due when it's charged. Anything else can wait for the renewal.
  claim result == if @cause is :not_automatic | :no_card { @renewal.due } else { @renewal.charged }

  match @cause {
    :card_expired(_) | :charge_missed(_) => @renewal.charged
    :not_automatic | :no_card => @renewal.due
  }
}

// However long a card seems to last, a service isn't said to run past the end of the grace period
// of any renewal that can't be charged, or whose charge was missed.
pub proof fn unpaid_time_is_never_promised(terms: Terms, read_on: Day, number: Size) {
  claim if terms.renewal(number) is some(unpaid) and terms.is_unpaid(unpaid, read_on) {
    any lapse in terms.lapses(read_on) { lapse.renewal.stops <= unpaid.stops }
  }
}

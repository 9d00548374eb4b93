// The domain registrar's API.
import error
import json { Json }
import time
import web
import ./accounts { Subscription }
import ./billing { Card, DayCount, Terms }
import ./services { Service }

// A year of two digits is refused, since it would be read as long past.
type CardYear = Int where 1_000 <= it <= 9_999
type TermYears = Int where 1 <= it <= 100

data StoredCard is Json {
  id: Text,
  brand: Text,
  last4: Text,
  exp_year: CardYear,
  exp_month: time.Month,
}

data Account is Json { contact_email: Text, cards: List<StoredCard> }

data Domain is Json {
  name: Text,
  expires_on: time.Date,
  period_years: TermYears,
  auto_renew: Bool,
  card_id: Text?,
  charge_days_before: DayCount,
  grace_days: DayCount,
  contact_email: Text?,  // This takes the place of the account's.
}

data Page is Json { total: Size, domains: List<Domain> }

fn StoredCard.card(self) -> Card {
  expires = time.YearMonth { year: @exp_year, month: @exp_month }
  Card { id: @id, label: "{@brand} {@last4}", expires }
}

fn Domain.subscription(self, cards: [Card], account_email: Str) -> Subscription {
  terms = Terms {
    renews_on: @expires_on,
    months: @period_years * 12,
    charge_days_before: @charge_days_before,
    grace_days: @grace_days,
    payment: billing.payment(@auto_renew, @card_id, cards),
  }

  Subscription { product: :domain(@name), terms, reminders_to: @contact_email else account_email }
}

// Returns every domain or fails, since a part of the list would pass for the whole.
pub fn subscriptions(api: web.Client) -> List<Subscription> {
  account = api.get_json<Account>("/account")
  cards = account.cards.map(stored => stored.card())
  var found = Map<Service, Subscription>(), number = 1
  var page = api.get_json<Page>("/domains?page={number}")
  total = page.total
  loop {
    for domain in page.domains {
      subscription = domain.subscription(cards, account.contact_email)
      if found.has(subscription.service()) { fail error.new(502, "it listed a domain twice") }
      found[subscription.service()] = subscription
    }

    if page.total != total
        or found.size > total
        or (found.size < total and page.domains.is_empty()) {
      fail error.new(502, "its pages of domains don't add up to its total")
    }

    if found.size == total { return found.values() }
    number += 1
    page = api.get_json<Page>("/domains?page={number}")
  }
}

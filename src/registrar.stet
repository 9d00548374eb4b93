// The domain registrar's API.
import error
import json { Json }
import time
import web
import ./accounts { Subscription }
import ./billing { Card, DayCount, Terms }
import ./services { Service }

// A year of two digits is refused, since it would be read as long past.
type CardYear = Int where 1_000 <= it <= 9_999
type TermYears = Int where 1 <= it <= 100

data StoredCard is Json {
  id: Text,
  brand: Text,
  last4: Text,
  exp_year: CardYear,
  exp_month: time.Month,
}

data Account is Json { contact_email: Text, cards: List<StoredCard> }

data Domain is Json {
  name: Text,
  expires_on: time.Date,
  period_years: TermYears,
  auto_renew: Bool,
  card_id: Text?,
  charge_days_before: DayCount,
  grace_days: DayCount,
  contact_email: Text?,  // This takes the place of the account's.
}

data Page is Json { total: Size, domains: List<Domain> }

fn StoredCard.card(self) -> Card {
  claim result.id == @id and result.expires.year == @exp_year and result.expires.month == @exp_month

  expires = time.YearMonth { year: @exp_year, month: @exp_month }
  Card { id: @id, label: "{@brand} {@last4}", expires }
}

// The subscription has this domain's own dates, card and contact address.
spec fn Domain.is_read_as(self, entry: Subscription, account: Account) -> Bool {
  entry.product == :domain(@name)
    and entry.terms.renews_on == @expires_on
    and entry.terms.months == @period_years * 12
    and entry.terms.charge_days_before == @charge_days_before
    and entry.terms.grace_days == @grace_days
    and billing.is_own_payment(
      entry.terms.payment,
      @auto_renew,
      @card_id,
      account.cards.map(stored => stored.card()),
    )
    and entry.reminders_to == (@contact_email else account.contact_email)
}

fn Domain.subscription(self, cards: [Card], account_email: Str) -> Subscription {
  terms = Terms {
    renews_on: @expires_on,
    months: @period_years * 12,
    charge_days_before: @charge_days_before,
    grace_days: @grace_days,
    payment: billing.payment(@auto_renew, @card_id, cards),
  }

  Subscription { product: :domain(@name), terms, reminders_to: @contact_email else account_email }
}

type Found = Map<Service, Subscription>

spec fn has_all_of(found: Found, page: Page, account: Account) -> Bool {
  every domain in page.domains {
    any _, entry in found { domain.is_read_as(entry, account) }
  }
}

spec fn Page.lists(self, entry: Subscription, account: Account) -> Bool {
  any domain in @domains { domain.is_read_as(entry, account) }
}

fn add_page(edit found: Found, page: Page, account: Account) {
  claim if succeeds { has_all_of(found, page, account) }
  claim every service, entry in old found { found.get(service) == entry }
  claim every service, entry in found {
    (old found).get(service) == entry or page.lists(entry, account)
  }

  cards = account.cards.map(stored => stored.card())
  for domain in page.domains {
    subscription = domain.subscription(cards, account.contact_email)
    if found.has(subscription.service()) { fail error.new(502, "it listed a domain twice") }
    found[subscription.service()] = subscription
  }
}

// Reads the list once, and returns its domains and the number of pages that they took.
fn read_pages(api: web.Client, account: Account) -> (Found, Int) {
  claim if succeeds {
    web.Client.get_json<Page> returned _ and every web.Client.get_json<Page>(_, _) returned page {
      result.0.size == page.total and has_all_of(result.0, page, account)
    }
  }

  claim if succeeds {
    every _, entry in result.0 {
      any web.Client.get_json<Page>(_, _) returned page { page.lists(entry, account) }
    }
  }

  var found = Map<Service, Subscription>(), number = 1
  var page = api.get_json<Page>("/domains?page={number}")
  total = page.total
  loop {
    invariant web.Client.get_json<Page> returned page
    invariant every web.Client.get_json<Page>(_, _) returned earlier {
      earlier == page or (earlier.total == total and has_all_of(found, earlier, account))
    }

    invariant every _, entry in found {
      any web.Client.get_json<Page>(_, _) returned earlier { earlier.lists(entry, account) }
    }

    add_page(edit found, page, account)
    if page.total != total
        or found.size > total
        or (found.size < total and page.domains.is_empty()) {
      fail error.new(502, "its pages of domains don't add up to its total")
    }

    if found.size == total { return (found, number) }
    number += 1
    page = api.get_json<Page>("/domains?page={number}")
  }
}

// Returns every domain or fails, since a part of the list would pass for the whole.
pub fn subscriptions(api: web.Client) -> List<Subscription> {
  // There are as many domains as each page said, and they include all that were on any page.
  claim if succeeds {
    web.Client.get_json<Page> returned _
      and every web.Client.get_json<Page>(_, _) returned page { result.size == page.total }
  }

  claim if succeeds {
    any web.Client.get_json<Account>(_, _) returned account {
      every web.Client.get_json<Page>(_, _) returned page {
        every domain in page.domains {
          any entry in result { domain.is_read_as(entry, account) }
        }
      }
    }
  }

  // None is made up.
  claim if succeeds {
    any web.Client.get_json<Account>(_, _) returned account {
      every entry in result {
        any web.Client.get_json<Page>(_, _) returned page { page.lists(entry, account) }
      }
    }
  }

  account = api.get_json<Account>("/account")
  (found, page_count) = read_pages(api, account)

  // If one domain goes and another comes between two pages, the total still adds up, though a third
  // may have moved to a page that was already read. Only a second reading shows that.
  if page_count > 1 and read_pages(api, account).0 != found {
    fail error.new(502, "its domains changed while they were read")
  }

  found.values()
}

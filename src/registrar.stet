// The domain registrar's API.
import error
import json { Json, RawJson }
import time
import web
import ./accounts { Subscription }
import ./billing { Card, DayCount, Terms }
import ./entries { Entries, Unreadable }
import ./names
import ./services { Service }

// A year of two digits is refused, since it would be read as long past.
type CardYear = Int where 1_000 <= it <= 9_999
type TermYears = Int where 1 <= it <= 100

data StoredCard is Json {
  id: Text,
  brand: Text,
  last4: Text,
  exp_year: CardYear,
  exp_month: time.Month,
}

data Account is Json { contact_email: Text, cards: List<StoredCard> }

data Domain is Json {
  name: Text,
  expires_on: time.Date,
  period_years: TermYears,
  auto_renew: Bool,
  card_id: Text?,
  charge_days_before: DayCount,
  grace_days: DayCount,
  contact_email: Text?,  // This takes the place of the account's.
}

data Reply is Json { total: Size, domains: List<RawJson> }
data Page { total: Size, domains: Entries<Domain> }

fn StoredCard.card(self) -> Card {
  claim result.id == @id and result.expires.year == @exp_year and result.expires.month == @exp_month

  expires = time.YearMonth { year: @exp_year, month: @exp_month }
  Card { id: @id, label: "{@brand} {@last4}", expires }
}

// The subscription has this domain's own dates, card and contact address, and the account's
// address.
spec fn Domain.is_read_as(self, entry: Subscription, account: Account) -> Bool {
  entry.product == :domain(@name)
    and entry.terms.renews_on == @expires_on
    and entry.terms.months == @period_years * 12
    and entry.terms.charge_days_before == @charge_days_before
    and entry.terms.grace_days == @grace_days
    and billing.is_own_payment(
      entry.terms.payment,
      @auto_renew,
      @card_id,
      account.cards.map(stored => stored.card()),
    )
    and entry.account_address == account.contact_email
    and entry.reminders_to
      == if @contact_email is some(own) and not own.is_blank() {
        own
      } else {
        account.contact_email
      }
}

fn Domain.subscription(self, cards: [Card], account_email: Str) -> Subscription {
  terms = Terms {
    renews_on: @expires_on,
    months: @period_years * 12,
    charge_days_before: @charge_days_before,
    grace_days: @grace_days,
    payment: billing.payment(@auto_renew, @card_id, cards),
  }

  reminders_to = names.unless_blank(@contact_email) else account_email
  Subscription { product: :domain(@name), terms, reminders_to, account_address: account_email }
}

type Found = Map<Service, Subscription>

spec fn has_all_of(found: Found, page: Page, account: Account) -> Bool {
  every domain in page.domains.good {
    any _, entry in found { domain.is_read_as(entry, account) }
  }
}

spec fn Page.lists(self, entry: Subscription, account: Account) -> Bool {
  any domain in @domains.good { domain.is_read_as(entry, account) }
}

fn add_page(edit found: Found, page: Page, account: Account) {
  claim if succeeds { has_all_of(found, page, account) }
  claim every service, entry in old found { found.get(service) == entry }
  claim every service, entry in found {
    (old found).get(service) == entry or page.lists(entry, account)
  }

  cards = account.cards.map(stored => stored.card())
  for domain in page.domains.good {
    subscription = domain.subscription(cards, account.contact_email)
    if found.has(subscription.service()) { fail error.new(502, "it listed a domain twice") }
    found[subscription.service()] = subscription
  }
}

fn name_of(domain: RawJson) -> Text? { names.canonical(try entries.text_in(domain, "name")) }

fn get_page(api: web.Client, number: Int, earlier: Int) -> Page {
  claim if succeeds {
    any web.Client.get_json<Reply>(_, _) returned reply {
      result.total == reply.total and entries.are_read_from(result.domains, reply.domains)
    }
  }

  reply = api.get_json<Reply>("/domains?page={number}")
  Page {
    total: reply.total,
    domains: entries.read<Domain>("domains", reply.domains, earlier, name_of),
  }
}

// One reading of the whole list.
data Reading { found: Found, unreadable: List<Unreadable>, page_count: Int }

spec fn names_all_of(unreadable: [Unreadable], page: Page) -> Bool {
  every entry in page.domains.unreadable { unreadable.has(entry) }
}

fn read_pages(api: web.Client, account: Account) -> Reading {
  claim if succeeds {
    get_page returned _ and every get_page(_, _, _) returned page {
      result.found.size + result.unreadable.size == page.total
        and has_all_of(result.found, page, account)
        and names_all_of(result.unreadable, page)
    }
  }

  claim if succeeds {
    every _, entry in result.found {
      any get_page(_, _, _) returned page { page.lists(entry, account) }
    }
  }

  var found = Map<Service, Subscription>(), unreadable = List<Unreadable>(), number = 1
  var page = get_page(api, number, earlier: 0)
  total = page.total
  loop {
    invariant get_page returned page
    invariant every get_page(_, _, _) returned earlier {
      earlier == page
        or (earlier.total == total
          and has_all_of(found, earlier, account)
          and names_all_of(unreadable, earlier))
    }

    add_page(edit found, page, account)
    unreadable.extend(page.domains.unreadable)
    count = found.size + unreadable.size
    if page.total != total or count > total or (count < total and page.domains.size() == 0) {
      fail error.new(502, "its pages of domains don't add up to its total")
    }

    if count == total { return Reading { found, unreadable, page_count: number } }
    number += 1
    page = get_page(api, number, earlier: count)
  }
}

// A malformed entry that's a second copy of another may be taking some domain's place in the total.
fn Reading.repeats_a_name(self) -> Bool {
  named = @unreadable.filter_map(entry => entry.name)
  Set.of(named).size < named.size or named.any(name => @found.has(Service { kind: :domain, name }))
}

// Accounts for every domain or fails, since a part of the list would pass for the whole.
pub fn subscriptions(api: web.Client) -> Entries<Subscription> {
  // There are as many entries as each page said, and they include all that were on any page.
  claim if succeeds {
    get_page returned _ and every get_page(_, _, _) returned page {
      result.good.size + result.unreadable.size == page.total
        and names_all_of(result.unreadable, page)
    }
  }

  claim if succeeds {
    any web.Client.get_json<Account>(_, _) returned account {
      every get_page(_, _, _) returned page {
        every domain in page.domains.good {
          any entry in result.good { domain.is_read_as(entry, account) }
        }
      }
    }
  }

  // None is made up.
  claim if succeeds {
    any web.Client.get_json<Account>(_, _) returned account {
      every entry in result.good {
        any get_page(_, _, _) returned page { page.lists(entry, account) }
      }
    }
  }

  account = api.get_json<Account>("/account")
  reading = read_pages(api, account)
  if reading.repeats_a_name() { fail error.new(502, "it listed a domain twice") }

  // If one domain goes and another comes between two pages, the total still adds up, though a third
  // may have moved to a page that was already read. Only a second reading shows that.
  if reading.page_count > 1 {
    second = read_pages(api, account)
    if second.found != reading.found or second.unreadable != reading.unreadable {
      fail error.new(502, "its domains changed while they were read")
    }
  }

  Entries { good: reading.found.values(), unreadable: reading.unreadable }
}

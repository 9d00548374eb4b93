// A fake registrar and a fake host. A test says what their accounts hold, and this writes the JSON.
import json
import time
import server/scenarios { FakeResponse, PeerRequest, Peers }

// A card's id is its last four digits.
pub data Card { brand: Text = "Visa", last4: Text, expires: Text }

pub const lasting_card = Card { last4: "2222", expires: "2030-06" }

// What can be wrong with one entry of a list.
pub type Flaw = no_date | bad_date | bad_number | bad_type | left_out | no_name | not_a_record

pub data Domain {
  name: Text,
  expires_on: Text = "2027-07-26",
  period_years: Int = 1,
  auto_renew: Bool = true,
  card: Card? = lasting_card,
  charge_days_before: Int = 14,
  grace_days: Int = 10,
  contact_email: Text? = none,
  flaw: Flaw? = none,
}

pub data Mailbox is json.Json { address: Text, forwards_to: Text? = none }

// It's automatic if it has a card, and is charged on the day that it renews.
pub data Plan {
  name: Text,
  id: Text = "1",
  renews_on: Text = "2027-01-27",
  cycle_months: Int = 1,
  card: Card? = none,
  grace_days: Int = 7,
  websites: List<Text> = [],
  mailboxes: List<Mailbox> = [],
  flaw: Flaw? = none,
}

pub const a_org = Domain { name: "a.org" }
pub const b_org = Domain { name: "b.org", expires_on: "2027-02-16" }

const outside_address = "ann@mail.example"

pub shared type Providers {
  pub domains: List<Domain> = [],
  pub plans: List<Plan> = [],
  pub registrar_address: Text = outside_address,
  pub host_address: Text = outside_address,
}

pub Providers is Peers {
  fn respond(edit self, request: PeerRequest) -> FakeResponse {
    reply_to(request, @domains, @plans, @registrar_address, @host_address)
  }
}

const domains_per_page = 2

// The registrar lists this card first, though nothing is charged to it.
const spare_card = Card { last4: "9999", expires: "2027-06" }

// Each account has the cards that its entries name.
pub fn reply_to(
  request: PeerRequest,
  domains: [Domain],
  plans: [Plan],
  registrar_address: Str = outside_address,
  host_address: Str = outside_address,
) -> FakeResponse {
  // Each token goes only to its own provider, and nothing is ever changed.
  expect request.header("authorization") == "Bearer {request.peer}-placeholder"
  expect request.route[0] == "GET"

  body = match (request.peer[..], request.route[1][..]) {
    ("registrar", "account") => {
      cards = Set.of([spare_card] + domains.filter_map(domain => domain.card))
      object([
        ("contact_email", json.quote(registrar_address)),
        ("cards", array(cards.keys().map(card => card.at_registrar()))),
      ])
    }
    ("registrar", "domains") => {
      page = request.query["page"].to_int() else panic("a page has a number")
      start = min((page - 1) * domains_per_page, domains.size)
      listed = domains[start..].first_items(domains_per_page).map(domain => domain.entry())
      object([("total", "{domains.size}"), ("domains", array(listed))])
    }
    ("host", "billing") => {
      cards = Set.of(plans.filter_map(plan => plan.card))
      object([
        ("billing_email", json.quote(host_address)),
        ("payment_methods", array(cards.keys().map(card => card.at_host()))),
      ])
    }
    ("host", "plans") => object([("plans", array(plans.map(plan => plan.entry())))])
    else => return FakeResponse { status: 404 }
  }

  FakeResponse { body }
}

fn Card.at_registrar(self) -> Text {
  month = time.YearMonth.parse(@expires) else panic("that's a month")
  object([
    ("id", json.quote(@last4)),
    ("brand", json.quote(@brand)),
    ("last4", json.quote(@last4)),
    ("exp_year", "{month.year}"),
    ("exp_month", "{month.month}"),
  ])
}

fn Card.at_host(self) -> Text {
  object([
    ("id", json.quote(@last4)),
    ("label", json.quote("{@brand} {@last4}")),
    ("expires", json.quote(@expires)),
  ])
}

fn Domain.entry(self) -> Text {
  var fields = Map<Text, Text>()
  fields["name"] = json.quote(@name)
  fields["expires_on"] = json.quote(@expires_on)
  fields["period_years"] = "{@period_years}"
  fields["auto_renew"] = "{@auto_renew}"
  fields["charge_days_before"] = "{@charge_days_before}"
  fields["grace_days"] = "{@grace_days}"
  if @contact_email is some(address) { fields["contact_email"] = json.quote(address) }

  // So that both are tried, no card is written as null if one is needed, and is otherwise left out.
  if @card is some(card) {
    fields["card_id"] = json.quote(card.last4)
  } else if @auto_renew {
    fields["card_id"] = "null"
  }

  entry_with(fields, @flaw, date_field: "expires_on")
}

fn Plan.entry(self) -> Text {
  var fields = Map<Text, Text>()
  fields["name"] = json.quote(@name)
  fields["id"] = json.quote(@id)
  fields["renews_on"] = json.quote(@renews_on)
  fields["cycle_months"] = "{@cycle_months}"
  fields["auto_renew"] = "{@card is not none}"
  fields["charge_days_before"] = "0"
  fields["grace_days"] = "{@grace_days}"
  fields["dns_zones"] = "[]"
  fields["websites"] = json.encode(@websites)
  fields["mailboxes"] = json.encode(@mailboxes)
  if @card is some(card) { fields["payment_method"] = json.quote(card.last4) }
  entry_with(fields, @flaw, date_field: "renews_on")
}

fn entry_with(take fields: Map<Text, Text>, flaw: Flaw?, date_field: Str) -> Text {
  match flaw {
    none => {}
    some(:no_date) => fields[date_field] = "null"
    some(:bad_date) => fields[date_field] = json.quote("2027-27-26")
    some(:bad_number) => fields["grace_days"] = "-7"
    some(:bad_type) => fields["auto_renew"] = "1"
    some(:left_out) => fields.retain((name, _) => name != "charge_days_before")
    some(:no_name) => fields["name"] = "5"
    some(:not_a_record) => return "null"
  }

  object(fields.map((name, value) => (name, value)))
}

// These two take values that are already JSON.
fn object(fields: [(Text, Text)]) -> Text {
  "\{{fields.map(((name, value)) => "{json.quote(name)}: {value}").join(", ")}\}"
}

fn array(items: [Text]) -> Text { "[{items.join(", ")}]" }

// ## A small nonprofit
// Both providers write to its one mailbox, whose domain is on a card that soon expires.

pub fn harbor_org(card_expires: Str = "2027-05") -> Domain {
  Domain {
    name: "harbor.org",
    expires_on: "2027-06-20",
    card: Card { last4: "4242", expires: card_expires },
    charge_days_before: 15,
    grace_days: 5,
  }
}

pub fn harbor_mail(card_expires: Str = "2027-09") -> Plan {
  Plan {
    name: "Mail",
    id: "7",
    renews_on: "2027-01-09",
    card: Card { brand: "Amex", last4: "0005", expires: card_expires },
    mailboxes: [Mailbox { address: "ann@harbor.org" }],
  }
}

pub fn harbor() -> Providers {
  Providers {
    domains: [harbor_org()],
    plans: [harbor_mail()],
    registrar_address: "ann@harbor.org",
    host_address: "ann@harbor.org",
  }
}

// What a provider's account holds, in a form that's the same for both providers.
import json { Json }
import ./billing { Terms }
import ./names
import ./services { Kind, Service }

pub data Mailbox { address: Text, forwards_to: Text? = none }

pub data Plan {
  name: Text,
  dns_zones: List<Text> = [],
  websites: List<Text> = [],
  mailboxes: List<Mailbox> = [],
}

pub type Product = domain(Text) | plan(Plan)

// `account_address` is the registrar account's own, which can reset its password. It's none for a
// plan, whose reminders go to its account's address anyway, and in what earlier releases saved.
pub data Subscription {
  product: Product,
  terms: Terms,
  reminders_to: Text,
  account_address: Text? = none,
}

pub fn Subscription.service(self) -> Service {
  match @product {
    :domain(name) => Service { kind: :domain, name: names.canonical(name) }
    :plan(plan) => Service { kind: :plan, name: plan.name }
  }
}

pub fn Subscription.reminders(self) -> Service? {
  claim (result is none) == @reminders_to.is_blank()

  kind: Kind = match @product {
    :domain(_) => :registrar_reminders
    :plan(_) => :host_reminders
  }

  Service { kind, name: names.canonical(try names.unless_blank(@reminders_to)) }
}

pub fn Subscription.account_mail(self) -> Service? {
  claim (result is not none) == (@account_address is some(address) and not address.is_blank())

  address = try names.unless_blank(@account_address)
  Service { kind: :registrar_reminders, name: names.canonical(address) }
}

// A whole account, as it was when it was read.
pub data Snapshot { read_at: Moment, subscriptions: List<Subscription> }
pub Snapshot is Json { is_saved = true }

// This is only true of the domains that an earlier release saved.
pub fn Snapshot.lacks_account_address(self) -> Bool {
  @subscriptions.any(entry => entry.product is :domain(_) and entry.account_address is none)
}

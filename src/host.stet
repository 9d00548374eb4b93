// The hosting company's API.
import json { Json, RawJson }
import time
import web
import ./accounts { Mailbox, Plan, Subscription }
import ./billing { Card, DayCount, TermMonths, Terms }
import ./entries { Entries }

data PaymentMethod is Json { id: Text, label: Text, expires: time.YearMonth }
data Account is Json { billing_email: Text, payment_methods: List<PaymentMethod> }

data HostedMailbox is Json { address: Text, forwards_to: Text? }

// The lists have no defaults, because one that was left out would hide what depends on the plan.
data HostingPlan is Json {
  id: Text,
  name: Text,
  renews_on: time.Date,
  cycle_months: TermMonths,
  auto_renew: Bool,
  payment_method: Text?,
  charge_days_before: DayCount,
  grace_days: DayCount,
  dns_zones: List<Text>,
  websites: List<Text>,
  mailboxes: List<HostedMailbox>,
}

data Plans is Json { plans: List<RawJson> }

fn PaymentMethod.card(self) -> Card {
  claim result.id == @id and result.expires == @expires

  Card { id: @id, label: @label, expires: @expires }
}

// The subscription has this plan's own id, dates and card, and everything that it hosts.
spec fn HostingPlan.is_read_as(self, entry: Subscription, account: Account) -> Bool {
  entry.terms.renews_on == @renews_on
    and entry.terms.months == @cycle_months
    and entry.terms.charge_days_before == @charge_days_before
    and entry.terms.grace_days == @grace_days
    and billing.is_own_payment(
      entry.terms.payment,
      @auto_renew,
      @payment_method,
      account.payment_methods.map(method => method.card()),
    )
    and entry.reminders_to == account.billing_email
    and entry.product is :plan(plan)
    and plan.name == @name + " #" + @id
    and plan.dns_zones == @dns_zones
    and plan.websites == @websites
    and plan.mailboxes.size == @mailboxes.size
    and every i, box in @mailboxes {
      plan.mailboxes[i].address == box.address and plan.mailboxes[i].forwards_to == box.forwards_to
    }
}

fn HostingPlan.subscription(self, cards: [Card], reminders_to: Str) -> Subscription {
  plan = Plan {
    name: "{@name} #{@id}",  // Plans of the same size often have the same name.
    dns_zones: @dns_zones,
    websites: @websites,
    mailboxes: @mailboxes.map(box => Mailbox {
      address: box.address,
      forwards_to: box.forwards_to,
    }),
  }

  terms = Terms {
    renews_on: @renews_on,
    months: @cycle_months,
    charge_days_before: @charge_days_before,
    grace_days: @grace_days,
    payment: billing.payment(@auto_renew, @payment_method, cards),
  }

  Subscription { product: :plan(plan), terms, reminders_to }
}

fn name_of(plan: RawJson) -> Text? {
  name = try entries.text_in(plan, "name")
  if entries.text_in(plan, "id") is some(id) { "{name} #{id}" } else { name }
}

fn get_plans(api: web.Client) -> Entries<HostingPlan> {
  claim if succeeds {
    any web.Client.get_json<Plans>(_, _) returned reply {
      entries.are_read_from(result, reply.plans)
    }
  }

  entries.read<HostingPlan>("plans", api.get_json<Plans>("/plans").plans, 0, name_of)
}

pub fn subscriptions(api: web.Client) -> Entries<Subscription> {
  // There's one subscription for each good plan that the host answered with, and no other.
  claim if succeeds {
    any web.Client.get_json<Account>(_, _) returned account {
      any get_plans(_) returned plans {
        result.unreadable == plans.unreadable
          and result.good.size == plans.good.size
          and every i, plan in plans.good { plan.is_read_as(result.good[i], account) }
      }
    }
  }

  account = api.get_json<Account>("/billing")
  cards = account.payment_methods.map(method => method.card())
  plans = get_plans(api)
  good = plans.good.map(plan => plan.subscription(cards, account.billing_email))
  Entries { good, unreadable: plans.unreadable }
}

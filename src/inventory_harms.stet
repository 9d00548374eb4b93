// What must never happen to the nonprofit, stated from the accounts to the forecast, with no word
// of the lapses and dependencies in between.
part of inventory

// No domain or plan is said to outlast a renewal that can't be paid.
pub proof fn no_subscription_outlasts_its_payments(
  snapshots: [Snapshot],
  decisions: Decisions,
  today: Day,
  snapshot: Snapshot,
  subscription: Subscription,
  number: Size,
) {
  require snapshots.has(snapshot), snapshot.subscriptions.has(subscription)

  claim if subscription.terms.renewal(number) is some(unpaid)
      and subscription.terms.is_unpaid(unpaid, days.of(snapshot.read_at))
      and Inventory.of(snapshots, decisions, today) returns inventory
      and inventory.stops() returns stops {
    stops_by(stops, subscription.service(), unpaid.stops)
  }

  if Inventory.of(snapshots, decisions, today) returns inventory
      and inventory.stops() returns stops {
    read_on = days.of(snapshot.read_at)
    billing.unpaid_time_is_never_promised(subscription.terms, read_on, number)
    prove every lapse in subscription.terms.lapses(read_on) {
      stops_by(stops, subscription.service(), lapse.renewal.stops)
    } by {
      threat = Threat { service: subscription.service(), lapse }
      prove is_threat_to(subscription, snapshot.read_at, threat)
      prove inventory.threats.has(threat)
    }
  }
}

// No website, DNS zone or mailbox is said to outlast its plan, or a domain or DNS zone that it's
// in.
pub proof fn nothing_hosted_outlasts_its_plan_or_domain(
  snapshots: [Snapshot],
  decisions: Decisions,
  today: Day,
  hosting: Subscription,
  service: Service,
) {
  require subscriptions_in(snapshots).has(hosting)
  require hosting.product is :plan(plan) and hosts(plan, service)

  claim if Inventory.of(snapshots, decisions, today) returns inventory
      and inventory.stops() returns stops {
    every needed, stop in stops {
      if needed == hosting.service() or host_needs(inventory.services, host_name(service), needed) {
        stops_by(stops, service, stop.day())
      }
    }
  }

  if Inventory.of(snapshots, decisions, today) returns inventory
      and inventory.stops() returns stops {
    prove every needed, stop in stops {
      if needed != service
          and (needed == hosting.service()
            or host_needs(inventory.services, host_name(service), needed)) {
        stops_by(stops, service, stop.day())
      }
    } by {
      prove inventory.dependencies.needs(service, needed)
    }
  }
}

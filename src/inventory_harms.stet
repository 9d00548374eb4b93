// What must never happen to the nonprofit, stated from the accounts to the forecast, with no word
// of the lapses and dependencies in between.
part of inventory

// No domain or plan is said to outlast a renewal that can't be paid.
pub proof fn no_subscription_outlasts_its_payments(
  snapshots: [Snapshot],
  decisions: Decisions,
  today: Day,
  snapshot: Snapshot,
  subscription: Subscription,
  number: Size,
) {
  require snapshots.has(snapshot), snapshot.subscriptions.has(subscription)

  claim if subscription.terms.renewal(number) is some(unpaid)
      and subscription.terms.is_unpaid(unpaid, days.of(snapshot.read_at))
      and Inventory.of(snapshots, decisions, today) returns inventory
      and inventory.stops() returns stops {
    stops_by(stops, subscription.service(), unpaid.stops)
  }

  if Inventory.of(snapshots, decisions, today) returns inventory
      and inventory.stops() returns stops {
    read_on = days.of(snapshot.read_at)
    billing.unpaid_time_is_never_promised(subscription.terms, read_on, number)
    prove every lapse in subscription.terms.lapses(read_on) {
      stops_by(stops, subscription.service(), lapse.renewal.stops)
    } by {
      threat = Threat { service: subscription.service(), lapse }
      prove is_threat_to(subscription, snapshot.read_at, threat)
      prove inventory.threats.has(threat)
    }
  }
}

// No website, DNS zone or mailbox is said to outlast its plan, or a domain or DNS zone that it's
// in.
pub proof fn nothing_hosted_outlasts_its_plan_or_domain(
  snapshots: [Snapshot],
  decisions: Decisions,
  today: Day,
  hosting: Subscription,
  service: Service,
) {
  require subscriptions_in(snapshots).has(hosting)
  require hosting.product is :plan(plan) and hosts(plan, service)

  claim if Inventory.of(snapshots, decisions, today) returns inventory
      and inventory.stops() returns stops {
    every needed, stop in stops {
      if needed == hosting.service() or host_needs(inventory.services, host_name(service), needed) {
        stops_by(stops, service, stop.day())
      }
    }
  }

  if Inventory.of(snapshots, decisions, today) returns inventory
      and inventory.stops() returns stops {
    prove every needed, stop in stops {
      if needed != service
          and (needed == hosting.service()
            or host_needs(inventory.services, host_name(service), needed)) {
        stops_by(stops, service, stop.day())
      }
    } by {
      prove inventory.dependencies.needs(service, needed)
    }
  }
}

// Whatever is dropped, each service stops on the same day. Swapping the two sets of decisions gives
// the other half of that.
pub proof fn no_drop_puts_off_a_stop(
  snapshots: [Snapshot],
  first: Decisions,
  second: Decisions,
  today: Day,
) {
  require first.elsewhere == second.elsewhere and first.needs == second.needs

  claim if Inventory.of(snapshots, first, today) returns one
      and Inventory.of(snapshots, second, today) returns other
      and one.stops() returns stops
      and other.stops() returns other_stops {
    every service, stop in stops { stops_by(other_stops, service, stop.day()) }
  }

  if Inventory.of(snapshots, first, today) returns one
      and Inventory.of(snapshots, second, today) returns other
      and one.stops() returns stops
      and other.stops() returns other_stops {
    prove every service: Service { one.services.has(service) == other.services.has(service) }
    prove every service: Service { one.elsewhere.has(service) == other.elsewhere.has(service) }
    prove every a: Service {
      every b: Service {
        if one.dependencies.needs(a, b) { other.dependencies.needs(a, b) }
      }
    }

    prove every service, stop in stops { stops_by(other_stops, service, stop.day()) } by {
      dependencies.explained_stop_happens(other.dependencies, other.threats, service, stop)
    }
  }
}

// A service elsewhere is never passed over in silence. If its name ties it to no other service, as
// a misspelled one's doesn't, it's among what couldn't be checked.
pub proof fn nothing_elsewhere_is_overlooked(
  snapshots: [Snapshot],
  decisions: Decisions,
  today: Day,
  service: Service,
) {
  claim if Inventory.of(snapshots, decisions, today) returns inventory
      and inventory.elsewhere.has(service) {
    (any other: Service {
      inventory.dependencies.needs(service, other) or inventory.dependencies.needs(other, service)
    }) or any gap in inventory.gaps { gap.service() == service }
  }

  if Inventory.of(snapshots, decisions, today) returns inventory
      and inventory.elsewhere.has(service) {
    prove inventory.dependencies.ties(service) or inventory.gaps.has(:untied(service))
  }
}

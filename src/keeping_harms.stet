// What letting go must never cost the nonprofit, stated with no word of how it's worked out.
part of keeping

// A website, DNS zone or mailbox that wasn't dropped is never let go, and nor is its plan, or a
// domain or DNS zone that it's in.
pub proof fn nothing_hosted_loses_its_plan_or_domain(
  snapshots: [Snapshot],
  decided: Decisions,
  today: Day,
  hosting: Subscription,
  service: Service,
) {
  require subscriptions_in(snapshots).has(hosting)
  require hosting.product is :plan(plan) and hosts(plan, service)

  claim if Inventory.of(snapshots, decided, today) returns all
      and not all.dropped.has(service)
      and let_go(all) returns gone {
    every other in gone {
      other != service
        and other != hosting.service()
        and not (other.kind is :domain | :dns_zone
          and names.is_within(host_name(service), other.name))
    }
  }

  if Inventory.of(snapshots, decided, today) returns all
      and not all.dropped.has(service)
      and let_go(all) returns gone {
    prove every mail: Service {
      if all.is_mail(mail) { mail.kind is :registrar_reminders | :host_reminders }
    }

    prove not gone.has(service)
    prove every other: Service {
      if inventory.plan_needs(all.services, hosting, service, other) {
        all.dependencies.needs(service, other)
      }
    }

    prove every other in gone { not all.dependencies.needs(service, other) }
    prove inventory.plan_needs(all.services, hosting, service, hosting.service())
    prove not gone.has(hosting.service())
    prove every other in gone {
      not (other.kind is :domain | :dns_zone and names.is_within(host_name(service), other.name))
    } by {
      prove not inventory.plan_needs(all.services, hosting, service, other)
    }
  }
}

// While any domain is kept, so is the mail to the registrar account's address, and all that it
// needs through any chain. Whoever took over that address could take over the account.
pub proof fn the_account_address_is_never_lost(
  snapshots: [Snapshot],
  decided: Decisions,
  today: Day,
  domain: Subscription,
  chain: [Service],
) {
  require subscriptions_in(snapshots).has(domain) and domain.product is :domain(_)
  require chain.size > 0 and domain.account_mail() == chain[chain.size - 1]

  claim if Inventory.of(snapshots, decided, today) returns all
      and let_go(all) returns gone
      and not gone.has(domain.service())
      and (every i in 1..chain.size { all.dependencies.needs(chain[i], chain[i - 1]) }) {
    every i in 0..chain.size { not gone.has(chain[i]) }
  }

  if Inventory.of(snapshots, decided, today) returns all
      and let_go(all) returns gone
      and not gone.has(domain.service())
      and (every i in 1..chain.size { all.dependencies.needs(chain[i], chain[i - 1]) }) {
    prove keeps(all, domain.service(), chain[chain.size - 1])
    dependencies.chain_stays(all.dependencies, gone, chain)
  }
}

// The actions are worked out without what's let go. That never hides a lapse that would stop a kept
// service, or the chain by which it would.
pub proof fn no_kept_service_stops_unnoticed(all: Inventory, service: Service, stop: Stop) {
  require all.threats.has(stop.threat) and all.dependencies.explains(stop, service)

  claim if let_go(all) returns gone and not gone.has(service) and all.without(gone) returns kept {
    kept.threats.has(stop.threat) and kept.dependencies.explains(stop, service)
  }

  if let_go(all) returns gone and not gone.has(service) {
    dependencies.chain_stays(all.dependencies, gone, stop.chain)
  }
}

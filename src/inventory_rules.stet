// What the inventory's claims mean. These are written apart from the code that they check.
part of inventory

// Each subscription is judged by the day on which its own account was read.
pub spec fn has_threat(snapshots: [Snapshot], threat: Threat) -> Bool {
  any snapshot in snapshots {
    any subscription in snapshot.subscriptions {
      is_threat_to(subscription, snapshot.read_at, threat)
    }
  }
}

spec fn is_threat_to(subscription: Subscription, read_at: Moment, threat: Threat) -> Bool {
  threat.service == subscription.service()
    and subscription.terms.lapses(days.of(read_at)).has(threat.lapse)
}

spec fn is_next_charge(subscription: Subscription, charge: Charge) -> Bool {
  charge.service == subscription.service()
    and subscription.terms.next_charge() is some(next)
    and charge.charged == next.charged
    and charge.stops == next.stops
}

// Only a subscription lapses, and its deadline is no later than its renewal or its stop.
pub spec fn is_sound(threat: Threat) -> Bool {
  threat.service.kind is :domain | :plan
    and threat.lapse.deadline() <= threat.lapse.renewal.due <= threat.lapse.renewal.stops
}

pub spec fn subscriptions_in(snapshots: [Snapshot]) -> [Subscription] {
  snapshots.flat_map(snapshot => snapshot.subscriptions)
}

pub spec fn hosts(plan: Plan, service: Service) -> Bool {
  match service.kind {
    :dns_zone => any zone in plan.dns_zones { names.canonical(zone) == service.name }
    :website => any website in plan.websites { names.canonical(website) == service.name }
    :mailbox => any box in plan.mailboxes { names.canonical(box.address) == service.name }
    :domain | :plan | :registrar_reminders | :host_reminders => false
  }
}

pub spec fn pays_for(subscription: Subscription, service: Service) -> Bool {
  service == subscription.service()
    or (subscription.product is :plan(plan) and hosts(plan, service))
}

pub spec fn is_in_accounts(snapshots: [Snapshot], service: Service) -> Bool {
  any subscription in subscriptions_in(snapshots) { pays_for(subscription, service) }
}

pub spec fn host_name(service: Service) -> Str {
  if service.kind is :mailbox { names.mail_host(service.name) } else { service.name }
}

// A host name needs every listed domain and DNS zone that it's in.
spec fn host_needs(listed: Set<Service>, host: Str, needed: Service) -> Bool {
  listed.has(needed) and needed.kind is :domain | :dns_zone and names.is_within(host, needed.name)
}

// Mail needs the mailbox that it's sent to. If that isn't listed, it still needs its host name.
spec fn mail_needs(listed: Set<Service>, service: Service, address: Text, needed: Service) -> Bool {
  mailbox = Service { kind: :mailbox, name: address }
  if listed.has(mailbox) {
    needed == mailbox
  } else {
    needed != service and host_needs(listed, names.mail_host(address), needed)
  }
}

spec fn name_needs(listed: Set<Service>, service: Service, needed: Service) -> Bool {
  needed != service and host_needs(listed, host_name(service), needed)
}

// What's hosted on a plan needs that plan, and its own host name.
spec fn hosting_needs(
  listed: Set<Service>,
  plan: Service,
  service: Service,
  needed: Service,
) -> Bool {
  needed == plan or name_needs(listed, service, needed)
}

spec fn forwarding_needs(
  listed: Set<Service>,
  box: Mailbox,
  service: Service,
  needed: Service,
) -> Bool {
  box.forwards_to is some(target)
    and not target.is_blank()
    and service == Service { kind: :mailbox, name: names.canonical(box.address) }
    and mail_needs(listed, service, names.canonical(target), needed)
}

pub spec fn plan_needs(
  listed: Set<Service>,
  subscription: Subscription,
  service: Service,
  needed: Service,
) -> Bool {
  subscription.product is :plan(plan)
    and ((hosts(plan, service) and hosting_needs(listed, subscription.service(), service, needed))
      or any box in plan.mailboxes { forwarding_needs(listed, box, service, needed) })
}

spec fn is_mail_for(subscription: Subscription, mail: Service) -> Bool {
  mail == subscription.reminders() or mail == subscription.account_mail()
}

spec fn reminders_need(
  listed: Set<Service>,
  subscription: Subscription,
  service: Service,
  needed: Service,
) -> Bool {
  is_mail_for(subscription, service) and mail_needs(listed, service, service.name, needed)
}

// A needs line only counts if both of its services are listed.
spec fn can_link(listed: Set<Service>, service: Service, needed: Service) -> Bool {
  service != needed and listed.has(service) and listed.has(needed)
}

spec fn is_declared(
  listed: Set<Service>,
  decisions: Decisions,
  service: Service,
  needed: Service,
) -> Bool {
  matching.is_need_meant(decisions, listed, Need { service, needed })
    and can_link(listed, service, needed)
}

// Nobody is known to renew the domain of a hosted service, unless it's in a listed one.
spec fn is_domain_gap(listed: Set<Service>, service: Service, gap: Gap) -> Bool {
  gap == :domain_of(service) and every domain in listed {
    domain.kind is not :domain or not names.is_within(host_name(service), domain.name)
  }
}

// Nothing is known of an address that isn't a listed mailbox.
spec fn is_mail_gap(listed: Set<Service>, service: Service, address: Text, gap: Gap) -> Bool {
  gap == :mailbox(address, service) and not listed.has(Service { kind: :mailbox, name: address })
}

spec fn is_reminder_gap(listed: Set<Service>, subscription: Subscription, gap: Gap) -> Bool {
  gap is :mailbox(_, mail)
    and is_mail_for(subscription, mail)
    and is_mail_gap(listed, mail, mail.name, gap)
}

spec fn is_address_gap(subscription: Subscription, gap: Gap) -> Bool {
  subscription.reminders_to.is_blank()
    and gap is :no_address(service)
    and service == subscription.service()
    and (service.kind.provider is :registrar) == (subscription.product is :domain(_))
}

spec fn is_forwarding_gap(listed: Set<Service>, box: Mailbox, gap: Gap) -> Bool {
  box.forwards_to is some(target)
    and not target.is_blank()
    and is_mail_gap(
      listed,
      Service { kind: :mailbox, name: names.canonical(box.address) },
      names.canonical(target),
      gap,
    )
}

spec fn is_plan_gap(listed: Set<Service>, subscription: Subscription, gap: Gap) -> Bool {
  subscription.product is :plan(plan)
    and ((gap is :domain_of(service)
        and hosts(plan, service)
        and is_domain_gap(listed, service, gap))
      or any box in plan.mailboxes { is_forwarding_gap(listed, box, gap) })
}

spec fn is_overdue_check(
  elsewhere: Set<Service>,
  decisions: Decisions,
  today: Day,
  gap: Gap,
) -> Bool {
  gap is :checked_long_ago(service, checked)
    and elsewhere.has(service)
    and decisions.elsewhere.get(service) == checked
    and checked + 365 < today
}

spec fn is_untied(elsewhere: Set<Service>, links: Dependencies, gap: Gap) -> Bool {
  gap is :untied(service) and elsewhere.has(service) and not links.ties(service)
}

spec fn is_unlisted_name(listed: Set<Service>, decisions: Decisions, gap: Gap) -> Bool {
  gap is :unlisted(mention) and matching.is_unlisted(decisions, listed, mention)
}

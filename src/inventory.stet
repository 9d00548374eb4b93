// Joins the accounts, by working out from their names which services need which.
import ./accounts { Plan, Snapshot, Subscription }
import ./days
import ./dependencies { Dependencies, Threat }
import ./names
import ./services { Kind, Service }

// Something that a service needs and that neither account has, so its future is unknown.
pub type Gap = domain_of(Service) | mailbox(address: Text, needed_by: Service)

pub type Inventory {
  pub readonly dependencies: Dependencies = Dependencies.new(),
  pub readonly threats: List<Threat> = [],
  pub readonly gaps: Set<Gap> = Set(),
  // For the reminder mail to each address, the subscriptions that it's about.
  pub readonly reminders: Map<Service, Set<Service>> = Map(),
  services: Set<Service> = Set(),
}

pub fn Inventory.of(snapshots: [Snapshot]) -> Inventory {
  // Every lapse of every subscription is collected, and none is made up.
  claim every threat: Threat { result.threats.has(threat) == has_threat(snapshots, threat) }

  var inventory = Inventory { threats: threats_in(snapshots) }
  subscriptions = snapshots.flat_map(snapshot => snapshot.subscriptions)

  // Every service is listed before any name is looked up, so the order of entries doesn't matter.
  for subscription in subscriptions {
    inventory.services.add(subscription.service())
    if subscription.product is :plan(plan) { inventory.services.extend(hosted_on(plan)) }
  }

  for subscription in subscriptions {
    if subscription.product is :plan(plan) { inventory.link_plan(subscription.service(), plan) }
    inventory.reminders.get_or_insert(subscription.reminders(), Set()).add(subscription.service())
  }

  for mail in inventory.reminders.keys() { inventory.link_address(mail, mail.name) }

  inventory
}

// Each subscription is judged by the day on which its own account was read.
pub spec fn has_threat(snapshots: [Snapshot], threat: Threat) -> Bool {
  any snapshot in snapshots {
    any subscription in snapshot.subscriptions {
      is_threat_to(subscription, snapshot.read_at, threat)
    }
  }
}

spec fn is_threat_to(subscription: Subscription, read_at: Moment, threat: Threat) -> Bool {
  threat.service == subscription.service()
    and subscription.terms.lapses(days.of(read_at)).has(threat.lapse)
}

fn threats_to(subscription: Subscription, read_at: Moment) -> List<Threat> {
  claim every threat: Threat {
    result.has(threat) == is_threat_to(subscription, read_at, threat)
  }

  service = subscription.service()
  subscription.terms.lapses(days.of(read_at)).map(lapse => Threat { service, lapse })
}

fn threats_in(snapshots: [Snapshot]) -> List<Threat> {
  claim every threat: Threat { result.has(threat) == has_threat(snapshots, threat) }

  var threats = List<Threat>()
  for at, snapshot in snapshots {
    invariant every threat: Threat { threats.has(threat) == has_threat(snapshots[..at], threat) }

    for done, subscription in snapshot.subscriptions {
      invariant every threat: Threat {
        threats.has(threat)
          == (has_threat(snapshots[..at], threat) or any earlier in snapshot.subscriptions[..done] {
            is_threat_to(earlier, snapshot.read_at, threat)
          })
      }

      threats += threats_to(subscription, snapshot.read_at)
    }
  }

  threats
}

fn named(kind: Kind, name: Str) -> Service { Service { kind, name: names.canonical(name) } }

fn hosted_on(plan: Plan) -> List<Service> {
  plan.dns_zones.map(zone => named(:dns_zone, zone))
    + plan.websites.map(website => named(:website, website))
    + plan.mailboxes.map(mailbox => named(:mailbox, mailbox.address))
}

fn Inventory.link_plan(edit self, subscription: Service, plan: Plan) {
  for service in hosted_on(plan) {
    @dependencies.add(service, needs: subscription)
    host = if service.kind is :mailbox { names.mail_host(service.name) } else { service.name[..] }
    @link_host(service, host)
    if not names.enclosing(host).any(name => @services.has(Service { kind: :domain, name })) {
      @gaps.add(:domain_of(service))
    }
  }

  for mailbox in plan.mailboxes {
    if mailbox.forwards_to is some(target) {
      @link_address(named(:mailbox, mailbox.address), target)
    }
  }
}

// A host name needs each domain and each DNS zone that it's in.
fn Inventory.link_host(edit self, service: Service, host: Str) {
  for name in names.enclosing(host) {
    for kind in [Kind.domain, Kind.dns_zone] {
      needed = Service { kind, name }
      if needed != service and @services.has(needed) { @dependencies.add(service, needs: needed) }
    }
  }
}

// An address whose mailbox is with some other provider still needs its domain.
fn Inventory.link_address(edit self, service: Service, address: Str) {
  mailbox = named(:mailbox, address)
  if @services.has(mailbox) { return @dependencies.add(service, needs: mailbox) }

  @link_host(service, names.mail_host(mailbox.name))
  @gaps.add(:mailbox(address: mailbox.name, needed_by: service))
}

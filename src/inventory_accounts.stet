// Collects what the accounts list: their services, lapses, charges and mail.
part of inventory

fn services_in(subscriptions: [Subscription]) -> Set<Service> {
  claim every service: Service {
    result.has(service) == any subscription in subscriptions { pays_for(subscription, service) }
  }

  var services = Set<Service>()
  for at, subscription in subscriptions {
    invariant every service: Service {
      services.has(service) == any done in subscriptions[..at] { pays_for(done, service) }
    }

    services.add(subscription.service())
    if subscription.product is :plan(plan) { services.extend(hosted_on(plan)) }
  }

  services
}

fn account_mail_in(subscriptions: [Subscription]) -> Set<Service> {
  claim every mail: Service {
    result.has(mail) == any subscription in subscriptions { mail == subscription.account_mail() }
  }

  Set.of(subscriptions.filter_map(subscription => subscription.account_mail()))
}

fn reminders_in(subscriptions: [Subscription]) -> Map<Service, Set<Service>> {
  claim every mail: Service {
    result.has(mail) == any subscription in subscriptions { mail == subscription.reminders() }
  }

  claim every mail: Service {
    every service: Service {
      (result.get(mail) is some(about) and about.has(service))
        == any subscription in subscriptions {
          mail == subscription.reminders() and service == subscription.service()
        }
    }
  }

  var reminders = Map<Service, Set<Service>>()
  for at, subscription in subscriptions {
    invariant every mail: Service {
      reminders.has(mail) == any done in subscriptions[..at] { mail == done.reminders() }
    }

    invariant every mail: Service {
      every service: Service {
        (reminders.get(mail) is some(about) and about.has(service))
          == any done in subscriptions[..at] {
            mail == done.reminders() and service == done.service()
          }
      }
    }

    mail = subscription.reminders() else continue
    reminders.get_or_insert(mail, Set()).add(subscription.service())
  }

  reminders
}

fn missing_addresses(subscriptions: [Subscription]) -> Set<Gap> {
  claim every gap: Gap {
    result.has(gap) == any subscription in subscriptions { is_address_gap(subscription, gap) }
  }

  unwarned = subscriptions.filter(subscription => subscription.reminders() is none)
  Set.of(unwarned.map(subscription => Gap.no_address(subscription.service())))
}

fn charges_in(subscriptions: [Subscription]) -> List<Charge> {
  claim every charge: Charge {
    result.has(charge) == any subscription in subscriptions { is_next_charge(subscription, charge) }
  }

  subscriptions.filter_map(subscription => {
    next = try subscription.terms.next_charge()
    Charge { service: subscription.service(), charged: next.charged, stops: next.stops }
  })
}

fn threats_to(subscription: Subscription, read_at: Moment) -> List<Threat> {
  claim every threat: Threat {
    result.has(threat) == is_threat_to(subscription, read_at, threat)
  }

  claim every threat in result { is_sound(threat) }

  service = subscription.service()
  subscription.terms.lapses(days.of(read_at)).map(lapse => Threat { service, lapse })
}

fn threats_in(snapshots: [Snapshot]) -> List<Threat> {
  claim every threat: Threat { result.has(threat) == has_threat(snapshots, threat) }
  claim every threat in result { is_sound(threat) }

  var threats = List<Threat>()
  for at, snapshot in snapshots {
    for done, subscription in snapshot.subscriptions {
      invariant every threat: Threat {
        threats.has(threat)
          == (has_threat(snapshots[..at], threat) or any earlier in snapshot.subscriptions[..done] {
            is_threat_to(earlier, snapshot.read_at, threat)
          })
      }

      threats += threats_to(subscription, snapshot.read_at)
    }
  }

  threats
}

fn named(kind: Kind, name: Str) -> Service { Service { kind, name: names.canonical(name) } }

fn hosted_on(plan: Plan) -> List<Service> {
  claim every service: Service { result.has(service) == hosts(plan, service) }

  plan.dns_zones.map(zone => named(:dns_zone, zone))
    + plan.websites.map(website => named(:website, website))
    + plan.mailboxes.map(mailbox => named(:mailbox, mailbox.address))
}

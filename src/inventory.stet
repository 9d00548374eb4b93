// Every service that the accounts or the decisions list, with what it needs and what threatens it.
// `Inventory.of` takes three steps, and each has a part: it collects what the accounts list, links
// the services by their names, and adds the decisions.
part inventory_accounts, inventory_links, inventory_decisions, inventory_rules, inventory_harms

import ./accounts { Mailbox, Plan, Snapshot, Subscription }
import ./billing
import ./days { Day }
import ./decisions { Decisions, Mention, Need }
import ./dependencies { Dependencies, Stops, Threat, stops_by }
import ./gaps { Gap, is_about }
import ./matching { Matched }
import ./names
import ./services { Kind, Service }

// When a subscription that's automatic is next charged to its card, and would stop if it weren't.
pub data Charge { service: Service, charged: Day, stops: Day }

pub type Inventory {
  pub readonly dependencies: Dependencies = Dependencies.new(),
  pub readonly threats: List<Threat> = [],
  pub readonly charges: List<Charge> = [],
  pub readonly gaps: Set<Gap> = Set(),
  // For the reminder mail to each address, the subscriptions that it's about.
  pub readonly reminders: Map<Service, Set<Service>> = Map(),
  // The mail to the registrar account's own address, whether or not any reminders go there.
  pub readonly account_mail: Set<Service> = Set(),
  pub readonly services: Set<Service> = Set(),
  // The services that a third company hosts.
  pub readonly elsewhere: Set<Service> = Set(),
  // The services that the drop lines mean, even any that aren't listed.
  pub readonly dropped: Set<Service> = Set(),
}
  claim every threat in @threats { is_sound(threat) }

pub fn Inventory.of(snapshots: [Snapshot], decisions: Decisions, today: Day) -> Inventory {
  // Every lapse of every subscription is collected, and none is made up.
  claim every threat: Threat { result.threats.has(threat) == has_threat(snapshots, threat) }

  claim every charge: Charge {
    result.charges.has(charge)
      == any subscription in subscriptions_in(snapshots) { is_next_charge(subscription, charge) }
  }

  // Every service is listed, and so is the address that gets each subscription's reminders.
  claim every service: Service {
    result.services.has(service)
      == (is_in_accounts(snapshots, service) or decisions.elsewhere.has(service))
  }

  claim every mail: Service {
    every service: Service {
      result.reminds(mail, service) == any subscription in subscriptions_in(snapshots) {
        mail == subscription.reminders() and service == subscription.service()
      }
    }
  }

  claim every mail: Service {
    result.account_mail.has(mail)
      == any subscription in subscriptions_in(snapshots) { mail == subscription.account_mail() }
  }

  claim every mail: Service {
    result.reminders.has(mail)
      == any subscription in subscriptions_in(snapshots) { mail == subscription.reminders() }
  }

  // A service is only taken to be elsewhere if the host doesn't list it.
  claim every service: Service {
    result.elsewhere.has(service)
      == (decisions.elsewhere.has(service) and not is_in_accounts(snapshots, service))
  }

  claim every service: Service {
    result.dropped.has(service) == matching.is_drop_meant(decisions, result.services, service)
  }

  // Every dependency that the names imply is found, and each that's declared between listed
  // services, and no other.
  claim every service: Service {
    every needed: Service {
      result.dependencies.needs(service, needed)
        == ((any subscription in subscriptions_in(snapshots) {
          plan_needs(result.services, subscription, service, needed)
            or reminders_need(result.services, subscription, service, needed)
        })
          or (result.elsewhere.has(service) and name_needs(result.services, service, needed))
          or is_declared(result.services, decisions, service, needed))
    }
  }

  // Every domain and every address that's needed and isn't listed is a gap, and so is a blank
  // address for reminders, a service elsewhere that's due for a check or is tied to nothing, and a
  // name in the decisions that isn't listed. Nothing else is.
  claim every gap: Gap {
    result.gaps.has(gap)
      == ((any subscription in subscriptions_in(snapshots) {
        is_plan_gap(result.services, subscription, gap)
          or is_address_gap(subscription, gap)
          or is_reminder_gap(result.services, subscription, gap)
      })
        or is_overdue_check(result.elsewhere, decisions, today, gap)
        or is_untied(result.elsewhere, result.dependencies, gap)
        or is_unlisted_name(result.services, decisions, gap))
  }

  subscriptions = snapshots.flat_map(snapshot => snapshot.subscriptions)
  in_accounts = services_in(subscriptions)
  elsewhere = Set.of(decisions.elsewhere.keys()).difference(in_accounts)

  // Every service is listed before any name is looked up, so the order of entries doesn't matter.
  services = in_accounts.union(elsewhere)
  matched = Matched.of(decisions, services)
  var inventory = Inventory {
    threats: threats_in(snapshots),
    charges: charges_in(subscriptions),
    gaps: missing_addresses(subscriptions),
    reminders: reminders_in(subscriptions),
    account_mail: account_mail_in(subscriptions),
    services,
    elsewhere,
    dropped: matched.drops,
  }

  inventory.link_plans(subscriptions)
  prove every mail: Service {
    inventory.is_mail(mail) == any subscription in subscriptions { is_mail_for(subscription, mail) }
  }

  prove every a: Service {
    every b: Service {
      (inventory.is_mail(a) and mail_needs(inventory.services, a, a.name, b))
        == any subscription in subscriptions {
          reminders_need(inventory.services, subscription, a, b)
        }
    }
  }

  prove every gap: Gap {
    (any mail: Service {
      inventory.is_mail(mail) and is_mail_gap(inventory.services, mail, mail.name, gap)
    })
      == any subscription in subscriptions {
        is_reminder_gap(inventory.services, subscription, gap)
      }
  } by {
    cases gap
  }

  inventory.link_mail()

  inventory.link_elsewhere(decisions, today)
  inventory.link_declared(matched.needs)
  inventory.check_ties()
  inventory.check_names(matched.unlisted)
  inventory
}

// What stops if nothing is done.
pub fn Inventory.stops(self) -> Stops { @dependencies.stops(@threats) }

// Returns the inventory of all the other services.
pub fn Inventory.without(take self, gone: Set<Service>) -> Inventory {
  claim every threat: Threat {
    result.threats.has(threat) == (@threats.has(threat) and not gone.has(threat.service))
  }

  claim every a: Service {
    every b: Service {
      result.dependencies.needs(a, b) == (@dependencies.needs(a, b) and not gone.has(a))
    }
  }

  claim every mail: Service {
    every about: Service {
      result.reminds(mail, about)
        == (@reminds(mail, about) and not gone.has(mail) and not gone.has(about))
    }
  }

  claim every gap: Gap {
    result.gaps.has(gap) == (@gaps.has(gap) and not is_about(gap, gone))
  }

  if gone.is_empty() { return self }

  var reminders = Map<Service, Set<Service>>()
  for mail, about in @reminders {
    invariant every a: Service {
      every b: Service {
        (reminders.get(a) is some(left) and left.has(b))
          == (not _rest.has(a) and @reminds(a, b) and not gone.has(a) and not gone.has(b))
      }
    }

    if not gone.has(mail) { reminders[mail] = about.difference(gone) }
  }

  Inventory {
    dependencies: @dependencies.without(gone),
    threats: @threats.filter(threat => not gone.has(threat.service)),
    charges: @charges.filter(charge => not gone.has(charge.service)),
    gaps: @gaps.filter(gap => not (gap.service() is some(service) and gone.has(service))),
    reminders,
    account_mail: @account_mail.difference(gone),
    services: @services.difference(gone),
    elsewhere: @elsewhere.difference(gone),
    dropped: @dropped.difference(gone),
  }
}

pub spec fn Inventory.reminds(self, mail: Service, about: Service) -> Bool {
  @reminders.get(mail) is some(subscriptions) and subscriptions.has(about)
}

pub spec fn Inventory.is_mail(self, mail: Service) -> Bool {
  @reminders.has(mail) or @account_mail.has(mail)
}

// All that the providers send, which is the reminders and the mail to the account's own address.
pub fn Inventory.all_mail(self) -> List<Service> {
  claim every mail: Service { result.has(mail) == @is_mail(mail) }

  @reminders.keys() + @account_mail.keys().filter(mail => not @reminders.has(mail))
}

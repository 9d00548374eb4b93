// Joins the accounts, by working out from their names which services need which.
part inventory_rules, inventory_harms

import ./accounts { Mailbox, Plan, Snapshot, Subscription }
import ./billing
import ./days { Day }
import ./decisions { Decisions, Mention, Need }
import ./dependencies { Dependencies, Stops, Threat, stops_by }
import ./matching { Matched }
import ./names
import ./services { Kind, Service }

// Something that a service needs and that neither account has, so its future is unknown.
pub type Gap =
  | domain_of(Service)
  | mailbox(address: Text, needed_by: Service)
  | no_address(for_reminders_of: Service)
  | checked_long_ago(Service, Day)
  | untied(Service)
  | unlisted(Mention)

// The service whose future it leaves unknown. A name that isn't listed is about no service.
fn Gap.service(self) -> Service? {
  match self {
    :domain_of(service) | :mailbox(_, service) | :no_address(service) => service
    :checked_long_ago(service, _) | :untied(service) => service
    :unlisted(_) => none
  }
}

// When a subscription that's automatic is next charged to its card, and would stop if it weren't.
pub data Charge { service: Service, day: Day, stops: Day }

pub type Inventory {
  pub readonly dependencies: Dependencies = Dependencies.new(),
  pub readonly threats: List<Threat> = [],
  pub readonly charges: List<Charge> = [],
  pub readonly gaps: Set<Gap> = Set(),
  // For the reminder mail to each address, the subscriptions that it's about.
  pub readonly reminders: Map<Service, Set<Service>> = Map(),
  // The mail to the registrar account's own address, whether or not any reminders go there.
  pub readonly account_mail: Set<Service> = Set(),
  pub readonly services: Set<Service> = Set(),
  // The services that a third company hosts.
  pub readonly elsewhere: Set<Service> = Set(),
  // The services that the drop lines mean, even any that aren't listed.
  pub readonly dropped: Set<Service> = Set(),
}
  claim every threat in @threats { is_sound(threat) }

pub fn Inventory.of(snapshots: [Snapshot], decisions: Decisions, today: Day) -> Inventory {
  // Every lapse of every subscription is collected, and none is made up.
  claim every threat: Threat { result.threats.has(threat) == has_threat(snapshots, threat) }

  claim every charge: Charge {
    result.charges.has(charge)
      == any subscription in subscriptions_in(snapshots) { is_next_charge(subscription, charge) }
  }

  // Every service is listed, and so is the address that gets each subscription's reminders.
  claim every service: Service {
    result.services.has(service)
      == (is_in_accounts(snapshots, service) or decisions.elsewhere.has(service))
  }

  claim every mail: Service {
    every service: Service {
      result.reminds(mail, service) == any subscription in subscriptions_in(snapshots) {
        mail == subscription.reminders() and service == subscription.service()
      }
    }
  }

  claim every mail: Service {
    result.account_mail.has(mail)
      == any subscription in subscriptions_in(snapshots) { mail == subscription.account_mail() }
  }

  claim every mail: Service {
    result.reminders.has(mail)
      == any subscription in subscriptions_in(snapshots) { mail == subscription.reminders() }
  }

  // A service is only taken to be elsewhere if the host doesn't list it.
  claim every service: Service {
    result.elsewhere.has(service)
      == (decisions.elsewhere.has(service) and not is_in_accounts(snapshots, service))
  }

  claim every service: Service {
    result.dropped.has(service) == matching.is_drop_meant(decisions, result.services, service)
  }

  // Every dependency that the names imply is found, and each that's declared between listed
  // services, and no other.
  claim every service: Service {
    every needed: Service {
      result.dependencies.needs(service, needed)
        == ((any subscription in subscriptions_in(snapshots) {
          plan_needs(result.services, subscription, service, needed)
            or reminders_need(result.services, subscription, service, needed)
        })
          or (result.elsewhere.has(service) and name_needs(result.services, service, needed))
          or is_declared(result.services, decisions, service, needed))
    }
  }

  // Every domain and every address that's needed and isn't listed is a gap, and so is a blank
  // address for reminders, a service elsewhere that's due for a check or is tied to nothing, and a
  // name in the decisions that isn't listed. Nothing else is.
  claim every gap: Gap {
    result.gaps.has(gap)
      == ((any subscription in subscriptions_in(snapshots) {
        is_plan_gap(result.services, subscription, gap)
          or is_address_gap(subscription, gap)
          or is_reminder_gap(result.services, subscription, gap)
      })
        or is_overdue_check(result.elsewhere, decisions, today, gap)
        or is_untied(result.elsewhere, result.dependencies, gap)
        or is_unlisted_name(result.services, decisions, gap))
  }

  subscriptions = snapshots.flat_map(snapshot => snapshot.subscriptions)
  in_accounts = services_in(subscriptions)
  elsewhere = Set.of(decisions.elsewhere.keys()).difference(in_accounts)

  // Every service is listed before any name is looked up, so the order of entries doesn't matter.
  services = in_accounts.union(elsewhere)
  matched = Matched.of(decisions, services)
  var inventory = Inventory {
    threats: threats_in(snapshots),
    charges: charges_in(subscriptions),
    gaps: missing_addresses(subscriptions),
    reminders: reminders_in(subscriptions),
    account_mail: account_mail_in(subscriptions),
    services,
    elsewhere,
    dropped: matched.drops,
  }

  inventory.link_plans(subscriptions)
  prove every mail: Service {
    inventory.is_mail(mail) == any subscription in subscriptions { is_mail_for(subscription, mail) }
  }

  prove every a: Service {
    every b: Service {
      (inventory.is_mail(a) and mail_needs(inventory.services, a, a.name, b))
        == any subscription in subscriptions {
          reminders_need(inventory.services, subscription, a, b)
        }
    }
  }

  prove every gap: Gap {
    (any mail: Service {
      inventory.is_mail(mail) and is_mail_gap(inventory.services, mail, mail.name, gap)
    })
      == any subscription in subscriptions {
        is_reminder_gap(inventory.services, subscription, gap)
      }
  } by {
    cases gap
  }

  inventory.link_mail()
  inventory.link_elsewhere(decisions, today)
  inventory.link_declared(matched.needs)
  inventory.check_ties()
  inventory.gaps.extend(matched.unlisted.map(mention => Gap.unlisted(mention)))
  inventory
}

// What stops if nothing is done.
pub fn Inventory.stops(self) -> Stops { @dependencies.stops(@threats) }

// Returns the inventory of all the other services.
pub fn Inventory.without(take self, gone: Set<Service>) -> Inventory {
  claim every threat: Threat {
    result.threats.has(threat) == (@threats.has(threat) and not gone.has(threat.service))
  }

  claim every a: Service {
    every b: Service {
      result.dependencies.needs(a, b) == (@dependencies.needs(a, b) and not gone.has(a))
    }
  }

  claim every mail: Service {
    every about: Service {
      result.reminds(mail, about)
        == (@reminds(mail, about) and not gone.has(mail) and not gone.has(about))
    }
  }

  claim every gap: Gap {
    result.gaps.has(gap) == (@gaps.has(gap) and not is_about(gap, gone))
  }

  if gone.is_empty() { return self }

  var reminders = Map<Service, Set<Service>>()
  for mail, about in @reminders {
    invariant every a: Service {
      every b: Service {
        (reminders.get(a) is some(left) and left.has(b))
          == (not _rest.has(a) and @reminds(a, b) and not gone.has(a) and not gone.has(b))
      }
    }

    if not gone.has(mail) { reminders[mail] = about.difference(gone) }
  }

  Inventory {
    dependencies: @dependencies.without(gone),
    threats: @threats.filter(threat => not gone.has(threat.service)),
    charges: @charges.filter(charge => not gone.has(charge.service)),
    gaps: @gaps.filter(gap => not (gap.service() is some(service) and gone.has(service))),
    reminders,
    account_mail: @account_mail.difference(gone),
    services: @services.difference(gone),
    elsewhere: @elsewhere.difference(gone),
    dropped: @dropped.difference(gone),
  }
}

pub spec fn Inventory.reminds(self, mail: Service, about: Service) -> Bool {
  @reminders.get(mail) is some(subscriptions) and subscriptions.has(about)
}

pub spec fn Inventory.is_mail(self, mail: Service) -> Bool {
  @reminders.has(mail) or @account_mail.has(mail)
}

// All that the providers send, which is the reminders and the mail to the account's own address.
pub fn Inventory.all_mail(self) -> List<Service> {
  claim every mail: Service { result.has(mail) == @is_mail(mail) }

  @reminders.keys() + @account_mail.keys().filter(mail => not @reminders.has(mail))
}

fn services_in(subscriptions: [Subscription]) -> Set<Service> {
  claim every service: Service {
    result.has(service) == any subscription in subscriptions { pays_for(subscription, service) }
  }

  var services = Set<Service>()
  for at, subscription in subscriptions {
    invariant every service: Service {
      services.has(service) == any done in subscriptions[..at] { pays_for(done, service) }
    }

    services.add(subscription.service())
    if subscription.product is :plan(plan) { services.extend(hosted_on(plan)) }
  }

  services
}

fn account_mail_in(subscriptions: [Subscription]) -> Set<Service> {
  claim every mail: Service {
    result.has(mail) == any subscription in subscriptions { mail == subscription.account_mail() }
  }

  Set.of(subscriptions.filter_map(subscription => subscription.account_mail()))
}

fn reminders_in(subscriptions: [Subscription]) -> Map<Service, Set<Service>> {
  claim every mail: Service {
    result.has(mail) == any subscription in subscriptions { mail == subscription.reminders() }
  }

  claim every mail: Service {
    every service: Service {
      (result.get(mail) is some(about) and about.has(service))
        == any subscription in subscriptions {
          mail == subscription.reminders() and service == subscription.service()
        }
    }
  }

  var reminders = Map<Service, Set<Service>>()
  for at, subscription in subscriptions {
    invariant every mail: Service {
      reminders.has(mail) == any done in subscriptions[..at] { mail == done.reminders() }
    }

    invariant every mail: Service {
      every service: Service {
        (reminders.get(mail) is some(about) and about.has(service))
          == any done in subscriptions[..at] {
            mail == done.reminders() and service == done.service()
          }
      }
    }

    mail = subscription.reminders() else continue
    reminders.get_or_insert(mail, Set()).add(subscription.service())
  }

  reminders
}

fn missing_addresses(subscriptions: [Subscription]) -> Set<Gap> {
  claim every gap: Gap {
    result.has(gap) == any subscription in subscriptions { is_address_gap(subscription, gap) }
  }

  unwarned = subscriptions.filter(subscription => subscription.reminders() is none)
  Set.of(unwarned.map(subscription => Gap.no_address(subscription.service())))
}

fn charges_in(subscriptions: [Subscription]) -> List<Charge> {
  claim every charge: Charge {
    result.has(charge) == any subscription in subscriptions { is_next_charge(subscription, charge) }
  }

  subscriptions.filter_map(subscription => {
    next = try subscription.terms.next_charge()
    Charge { service: subscription.service(), day: next.charged, stops: next.stops }
  })
}

fn threats_to(subscription: Subscription, read_at: Moment) -> List<Threat> {
  claim every threat: Threat {
    result.has(threat) == is_threat_to(subscription, read_at, threat)
  }

  claim every threat in result { is_sound(threat) }

  service = subscription.service()
  subscription.terms.lapses(days.of(read_at)).map(lapse => Threat { service, lapse })
}

fn threats_in(snapshots: [Snapshot]) -> List<Threat> {
  claim every threat: Threat { result.has(threat) == has_threat(snapshots, threat) }
  claim every threat in result { is_sound(threat) }

  var threats = List<Threat>()
  for at, snapshot in snapshots {
    for done, subscription in snapshot.subscriptions {
      invariant every threat: Threat {
        threats.has(threat)
          == (has_threat(snapshots[..at], threat) or any earlier in snapshot.subscriptions[..done] {
            is_threat_to(earlier, snapshot.read_at, threat)
          })
      }

      threats += threats_to(subscription, snapshot.read_at)
    }
  }

  threats
}

fn named(kind: Kind, name: Str) -> Service { Service { kind, name: names.canonical(name) } }

fn host_of(service: Service) -> Str {
  if service.kind is :mailbox { names.mail_host(service.name) } else { service.name }
}

fn hosted_on(plan: Plan) -> List<Service> {
  claim every service: Service { result.has(service) == hosts(plan, service) }

  plan.dns_zones.map(zone => named(:dns_zone, zone))
    + plan.websites.map(website => named(:website, website))
    + plan.mailboxes.map(mailbox => named(:mailbox, mailbox.address))
}

fn Inventory.link_plans(edit self, subscriptions: [Subscription]) {
  claim every a: Service {
    every b: Service {
      @dependencies.needs(a, b)
        == ((old self).dependencies.needs(a, b)
          or any subscription in subscriptions { plan_needs(@services, subscription, a, b) })
    }
  }

  claim every gap: Gap {
    @gaps.has(gap)
      == ((old self).gaps.has(gap)
        or any subscription in subscriptions { is_plan_gap(@services, subscription, gap) })
  }

  for at, subscription in subscriptions {
    invariant every a: Service {
      every b: Service {
        @dependencies.needs(a, b)
          == ((old self).dependencies.needs(a, b)
            or any done in subscriptions[..at] { plan_needs(@services, done, a, b) })
      }
    }

    invariant every gap: Gap {
      @gaps.has(gap)
        == ((old self).gaps.has(gap)
          or any done in subscriptions[..at] { is_plan_gap(@services, done, gap) })
    }

    :plan(plan) = subscription.product else continue
    @link_hosted(subscription.service(), hosted_on(plan))
    @link_forwarders(plan.mailboxes)
  }
}

fn Inventory.link_hosted(edit self, plan: Service, hosted: [Service]) {
  claim every a: Service {
    every b: Service {
      @dependencies.needs(a, b)
        == ((old self).dependencies.needs(a, b)
          or (hosted.has(a) and hosting_needs(@services, plan, a, b)))
    }
  }

  claim every gap: Gap {
    @gaps.has(gap)
      == ((old self).gaps.has(gap)
        or any service in hosted { is_domain_gap(@services, service, gap) })
  }

  for at, service in hosted {
    invariant every a: Service {
      every b: Service {
        @dependencies.needs(a, b)
          == ((old self).dependencies.needs(a, b)
            or (hosted[..at].has(a) and hosting_needs(@services, plan, a, b)))
      }
    }

    @dependencies.add(service, needs: plan)
    host = host_of(service)
    @link_host(service, host)
    if not names.enclosing(host).any(name => @services.has(Service { kind: :domain, name })) {
      @gaps.add(:domain_of(service))
    }
  }
}

fn Inventory.link_forwarders(edit self, mailboxes: [Mailbox]) {
  claim every a: Service {
    every b: Service {
      @dependencies.needs(a, b)
        == ((old self).dependencies.needs(a, b)
          or any box in mailboxes { forwarding_needs(@services, box, a, b) })
    }
  }

  claim every gap: Gap {
    @gaps.has(gap)
      == ((old self).gaps.has(gap)
        or any box in mailboxes { is_forwarding_gap(@services, box, gap) })
  }

  for at, mailbox in mailboxes {
    invariant every a: Service {
      every b: Service {
        @dependencies.needs(a, b)
          == ((old self).dependencies.needs(a, b)
            or any box in mailboxes[..at] { forwarding_needs(@services, box, a, b) })
      }
    }

    invariant every gap: Gap {
      @gaps.has(gap)
        == ((old self).gaps.has(gap)
          or any box in mailboxes[..at] { is_forwarding_gap(@services, box, gap) })
    }

    if names.unless_blank(mailbox.forwards_to) is some(target) {
      @link_address(named(:mailbox, mailbox.address), names.canonical(target))
    }
  }
}

fn Inventory.link_mail(edit self) {
  claim every a: Service {
    every b: Service {
      @dependencies.needs(a, b)
        == ((old self).dependencies.needs(a, b)
          or (@is_mail(a) and mail_needs(@services, a, a.name, b)))
    }
  }

  claim every gap: Gap {
    @gaps.has(gap)
      == ((old self).gaps.has(gap) or any mail: Service {
        @is_mail(mail) and is_mail_gap(@services, mail, mail.name, gap)
      })
  }

  mails = @all_mail()
  for at, mail in mails {
    invariant every a: Service {
      every b: Service {
        @dependencies.needs(a, b)
          == ((old self).dependencies.needs(a, b)
            or (mails[..at].has(a) and mail_needs(@services, a, a.name, b)))
      }
    }

    invariant every gap: Gap {
      @gaps.has(gap)
        == ((old self).gaps.has(gap)
          or any done in mails[..at] { is_mail_gap(@services, done, done.name, gap) })
    }

    @link_address(mail, mail.name)
  }
}

const days_between_checks = 365

fn Inventory.link_elsewhere(edit self, decisions: Decisions, today: Day) {
  claim every a: Service {
    every b: Service {
      @dependencies.needs(a, b)
        == ((old self).dependencies.needs(a, b)
          or (decisions.elsewhere.has(a) and @elsewhere.has(a) and name_needs(@services, a, b)))
    }
  }

  claim every gap: Gap {
    @gaps.has(gap)
      == ((old self).gaps.has(gap) or is_overdue_check(@elsewhere, decisions, today, gap))
  }

  for service, checked in decisions.elsewhere {
    invariant every a: Service {
      every b: Service {
        @dependencies.needs(a, b)
          == ((old self).dependencies.needs(a, b)
            or (decisions.elsewhere.has(a)
              and not _rest.has(a)
              and @elsewhere.has(a)
              and name_needs(@services, a, b)))
      }
    }

    invariant every gap: Gap {
      @gaps.has(gap)
        == ((old self).gaps.has(gap)
          or (is_overdue_check(@elsewhere, decisions, today, gap)
            and gap is :checked_long_ago(done, _)
            and not _rest.has(done)))
    }

    if not @elsewhere.has(service) { continue }
    @link_host(service, host_of(service))
    if today - checked > days_between_checks { @gaps.add(:checked_long_ago(service, checked)) }
  }
}

fn Inventory.link_declared(edit self, declared: [Need]) {
  claim every a: Service {
    every b: Service {
      @dependencies.needs(a, b)
        == ((old self).dependencies.needs(a, b)
          or (declared.has(Need { service: a, needed: b }) and can_link(@services, a, b)))
    }
  }

  for need in declared {
    if @services.has(need.service) { @link_if_listed(need.service, need.needed) }
  }
}

// This has to follow all the links.
fn Inventory.check_ties(edit self) {
  claim every gap: Gap {
    @gaps.has(gap) == ((old self).gaps.has(gap) or is_untied(@elsewhere, @dependencies, gap))
  }

  @gaps.extend(@dependencies.untied(@elsewhere).map(service => Gap.untied(service)))
}

// A host name needs each domain and each DNS zone that it's in.
fn Inventory.link_host(edit self, service: Service, host: Str) {
  claim every a: Service {
    every b: Service {
      @dependencies.needs(a, b)
        == ((old self).dependencies.needs(a, b)
          or (a == service and b != service and host_needs(@services, host, b)))
    }
  }

  enclosing = names.enclosing(host)
  for at, name in enclosing {
    invariant every a: Service {
      every b: Service {
        @dependencies.needs(a, b)
          == ((old self).dependencies.needs(a, b)
            or (a == service
              and b != service
              and host_needs(@services, host, b)
              and enclosing[..at].has(b.name)))
      }
    }

    @link_if_listed(service, Service { kind: :domain, name })
    @link_if_listed(service, Service { kind: :dns_zone, name })
  }
}

fn Inventory.link_if_listed(edit self, service: Service, needed: Service) {
  if needed != service and @services.has(needed) { @dependencies.add(service, needs: needed) }
}

// An address whose mailbox is with some other provider still needs its domain.
fn Inventory.link_address(edit self, service: Service, address: Text) {
  claim every a: Service {
    every b: Service {
      @dependencies.needs(a, b)
        == ((old self).dependencies.needs(a, b)
          or (a == service and mail_needs(@services, service, address, b)))
    }
  }

  claim every gap: Gap {
    @gaps.has(gap) == ((old self).gaps.has(gap) or is_mail_gap(@services, service, address, gap))
  }

  mailbox = Service { kind: :mailbox, name: address }
  if @services.has(mailbox) { return @dependencies.add(service, needs: mailbox) }

  @link_host(service, names.mail_host(address))
  @gaps.add(:mailbox(address, needed_by: service))
}

// Works out from the services' names and addresses which need which, and notes each domain or
// mailbox that's needed and isn't listed.
part of inventory

fn host_of(service: Service) -> Str {
  if service.kind is :mailbox { names.mail_host(service.name) } else { service.name }
}

fn Inventory.link_plans(edit self, subscriptions: [Subscription]) {
  claim every a: Service {
    every b: Service {
      @dependencies.needs(a, b)
        == ((old self).dependencies.needs(a, b)
          or any subscription in subscriptions { plan_needs(@services, subscription, a, b) })
    }
  }

  claim every gap: Gap {
    @gaps.has(gap)
      == ((old self).gaps.has(gap)
        or any subscription in subscriptions { is_plan_gap(@services, subscription, gap) })
  }

  for at, subscription in subscriptions {
    invariant every a: Service {
      every b: Service {
        @dependencies.needs(a, b)
          == ((old self).dependencies.needs(a, b)
            or any done in subscriptions[..at] { plan_needs(@services, done, a, b) })
      }
    }

    invariant every gap: Gap {
      @gaps.has(gap)
        == ((old self).gaps.has(gap)
          or any done in subscriptions[..at] { is_plan_gap(@services, done, gap) })
    }

    :plan(plan) = subscription.product else continue
    @link_hosted(subscription.service(), hosted_on(plan))
    @link_forwarders(plan.mailboxes)
  }
}

fn Inventory.link_hosted(edit self, plan: Service, hosted: [Service]) {
  claim every a: Service {
    every b: Service {
      @dependencies.needs(a, b)
        == ((old self).dependencies.needs(a, b)
          or (hosted.has(a) and hosting_needs(@services, plan, a, b)))
    }
  }

  claim every gap: Gap {
    @gaps.has(gap)
      == ((old self).gaps.has(gap)
        or any service in hosted { is_domain_gap(@services, service, gap) })
  }

  for at, service in hosted {
    invariant every a: Service {
      every b: Service {
        @dependencies.needs(a, b)
          == ((old self).dependencies.needs(a, b)
            or (hosted[..at].has(a) and hosting_needs(@services, plan, a, b)))
      }
    }

    @dependencies.add(service, needs: plan)
    host = host_of(service)
    @link_host(service, host)
    if not names.enclosing(host).any(name => @services.has(Service { kind: :domain, name })) {
      @gaps.add(:domain_of(service))
    }
  }
}

fn Inventory.link_forwarders(edit self, mailboxes: [Mailbox]) {
  claim every a: Service {
    every b: Service {
      @dependencies.needs(a, b)
        == ((old self).dependencies.needs(a, b)
          or any box in mailboxes { forwarding_needs(@services, box, a, b) })
    }
  }

  claim every gap: Gap {
    @gaps.has(gap)
      == ((old self).gaps.has(gap)
        or any box in mailboxes { is_forwarding_gap(@services, box, gap) })
  }

  for at, mailbox in mailboxes {
    invariant every a: Service {
      every b: Service {
        @dependencies.needs(a, b)
          == ((old self).dependencies.needs(a, b)
            or any box in mailboxes[..at] { forwarding_needs(@services, box, a, b) })
      }
    }

    invariant every gap: Gap {
      @gaps.has(gap)
        == ((old self).gaps.has(gap)
          or any box in mailboxes[..at] { is_forwarding_gap(@services, box, gap) })
    }

    if names.unless_blank(mailbox.forwards_to) is some(target) {
      @link_address(named(:mailbox, mailbox.address), names.canonical(target))
    }
  }
}

fn Inventory.link_mail(edit self) {
  claim every a: Service {
    every b: Service {
      @dependencies.needs(a, b)
        == ((old self).dependencies.needs(a, b)
          or (@is_mail(a) and mail_needs(@services, a, a.name, b)))
    }
  }

  claim every gap: Gap {
    @gaps.has(gap)
      == ((old self).gaps.has(gap) or any mail: Service {
        @is_mail(mail) and is_mail_gap(@services, mail, mail.name, gap)
      })
  }

  mails = @all_mail()
  for at, mail in mails {
    invariant every a: Service {
      every b: Service {
        @dependencies.needs(a, b)
          == ((old self).dependencies.needs(a, b)
            or (mails[..at].has(a) and mail_needs(@services, a, a.name, b)))
      }
    }

    invariant every gap: Gap {
      @gaps.has(gap)
        == ((old self).gaps.has(gap)
          or any done in mails[..at] { is_mail_gap(@services, done, done.name, gap) })
    }

    @link_address(mail, mail.name)
  }
}

// A host name needs each domain and each DNS zone that it's in.
fn Inventory.link_host(edit self, service: Service, host: Str) {
  claim every a: Service {
    every b: Service {
      @dependencies.needs(a, b)
        == ((old self).dependencies.needs(a, b)
          or (a == service and b != service and host_needs(@services, host, b)))
    }
  }

  enclosing = names.enclosing(host)
  for at, name in enclosing {
    invariant every a: Service {
      every b: Service {
        @dependencies.needs(a, b)
          == ((old self).dependencies.needs(a, b)
            or (a == service
              and b != service
              and host_needs(@services, host, b)
              and enclosing[..at].has(b.name)))
      }
    }

    @link_if_listed(service, Service { kind: :domain, name })
    @link_if_listed(service, Service { kind: :dns_zone, name })
  }
}

fn Inventory.link_if_listed(edit self, service: Service, needed: Service) {
  if needed != service and @services.has(needed) { @dependencies.add(service, needs: needed) }
}

// An address whose mailbox is with some other provider still needs its domain.
fn Inventory.link_address(edit self, service: Service, address: Text) {
  claim every a: Service {
    every b: Service {
      @dependencies.needs(a, b)
        == ((old self).dependencies.needs(a, b)
          or (a == service and mail_needs(@services, service, address, b)))
    }
  }

  claim every gap: Gap {
    @gaps.has(gap) == ((old self).gaps.has(gap) or is_mail_gap(@services, service, address, gap))
  }

  mailbox = Service { kind: :mailbox, name: address }
  if @services.has(mailbox) { return @dependencies.add(service, needs: mailbox) }

  @link_host(service, names.mail_host(address))
  @gaps.add(:mailbox(address, needed_by: service))
}

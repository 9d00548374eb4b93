// Adds what the decisions say: the services elsewhere, the declared needs, and the gaps in both.
part of inventory

const days_between_checks = 365

fn Inventory.link_elsewhere(edit self, decisions: Decisions, today: Day) {
  claim every a: Service {
    every b: Service {
      @dependencies.needs(a, b)
        == ((old self).dependencies.needs(a, b)
          or (decisions.elsewhere.has(a) and @elsewhere.has(a) and name_needs(@services, a, b)))
    }
  }

  claim every gap: Gap {
    @gaps.has(gap)
      == ((old self).gaps.has(gap) or is_overdue_check(@elsewhere, decisions, today, gap))
  }

  for service, checked in decisions.elsewhere {
    invariant every a: Service {
      every b: Service {
        @dependencies.needs(a, b)
          == ((old self).dependencies.needs(a, b)
            or (decisions.elsewhere.has(a)
              and not _rest.has(a)
              and @elsewhere.has(a)
              and name_needs(@services, a, b)))
      }
    }

    invariant every gap: Gap {
      @gaps.has(gap)
        == ((old self).gaps.has(gap)
          or (is_overdue_check(@elsewhere, decisions, today, gap)
            and gap is :checked_long_ago(done, _)
            and not _rest.has(done)))
    }

    if not @elsewhere.has(service) { continue }
    @link_host(service, host_of(service))
    if today - checked > days_between_checks { @gaps.add(:checked_long_ago(service, checked)) }
  }
}

fn Inventory.link_declared(edit self, declared: [Need]) {
  claim every a: Service {
    every b: Service {
      @dependencies.needs(a, b)
        == ((old self).dependencies.needs(a, b)
          or (declared.has(Need { service: a, needed: b }) and can_link(@services, a, b)))
    }
  }

  for need in declared {
    if @services.has(need.service) { @link_if_listed(need.service, need.needed) }
  }
}

// This has to follow all the links.
fn Inventory.check_ties(edit self) {
  claim every gap: Gap {
    @gaps.has(gap) == ((old self).gaps.has(gap) or is_untied(@elsewhere, @dependencies, gap))
  }

  @gaps.extend(@dependencies.untied(@elsewhere).map(service => Gap.untied(service)))
}

fn Inventory.check_names(edit self, unlisted: [Mention]) {
  claim every gap: Gap {
    @gaps.has(gap) == ((old self).gaps.has(gap) or (gap is :unlisted(name) and unlisted.has(name)))
  }

  @gaps.extend(unlisted.map(mention => Gap.unlisted(mention)))
}

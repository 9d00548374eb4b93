// Works out which of the dropped services can really be let go.
part keeping_harms

import ./accounts { Snapshot, Subscription }
import ./days { Day }
import ./decisions { Decisions }
import ./dependencies { Stop }
import ./inventory { Inventory, host_name, hosts, subscriptions_in }
import ./names
import ./services { Service }

// A kept service keeps what it needs, and a kept domain or plan keeps its reminder mail. Any kept
// domain keeps the mail to the registrar account's own address.
pub spec fn keeps(inventory: Inventory, keeper: Service, service: Service) -> Bool {
  inventory.dependencies.needs(keeper, service)
    or inventory.reminds(service, keeper)
    or (inventory.account_mail.has(service)
      and inventory.services.has(keeper)
      and keeper.kind is :domain)
}

// Whether each of these was dropped or is reminder mail, and nothing else keeps any of them.
pub spec fn can_let_go(inventory: Inventory, services: Set<Service>) -> Bool {
  (every service in services {
    (inventory.dropped.has(service) and inventory.services.has(service))
      or inventory.is_mail(service)
  })
    and every service in services {
      every keeper: Service {
        if keeps(inventory, keeper, service) { services.has(keeper) }
      }
    }
}

spec fn has_all_that_can_go(inventory: Inventory, gone: Set<Service>) -> Bool {
  every others: Set<Service> {
    if can_let_go(inventory, others) {
      every service in others { gone.has(service) }
    }
  }
}

pub fn let_go(inventory: Inventory) -> Set<Service> {
  // Nothing is let go that has to be kept, and nothing is kept that could be let go.
  claim can_let_go(inventory, result)
  claim has_all_that_can_go(inventory, result)

  var unwanted = inventory.dropped.intersection(inventory.services)
  unwanted.extend(inventory.all_mail())
  candidates = unwanted.keys()
  holds = by_keeper(inventory, candidates)

  var pending = holds.keys().filter(keeper => not unwanted.has(keeper))
  while pending.pop() is some(kept) {
    invariant every keeper in pending { not unwanted.has(keeper) }
    invariant every service in unwanted { candidates.has(service) }
    invariant every service in unwanted {
      every keeper: Service {
        if keeps(inventory, keeper, service) { unwanted.has(keeper) or pending.has(keeper) }
      }
    }

    invariant has_all_that_can_go(inventory, unwanted)

    held = holds.get(kept) else continue
    for at, service in held {
      invariant not unwanted.has(kept) and every keeper in pending { not unwanted.has(keeper) }
      invariant every other in unwanted { candidates.has(other) }
      invariant every done in held[..at] { not unwanted.has(done) }
      invariant every other in unwanted {
        every keeper: Service {
          if keeps(inventory, keeper, other) {
            keeper == kept or unwanted.has(keeper) or pending.has(keeper)
          }
        }
      }

      invariant has_all_that_can_go(inventory, unwanted)

      if unwanted.swap_remove(service) { pending.push(service) }
    }
  }

  unwanted
}

// For each service that would keep any of these directly, the ones that it would.
fn by_keeper(inventory: Inventory, services: [Service]) -> Map<Service, List<Service>> {
  claim every keeper: Service {
    every service: Service {
      (result.get(keeper) is some(held) and held.has(service))
        == (services.has(service) and keeps(inventory, keeper, service))
    }
  }

  var holds = Map<Service, List<Service>>()
  for at, service in services {
    invariant every a: Service {
      every b: Service {
        (holds.get(a) is some(held) and held.has(b))
          == (services[..at].has(b) and keeps(inventory, a, b))
      }
    }

    keepers = keepers_of(inventory, service)
    for done, keeper in keepers {
      invariant every a: Service {
        every b: Service {
          (holds.get(a) is some(held) and held.has(b))
            == ((services[..at].has(b) and keeps(inventory, a, b))
              or (b == service and keepers[..done].has(a)))
        }
      }

      holds.get_or_insert(keeper, []).push(service)
    }
  }

  holds
}

fn keepers_of(inventory: Inventory, service: Service) -> List<Service> {
  claim every keeper: Service { result.has(keeper) == keeps(inventory, keeper, service) }

  var keepers = inventory.dependencies.dependents_of(service)
  if inventory.reminders.get(service) is some(about) { keepers += about.keys() }
  if inventory.account_mail.has(service) {
    keepers += inventory.services.filter(listed => listed.kind is :domain).keys()
  }

  keepers
}

// A dropped service that's kept, and another kept service that needs it directly.
pub data StillNeeded { service: Service, needed_by: Service }

pub fn still_needed(inventory: Inventory, gone: Set<Service>) -> List<StillNeeded> {
  claim every need: StillNeeded {
    result.has(need)
      == (inventory.dropped.has(need.service)
        and inventory.dependencies.needs(need.needed_by, need.service)
        and need.needed_by != need.service
        and not gone.has(need.needed_by))
  }

  needs = inventory.dropped.keys().flat_map(service => dependents_on(inventory, service))
  prove every it: StillNeeded {
    needs.has(it)
      == (inventory.dropped.has(it.service)
        and inventory.dependencies.needs(it.needed_by, it.service))
  }

  once_each(needs.filter(it => it.needed_by != it.service and not gone.has(it.needed_by)))
}

fn once_each(found: [StillNeeded]) -> List<StillNeeded> {
  claim every need: StillNeeded { result.has(need) == found.has(need) }

  Set.of(found).keys().sorted_by(need => (need.service.order(), need.needed_by.order()))
}

fn dependents_on(inventory: Inventory, service: Service) -> List<StillNeeded> {
  claim every need: StillNeeded {
    result.has(need)
      == (need.service == service and inventory.dependencies.needs(need.needed_by, service))
  }

  inventory.dependencies.dependents_of(service).map(needed_by => StillNeeded { service, needed_by })
}

// Works out which of the dropped services can really be let go.
import ./inventory { Inventory }
import ./services { Service }

// A kept service keeps what it needs, and a kept domain or plan keeps its reminder mail.
pub spec fn keeps(inventory: Inventory, keeper: Service, service: Service) -> Bool {
  inventory.dependencies.needs(keeper, service) or inventory.reminds(service, keeper)
}

// Whether each of these was dropped or is reminder mail, and nothing else keeps any of them.
pub spec fn can_let_go(inventory: Inventory, drops: Set<Service>, services: Set<Service>) -> Bool {
  (every service in services {
    (drops.has(service) and inventory.services.has(service)) or inventory.reminders.has(service)
  })
    and every service in services {
      every keeper: Service {
        if keeps(inventory, keeper, service) { services.has(keeper) }
      }
    }
}

pub fn let_go(inventory: Inventory, drops: Set<Service>) -> Set<Service> {
  // Nothing is let go that has to be kept, and nothing is kept that could be let go.
  claim can_let_go(inventory, drops, result)
  claim every others: Set<Service> {
    if can_let_go(inventory, drops, others) {
      every service in others { result.has(service) }
    }
  }

  var unwanted = drops.intersection(inventory.services)
  unwanted.extend(inventory.reminders.keys())
  holds = by_keeper(inventory, unwanted.keys())

  var pending = holds.keys().filter(keeper => not unwanted.has(keeper))
  while pending.pop() is some(kept) {
    held = holds.get(kept) else continue
    for service in held {
      if unwanted.swap_remove(service) { pending.push(service) }
    }
  }

  unwanted
}

// For each service that would keep any of these directly, the ones that it would.
fn by_keeper(inventory: Inventory, services: [Service]) -> Map<Service, List<Service>> {
  claim every keeper: Service {
    every service: Service {
      (result.get(keeper) is some(held) and held.has(service))
        == (services.has(service) and keeps(inventory, keeper, service))
    }
  }

  var holds = Map<Service, List<Service>>()
  for service in services {
    for keeper in keepers_of(inventory, service) { holds.get_or_insert(keeper, []).push(service) }
  }

  holds
}

fn keepers_of(inventory: Inventory, service: Service) -> List<Service> {
  claim every keeper: Service { result.has(keeper) == keeps(inventory, keeper, service) }

  dependents = inventory.dependencies.dependents_of(service)
  about = inventory.reminders.get(service) else return dependents
  dependents + about.keys()
}

// A dropped service that's kept, and another kept service that needs it directly.
pub data Kept { service: Service, needed_by: Service }

pub fn kept_anyway(inventory: Inventory, drops: Set<Service>, gone: Set<Service>) -> List<Kept> {
  claim every kept: Kept {
    result.has(kept)
      == (drops.has(kept.service)
        and inventory.dependencies.needs(kept.needed_by, kept.service)
        and kept.needed_by != kept.service
        and not gone.has(kept.needed_by))
  }

  var found = Set<Kept>()
  for service in drops {
    for needed_by in inventory.dependencies.dependents_of(service) {
      if needed_by != service and not gone.has(needed_by) { found.add(Kept { service, needed_by }) }
    }
  }

  found.keys().sorted_by(kept => (kept.service.order(), kept.needed_by.order()))
}

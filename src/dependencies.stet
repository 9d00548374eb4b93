// Follows each lapse to everything that it takes down.
import ./billing { Lapse, Renewal }
import ./days { Day }
import ./services { Service }

// For each service, those that need it directly. Cycles are allowed, since two mailboxes can
// forward to each other.
pub type Dependencies { dependents: Map<Service, List<Service>> = Map() }

pub fn Dependencies.new() -> Dependencies {
  claim every a: Service {
    every b: Service { not result.needs(a, b) }
  }

  Dependencies {}
}

pub spec fn Dependencies.needs(self, service: Service, needed: Service) -> Bool {
  @dependents.get(needed) is some(dependents) and dependents.has(service)
}

pub fn Dependencies.add(edit self, service: Service, needs: Service) {
  claim every a: Service {
    every b: Service {
      @needs(a, b) == ((old self).needs(a, b) or (a == service and b == needs))
    }
  }

  @dependents.get_or_insert(needs, []).push(service)
}

// Returns what every service needs, apart from these.
pub fn Dependencies.without(self, gone: Set<Service>) -> Dependencies {
  claim every a: Service {
    every b: Service { result.needs(a, b) == (@needs(a, b) and not gone.has(a)) }
  }

  var remaining = Map<Service, List<Service>>()
  for needed, dependents in @dependents {
    invariant every a: Service {
      every b: Service {
        (remaining.get(b) is some(left) and left.has(a))
          == (not _rest.has(b) and @needs(a, b) and not gone.has(a))
      }
    }

    remaining[needed] = dependents.filter(service => not gone.has(service))
  }

  Dependencies { dependents: remaining }
}

// Returns the services that need this one directly. One may be there twice.
pub fn Dependencies.dependents_of(self, needed: Service) -> List<Service> {
  claim every service: Service { result.has(service) == @needs(service, needed) }

  @dependents.get(needed) else []
}

pub spec fn Dependencies.ties(self, service: Service) -> Bool {
  any other: Service { @needs(service, other) or @needs(other, service) }
}

// Returns those of these services that need nothing, and that nothing needs.
pub fn Dependencies.untied(self, services: Set<Service>) -> Set<Service> {
  claim every service: Service {
    result.has(service) == (services.has(service) and not @ties(service))
  }

  var tied = Set<Service>()
  for needed, dependents in @dependents {
    invariant every service in tied { services.has(service) and @ties(service) }
    invariant every a: Service {
      every b: Service {
        if @needs(a, b) and not _rest.has(b) {
          tied.has(a) == services.has(a) and tied.has(b) == services.has(b)
        }
      }
    }

    prove if dependents.first() is some(first) { @needs(first, needed) }
    prove every service in dependents { @needs(service, needed) }
    if services.has(needed) and not dependents.is_empty() { tied.add(needed) }
    tied.extend(dependents.filter(service => services.has(service)))
  }

  services.difference(tied)
}

// A lapse of one subscription.
pub data Threat { service: Service, lapse: Lapse }

// Why a service stops. `chain` leads from the subscription that lapses to that service.
pub data Stop { threat: Threat, chain: List<Service> }

pub fn Stop.day(self) -> Day { @threat.lapse.renewal.stops }

pub type Stops = Map<Service, Stop>

pub spec fn stops_by(stops: Stops, service: Service, day: Day) -> Bool {
  stops.get(service) is some(stop) and stop.day() <= day
}

spec fn Dependencies.leads(self, chain: [Service], from: Service, to: Service) -> Bool {
  chain.first() == from
    and chain.last() == to
    and every i in 1..chain.size { @needs(chain[i], chain[i - 1]) }
}

pub spec fn Dependencies.explains(self, stop: Stop, service: Service) -> Bool {
  @leads(stop.chain, stop.threat.service, service)
}

// Records the stop and returns true, unless the service already stops by then.
fn bring_forward(edit stops: Stops, service: Service, stop: Stop) -> Bool {
  if stops.get(service) is some(known) and known.day() <= stop.day() { return false }
  stops[service] = stop
  true
}

// Returns every service that these threats would stop, each with the threat that reaches it first.
pub fn Dependencies.stops(self, threats: [Threat]) -> Stops {
  // A service never outlasts its own lapse, or something that it depends on.
  claim every threat in threats { stops_by(result, threat.service, threat.lapse.renewal.stops) }
  claim every needed, stop in result {
    every service: Service {
      if @needs(service, needed) { stops_by(result, service, stop.day()) }
    }
  }

  // Nothing stops without a real lapse, and a real chain of dependencies that leads to it.
  claim every service, stop in result { threats.has(stop.threat) and @explains(stop, service) }

  var stops = Map<Service, Stop>(), pending = List<Service>()
  for threat in threats {
    invariant every service, _ in stops { pending.has(service) }

    stop = Stop { threat, chain: [threat.service] }
    if bring_forward(edit stops, threat.service, stop) { pending.push(threat.service) }
  }

  while pending.pop() is some(needed) {
    invariant every other, stop in stops { pending.has(other) or @has_spread(stops, other, stop) }

    cause = copy (stops.get(needed) else panic("only a service that stops is pending"))
    dependents = @dependents.get(needed) else continue
    for at, service in dependents {
      invariant stops.get(needed) == cause
      invariant every done in dependents[..at] { stops_by(stops, done, cause.day()) }
      invariant every other, stop in stops {
        other == needed or pending.has(other) or @has_spread(stops, other, stop)
      }

      stop = Stop { threat: cause.threat, chain: (copy cause.chain) + [service] }
      if bring_forward(edit stops, service, stop) { pending.push(service) }
    }
  }

  stops
}

spec fn Dependencies.has_spread(self, stops: Stops, needed: Service, stop: Stop) -> Bool {
  every service: Service {
    if @needs(service, needed) { stops_by(stops, service, stop.day()) }
  }
}

// Whether this is the earliest renewal date of any of the threats that would stop the service.
pub spec fn Dependencies.is_first_due(self, day: Day, service: Service, threats: [Threat]) -> Bool {
  (any threat in threats {
    threat.lapse.renewal.due == day
      and any chain: List<Service> { @leads(chain, threat.service, service) }
  })
    and every threat in threats {
      every chain: List<Service> {
        if @leads(chain, threat.service, service) { day <= threat.lapse.renewal.due }
      }
    }
}

fn Threat.without_grace(self) -> Threat {
  renewal = Renewal { ..@lapse.renewal, stops: @lapse.renewal.due }
  Threat { service: @service, lapse: Lapse { ..@lapse, renewal } }
}

// Returns what would stop when, if no grace period could be counted on.
pub fn Dependencies.stops_without_grace(self, threats: [Threat]) -> Stops {
  claim every service, stop in result { @is_first_due(stop.day(), service, threats) }

  stops = @stops(threats.map(threat => threat.without_grace()))
  prove every threat in threats {
    every chain: List<Service> {
      every service: Service {
        if @leads(chain, threat.service, service) {
          stops_by(stops, service, threat.lapse.renewal.due)
        }
      }
    }
  } by {
    spreads_along(self, stops, chain, threat.lapse.renewal.due)
  }

  stops
}

proof fn spreads_along(dependencies: Dependencies, stops: Stops, chain: [Service], day: Day) {
  require every needed, stop in stops { dependencies.has_spread(stops, needed, stop) }
  require chain.size > 0 and stops_by(stops, chain[0], day)
  require every i in 1..chain.size { dependencies.needs(chain[i], chain[i - 1]) }
  claim stops_by(stops, chain[chain.size - 1], day)

  if chain.size > 1 {
    spreads_along(dependencies, stops, chain[..chain.size - 1], day)
  }
}

// If a chain leads to a service that isn't gone, and nothing that stays needs what is, then none of
// the chain is gone.
pub proof fn chain_stays(dependencies: Dependencies, gone: Set<Service>, chain: [Service]) {
  require every a: Service {
    every b: Service {
      if dependencies.needs(a, b) and gone.has(b) { gone.has(a) }
    }
  }

  require chain.size > 0 and not gone.has(chain[chain.size - 1])
  require every i in 1..chain.size { dependencies.needs(chain[i], chain[i - 1]) }
  claim every i in 0..chain.size { not gone.has(chain[i]) }

  if chain.size > 1 { chain_stays(dependencies, gone, chain[..chain.size - 1]) }
}

// Whatever explains a stop makes the service stop by then.
pub proof fn explained_stop_happens(
  dependencies: Dependencies,
  threats: [Threat],
  service: Service,
  stop: Stop,
) {
  require threats.has(stop.threat) and dependencies.explains(stop, service)
  claim if dependencies.stops(threats) returns stops { stops_by(stops, service, stop.day()) }

  if dependencies.stops(threats) returns stops {
    spreads_along(dependencies, stops, stop.chain, stop.day())
  }
}

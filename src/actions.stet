// Turns the lapses into a list of things to do.
import ./billing { Card, Repeat, Terms }
import ./days { Day }
import ./dependencies { Stop, Stops, Threat, stops_by }
import ./inventory { Charge, Inventory, is_sound }
import ./services { Provider, Service }

// A card that both providers hold has to be replaced at each.
pub type Remedy = replace_card(Provider, Card) | renew(Service)

// Reminder mail that stops while there's still a lapse for it to warn of.
pub data LostReminders { mail: Service, stop: Stop, about: List<Service> }

// `saves` is what would stop if every other action were taken and this one weren't.
pub data Rescue { remedy: Remedy, threats: List<Threat>, saves: Stops }

// Empty unless it pays for something that never renews by itself. There's more than one only if the
// host lists a plan twice.
pub fn Rescue.repeats(self) -> List<Repeat> {
  if @remedy is :renew(_) { @threats.filter_map(threat => threat.lapse.repeat) } else { [] }
}

pub type Task = rescue(Rescue) | move(LostReminders) | turn_off(Service, then_stops: Day)

pub data Action { deadline: Day, task: Task }

// Whether its subscription would have stopped again by this day, if it were paid only once.
pub fn Action.wears_off_by(self, day: Day) -> Bool {
  @task is :rescue(rescue) and rescue.repeats().any(repeat => repeat.stops <= day)
}

// A new card mends every lapse that the old one's expiry causes at that provider. A payment by hand
// mends any other lapse of that one subscription.
spec fn Remedy.mends(self, threat: Threat) -> Bool {
  match self {
    :replace_card(provider, card) => threat.lapse.cause == :card_expired(card)
      and (provider is :registrar) == (threat.service.kind is :domain)
    :renew(service) => threat.service == service and threat.lapse.cause is not :card_expired(_)
  }
}

fn remedy_for(threat: Threat) -> Remedy {
  claim every remedy: Remedy {
    if is_sound(threat) { remedy.mends(threat) == (remedy == result) }
  }

  match threat.lapse.cause {
    :card_expired(card) => :replace_card(threat.service.kind.provider, card)
    :not_automatic | :no_card | :charge_missed(_) => :renew(threat.service)
  }
}

spec fn is_prevented(threat: Threat, action: Action) -> Bool {
  action.task is :rescue(rescue)
    and rescue.threats.has(threat)
    and action.deadline <= threat.lapse.deadline()
}

// A rescue holds just the real lapses that its remedy mends, and is due on the first's deadline.
spec fn is_exact_rescue(action: Action, threats: [Threat]) -> Bool {
  action.task is :rescue(rescue)
    and (every threat: Threat {
      rescue.threats.has(threat) == (threats.has(threat) and rescue.remedy.mends(threat))
    })
    and (every threat in rescue.threats { action.deadline <= threat.lapse.deadline() })
    and any threat in rescue.threats { action.deadline == threat.lapse.deadline() }
}

spec fn Action.has_remedy(self, remedy: Remedy) -> Bool {
  @task is :rescue(rescue) and rescue.remedy == remedy
}

// Whether this reminder mail, which stops on this day, would still have a lapse to warn of.
spec fn is_lost(inventory: Inventory, mail: Service, day: Day) -> Bool {
  any threat in inventory.threats {
    inventory.reminds(mail, threat.service) and day <= threat.lapse.renewal.stops
  }
}

// A move names the mail's real stop and just the subscriptions that the mail is about. It's due by
// the earliest renewal of any lapse that would stop the address.
spec fn is_exact_move(action: Action, inventory: Inventory, stops: Stops) -> Bool {
  action.task is :move(lost)
    and stops.get(lost.mail) == lost.stop
    and is_lost(inventory, lost.mail, lost.stop.day())
    and inventory.dependencies.is_first_due(action.deadline, lost.mail, inventory.threats)
    and action.deadline <= lost.stop.day()
    and every service: Service {
      lost.about.has(service) == inventory.reminds(lost.mail, service)
    }
}

spec fn Action.moves(self, mail: Service) -> Bool { @task is :move(lost) and lost.mail == mail }

// It's due by the charge, and promises no day of service that this renewal would have paid for.
spec fn Action.turns_off(self, charge: Charge) -> Bool {
  @task is :turn_off(service, then_stops)
    and service == charge.service
    and @deadline <= charge.charged
    and then_stops <= charge.stops
}

// Both of its dates are those of an unwanted charge for its service.
spec fn is_exact_turn_off(action: Action, unwanted: [Charge]) -> Bool {
  action.task is :turn_off(service, then_stops)
    and (any charge in unwanted {
      charge.service == service and charge.charged == action.deadline
    })
    and any charge in unwanted { charge.service == service and charge.stops == then_stops }
}

// Returns every action, in date order. The inventory is of what's kept, and `unwanted` has the
// charges for what's let go.
pub fn needed(inventory: Inventory, unwanted: [Charge] = []) -> List<Action> {
  claim every i in 1..result.size { result[i - 1].deadline <= result[i].deadline }

  // Every lapse has an action, which is due in time and lists all that the lapse would stop.
  claim every threat in inventory.threats {
    any action in result { is_prevented(threat, action) }
  }

  claim every action in result {
    if action.task is :rescue(rescue) {
      rescue.saves == inventory.dependencies.stops(rescue.threats)
    }
  }

  // No action takes credit for a lapse that it doesn't mend, and none is listed twice.
  claim every action in result {
    action.task is not :rescue(_) or is_exact_rescue(action, inventory.threats)
  }

  claim every remedy: Remedy { result.count(action => action.has_remedy(remedy)) <= 1 }

  // Nothing that an action is said to save has stopped before that action is due.
  claim every action in result {
    if action.task is :rescue(rescue) {
      every _, stop in rescue.saves { action.deadline <= stop.day() }
    }
  }

  // Reminders are to be moved if they'd be lost, and only then, and before their address stops.
  claim every mail, stop in inventory.stops() {
    if is_lost(inventory, mail, stop.day()) {
      any action in result { action.moves(mail) }
    }
  }

  claim every action in result {
    action.task is not :move(_) or is_exact_move(action, inventory, inventory.stops())
  }

  // Every unwanted charge is turned off in time, and no other is.
  claim every charge in unwanted {
    any action in result { action.turns_off(charge) }
  }

  claim every action in result {
    action.task is not :turn_off(_, _) or is_exact_turn_off(action, unwanted)
  }

  var actions = rescues(inventory) + moves(inventory, inventory.stops()) + turn_offs(unwanted)
  actions.sort_by(action => action.deadline)
  actions
}

// Once a charge has failed, the renewal is due before the day on which that was found out. So it's
// overdue, and no last day can hide it.
pub proof fn a_failed_charge_is_overdue(
  kept: Inventory,
  unwanted: [Charge],
  service: Service,
  terms: Terms,
  read_on: Day,
) {
  require terms.payment is :automatic(_)
  require terms.renewal(0) is some(next) and next.charged < read_on
  require every lapse in terms.lapses(read_on) { kept.threats.has(Threat { service, lapse }) }

  claim if needed(kept, unwanted) returns actions {
    any action in actions {
      action.has_remedy(:renew(service)) and action.deadline < read_on
    }
  }
}

fn rescue_by(remedy: Remedy, threats: List<Threat>, inventory: Inventory) -> Action {
  first = threats.min_by(threat => threat.lapse.deadline()) else panic("a group isn't empty")
  rescue = Rescue { remedy, threats, saves: inventory.dependencies.stops(threats) }
  Action { deadline: first.lapse.deadline(), task: :rescue(rescue) }
}

fn rescues(inventory: Inventory) -> List<Action> {
  claim every threat in inventory.threats {
    any action in result { is_prevented(threat, action) }
  }

  claim every action in result { is_exact_rescue(action, inventory.threats) }
  claim every action in result {
    action.task is :rescue(rescue)
      and rescue.saves == inventory.dependencies.stops(rescue.threats)
      and every _, stop in rescue.saves { action.deadline <= stop.day() }
  }

  claim every remedy: Remedy { result.count(action => action.has_remedy(remedy)) <= 1 }

  var actions = List<Action>()
  groups = inventory.threats.group_by(threat => remedy_for(threat))
  for remedy, threats in groups {
    // The prover can find this by itself, but only after a long search.
    invariant every threat in inventory.threats {
      _rest.has(remedy_for(threat)) or any action in actions { is_prevented(threat, action) }
    }

    invariant every other: Remedy {
      actions.count(action => action.has_remedy(other)) <= if _rest.has(other) { 0 } else { 1 }
    }

    action = rescue_by(remedy, threats, inventory)
    prove is_exact_rescue(action, inventory.threats)

    // This shortens that search too.
    prove every threat in inventory.threats {
      remedy_for(threat) != remedy or is_prevented(threat, action)
    }

    actions.push(action)
  }

  actions
}

// A tie counts, since that's what happens to the reminders for a domain that go to that domain.
fn moves(inventory: Inventory, stops: Stops) -> List<Action> {
  proved require every service, stop in stops {
    inventory.threats.has(stop.threat) and inventory.dependencies.explains(stop, service)
  }

  claim every action in result { is_exact_move(action, inventory, stops) }
  claim every mail, stop in stops {
    if is_lost(inventory, mail, stop.day()) {
      any action in result { action.moves(mail) }
    }
  }

  var actions = List<Action>()
  without_grace = inventory.dependencies.stops_without_grace(inventory.threats)
  for mail, about in inventory.reminders {
    invariant every action in actions { is_exact_move(action, inventory, stops) }
    invariant every other, stop in stops {
      if is_lost(inventory, other, stop.day()) and not _rest.has(other) {
        any action in actions { action.moves(other) }
      }
    }

    stop = stops.get(mail) else continue
    is_still_needed = inventory.threats.any(threat => {
      threat.lapse.renewal.stops >= stop.day() and about.has(threat.service)
    })

    if is_still_needed {
      lost = LostReminders { mail, stop, about: about.keys() }
      earliest = without_grace.get(mail) else panic("the same services stop, with or without grace")
      actions.push(Action { deadline: earliest.day(), task: :move(lost) })
    }
  }

  actions
}

// A plan only has two charges if the host lists it twice.
fn turn_offs(unwanted: [Charge]) -> List<Action> {
  claim every charge in unwanted {
    any action in result { action.turns_off(charge) }
  }

  claim every action in result { is_exact_turn_off(action, unwanted) }

  var actions = List<Action>()
  for service, charges in unwanted.group_by(charge => charge.service) {
    first = charges.min_by(charge => charge.charged) else panic("a group isn't empty")
    shortest = charges.min_by(charge => charge.stops) else panic("a group isn't empty")
    actions.push(Action { deadline: first.charged, task: :turn_off(service, shortest.stops) })
  }

  actions
}

// The position of an action that saves a service, and the day that it would otherwise stop on.
data Saver { at: Int, stops: Day }

pub type Savers { by_service: Map<Service, List<Saver>> }

pub spec fn Savers.is_needed(self, at: Int, service: Service, day: Day) -> Bool {
  @by_service.get(service) is some(savers)
    and any saver in savers { saver.at == at and saver.stops <= day }
}

// Whether the service would have stopped by this day, without the action at this position.
spec fn stops_without(actions: [Action], at: Int, service: Service, day: Day) -> Bool {
  actions.get(at) is some(action)
    and action.task is :rescue(rescue)
    and stops_by(rescue.saves, service, day)
}

pub fn Savers.of(actions: [Action]) -> Savers {
  claim every i: Int {
    every s: Service {
      every day: Day {
        result.is_needed(i, s, day) == stops_without(actions, i, s, day)
      }
    }
  }

  var savers = Savers { by_service: Map() }
  for at, action in actions {
    invariant every i: Int {
      every s: Service {
        every day: Day {
          savers.is_needed(i, s, day) == (i < at and stops_without(actions, i, s, day))
        }
      }
    }

    :rescue(rescue) = action.task else continue
    for service, stop in rescue.saves {
      invariant every i: Int {
        every s: Service {
          every day: Day {
            savers.is_needed(i, s, day)
              == ((i < at or (i == at and not _rest.has(s))) and stops_without(actions, i, s, day))
          }
        }
      }

      savers.by_service.get_or_insert(service, []).push(Saver { at, stops: stop.day() })
    }
  }

  savers
}

// Returns the positions of the actions that it takes to keep the service running on this day.
pub fn Savers.needed_on(self, service: Service, day: Day) -> List<Int> {
  claim every at: Int { result.has(at) == @is_needed(at, service, day) }

  savers = @by_service.get(service) else return []
  savers.filter(saver => saver.stops <= day).map(saver => saver.at)
}

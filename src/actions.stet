// Turns the lapses into a list of things to do.
import ./billing { Card }
import ./days { Day }
import ./dependencies { Stop, Stops, Threat }
import ./inventory { Inventory, is_sound }
import ./services { Provider, Service }

// A card that both providers hold has to be replaced at each.
pub type Remedy = replace_card(Provider, Card) | renew(Service)

// Reminder mail that stops while there's still a lapse for it to warn of.
pub data LostReminders { mail: Service, stop: Stop, about: List<Service> }

// `saves` is what would stop if every other action were taken and this one weren't.
pub data Rescue { remedy: Remedy, threats: List<Threat>, saves: Stops }

pub type Task = rescue(Rescue) | move(LostReminders)

pub data Action { deadline: Day, task: Task }

// A new card mends every lapse that the old one's expiry causes at that provider. A payment by hand
// mends any other lapse of that one subscription.
spec fn Remedy.mends(self, threat: Threat) -> Bool {
  match self {
    :replace_card(provider, card) => threat.lapse.cause == :card_expired(card)
      and (provider is :registrar) == (threat.service.kind is :domain)
    :renew(service) => threat.service == service and threat.lapse.cause is not :card_expired(_)
  }
}

fn remedy_for(threat: Threat) -> Remedy {
  claim every remedy: Remedy {
    if is_sound(threat) { remedy.mends(threat) == (remedy == result) }
  }

  match threat.lapse.cause {
    :card_expired(card) => :replace_card(threat.service.kind.provider, card)
    :not_automatic | :no_card | :charge_missed(_) => :renew(threat.service)
  }
}

spec fn is_prevented(threat: Threat, action: Action) -> Bool {
  action.task is :rescue(rescue)
    and rescue.threats.has(threat)
    and action.deadline <= threat.lapse.deadline()
}

// A rescue holds just the real lapses that its remedy mends, and is due on the first's deadline.
spec fn is_exact_rescue(action: Action, threats: [Threat]) -> Bool {
  action.task is :rescue(rescue)
    and (every threat: Threat {
      rescue.threats.has(threat) == (threats.has(threat) and rescue.remedy.mends(threat))
    })
    and (every threat in rescue.threats { action.deadline <= threat.lapse.deadline() })
    and any threat in rescue.threats { action.deadline == threat.lapse.deadline() }
}

spec fn Action.has_remedy(self, remedy: Remedy) -> Bool {
  @task is :rescue(rescue) and rescue.remedy == remedy
}

// Returns every action, in date order.
pub fn needed(inventory: Inventory) -> List<Action> {
  claim every i in 1..result.size { result[i - 1].deadline <= result[i].deadline }

  // Every lapse has an action, which is due in time and lists all that the lapse would stop.
  claim every threat in inventory.threats {
    any action in result { is_prevented(threat, action) }
  }

  claim every action in result {
    if action.task is :rescue(rescue) {
      rescue.saves == inventory.dependencies.stops(rescue.threats)
    }
  }

  // No action takes credit for a lapse that it doesn't mend, and none is listed twice.
  claim every action in result {
    action.task is :move(_) or is_exact_rescue(action, inventory.threats)
  }

  claim every remedy: Remedy { result.count(action => action.has_remedy(remedy)) <= 1 }

  // Nothing that an action is said to save has stopped before that action is due.
  claim every action in result {
    if action.task is :rescue(rescue) {
      every _, stop in rescue.saves { action.deadline <= stop.day() }
    }
  }

  var actions = rescues(inventory)
  for lost in lost_reminders(inventory) {
    actions.push(Action { deadline: lost.stop.threat.lapse.renewal.due, task: :move(lost) })
  }

  actions.sort_by(action => action.deadline)
  actions
}

fn rescue_by(remedy: Remedy, threats: List<Threat>, inventory: Inventory) -> Action {
  first = threats.min_by(threat => threat.lapse.deadline()) else panic("a group isn't empty")
  rescue = Rescue { remedy, threats, saves: inventory.dependencies.stops(threats) }
  Action { deadline: first.lapse.deadline(), task: :rescue(rescue) }
}

fn rescues(inventory: Inventory) -> List<Action> {
  claim every threat in inventory.threats {
    any action in result { is_prevented(threat, action) }
  }

  claim every action in result { is_exact_rescue(action, inventory.threats) }
  claim every action in result {
    action.task is :rescue(rescue)
      and rescue.saves == inventory.dependencies.stops(rescue.threats)
      and every _, stop in rescue.saves { action.deadline <= stop.day() }
  }

  claim every remedy: Remedy { result.count(action => action.has_remedy(remedy)) <= 1 }

  var actions = List<Action>()
  groups = inventory.threats.group_by(threat => remedy_for(threat))
  for remedy, threats in groups {
    invariant every other: Remedy {
      actions.count(action => action.has_remedy(other)) <= if _rest.has(other) { 0 } else { 1 }
    }

    action = rescue_by(remedy, threats, inventory)
    prove is_exact_rescue(action, inventory.threats)
    actions.push(action)
  }

  actions
}

// A tie counts, since that's what happens to the reminders for a domain that go to that domain.
fn lost_reminders(inventory: Inventory) -> List<LostReminders> {
  stops = inventory.stops()
  inventory.reminders.filter_map((mail, about) => {
    stop = try stops.get(mail)
    is_still_needed = inventory.threats.any(threat => {
      threat.lapse.renewal.stops >= stop.day() and about.has(threat.service)
    })

    if is_still_needed { LostReminders { mail, stop, about: about.keys() } } else { none }
  })
}

// For each service, the position of each action that saves it, and the day that it would stop on.
pub type Savers { by_service: Map<Service, List<(Int, Day)>> }

pub fn Savers.of(actions: [Action]) -> Savers {
  var by_service = Map<Service, List<(Int, Day)>>()
  for at, action in actions {
    :rescue(rescue) = action.task else continue
    for service, stop in rescue.saves {
      by_service.get_or_insert(service, []).push((at, stop.day()))
    }
  }

  Savers { by_service }
}

// Returns the positions of the actions that it takes to keep the service running on this day.
pub fn Savers.needed_on(self, service: Service, day: Day) -> List<Int> {
  (@by_service.get(service) else return []).filter(saver => saver.1 <= day).map(saver => saver.0)
}

// Turns the lapses into a list of things to do.
import ./billing { Card }
import ./days { Day }
import ./dependencies { Stop, Stops, Threat }
import ./inventory { Inventory }
import ./services { Provider, Service }

// A card that both providers hold has to be replaced at each.
pub type Remedy = replace_card(Provider, Card) | renew(Service)

// Reminder mail that stops while there's still a lapse for it to warn of.
pub data LostReminders { mail: Service, stop: Stop, about: List<Service> }

// `saves` is what would stop if every other action were taken and this one weren't.
pub data Rescue { remedy: Remedy, threats: List<Threat>, saves: Stops }

pub type Task = rescue(Rescue) | move(LostReminders)

pub data Action { deadline: Day, task: Task }

fn remedy_for(threat: Threat) -> Remedy {
  match threat.lapse.cause {
    :card_expired(card) => :replace_card(threat.service.kind.provider, card)
    :not_automatic | :no_card | :charge_missed(_) => :renew(threat.service)
  }
}

spec fn is_prevented(threat: Threat, action: Action) -> Bool {
  action.task is :rescue(rescue)
    and rescue.threats.has(threat)
    and action.deadline <= threat.lapse.deadline()
}

// Returns every action, in date order.
pub fn needed(inventory: Inventory) -> List<Action> {
  claim every i in 1..result.size { result[i - 1].deadline <= result[i].deadline }

  // Every lapse has an action, which is due in time and lists all that the lapse would stop.
  claim every threat in inventory.threats {
    any action in result { is_prevented(threat, action) }
  }

  claim every action in result {
    if action.task is :rescue(rescue) {
      rescue.saves == inventory.dependencies.stops(rescue.threats)
    }
  }

  var actions = List<Action>()
  for remedy, threats in inventory.threats.group_by(threat => remedy_for(threat)) {
    first = threats.min_by(threat => threat.lapse.deadline()) else panic("a group isn't empty")
    rescue = Rescue { remedy, threats, saves: inventory.dependencies.stops(threats) }
    actions.push(Action { deadline: first.lapse.deadline(), task: :rescue(rescue) })
  }

  for lost in lost_reminders(inventory) {
    actions.push(Action { deadline: lost.stop.threat.lapse.renewal.due, task: :move(lost) })
  }

  actions.sort_by(action => action.deadline)
  actions
}

// A tie counts, since that's what happens to the reminders for a domain that go to that domain.
fn lost_reminders(inventory: Inventory) -> List<LostReminders> {
  stops = inventory.stops()
  inventory.reminders.filter_map((mail, about) => {
    stop = try stops.get(mail)
    is_still_needed = inventory.threats.any(threat => {
      threat.lapse.renewal.stops >= stop.day() and about.has(threat.service)
    })

    if is_still_needed { LostReminders { mail, stop, about: about.keys() } } else { none }
  })
}

// For each service, the position of each action that saves it, and the day that it would stop on.
pub type Savers { by_service: Map<Service, List<(Int, Day)>> }

pub fn Savers.of(actions: [Action]) -> Savers {
  var by_service = Map<Service, List<(Int, Day)>>()
  for at, action in actions {
    :rescue(rescue) = action.task else continue
    for service, stop in rescue.saves {
      by_service.get_or_insert(service, []).push((at, stop.day()))
    }
  }

  Savers { by_service }
}

// Returns the positions of the actions that it takes to keep the service running on this day.
pub fn Savers.needed_on(self, service: Service, day: Day) -> List<Int> {
  (@by_service.get(service) else return []).filter(saver => saver.1 <= day).map(saver => saver.0)
}

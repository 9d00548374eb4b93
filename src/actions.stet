// Turns the lapses into a list of things to do.
import ./billing { Card }
import ./days { Day }
import ./dependencies { Dependencies, Stops, Threat }
import ./services { Provider, Service }

// A card that both providers hold has to be replaced at each.
pub type Remedy = replace_card(Provider, Card) | renew(Service)

// `saves` is what would stop if every other action were taken and this one weren't.
pub data Action { remedy: Remedy, deadline: Day, threats: List<Threat>, saves: Stops }

fn remedy_for(threat: Threat) -> Remedy {
  match threat.lapse.cause {
    :card_expired(card) => :replace_card(threat.service.kind.provider, card)
    :not_automatic | :no_card | :charge_missed(_) => :renew(threat.service)
  }
}

// Returns one action for each remedy, in date order.
pub fn needed(threats: [Threat], dependencies: Dependencies) -> List<Action> {
  claim every i in 1..result.size { result[i - 1].deadline <= result[i].deadline }

  // Every lapse has an action, which is due in time and lists all that the lapse would stop.
  claim every threat in threats {
    any action in result {
      action.threats.has(threat) and action.deadline <= threat.lapse.deadline()
    }
  }

  claim every action in result { action.saves == dependencies.stops(action.threats) }

  var actions = List<Action>()
  for remedy, group in threats.group_by(threat => remedy_for(threat)) {
    first = group.min_by(threat => threat.lapse.deadline()) else panic("a group isn't empty")
    saves = dependencies.stops(group)
    actions.push(Action { remedy, deadline: first.lapse.deadline(), threats: group, saves })
  }

  actions.sort_by(action => action.deadline)
  actions
}

// For each service, the position of each action that saves it, and the day that it would stop on.
pub type Savers { by_service: Map<Service, List<(Int, Day)>> }

pub fn Savers.of(actions: [Action]) -> Savers {
  var by_service = Map<Service, List<(Int, Day)>>()
  for at, action in actions {
    for service, stop in action.saves {
      by_service.get_or_insert(service, []).push((at, stop.day()))
    }
  }

  Savers { by_service }
}

// Returns the positions of the actions that it takes to keep the service running on this day.
pub fn Savers.needed_on(self, service: Service, day: Day) -> List<Int> {
  (@by_service.get(service) else return []).filter(saver => saver.1 <= day).map(saver => saver.0)
}

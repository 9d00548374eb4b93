// Decides what will stop, what's let go, what to do about the rest, and what couldn't be checked.
import ./accounts { Snapshot }
import ./actions { Action }
import ./days
import ./decisions { Decisions }
import ./dependencies { Stops }
import ./gaps { Gap, is_about }
import ./inventory { Inventory }
import ./keeping { StillNeeded }
import ./services { Service }
import ./sources { Source }

// What came of the drop lines.
pub type Drops =
  | counted(List<StillNeeded>)  // The list says why any dropped service has to be kept.
  | held_back                   // Something is dropped, but too little is known to let it go.

pub type Forecast {
  pub readonly sources: [Source],
  pub readonly now: Moment,
  // The services that a third company hosts.
  pub readonly elsewhere: Set<Service>,
  // What stops if nothing is done, whether it's kept or let go. So no drop changes a date.
  pub readonly stops: Stops,
  pub readonly drops: Drops,
  pub readonly let_go: Set<Service>,
  // In date order. They save what's kept, and turn off the renewals of what's let go.
  pub readonly actions: List<Action>,
  // What couldn't be checked, apart from what's let go.
  pub readonly gaps: Set<Gap>,
}
  claim has_each_provider_once(@sources)

  // Whatever is kept and would stop has an action that's due by then.
  claim every service, stop in @stops {
    @let_go.has(service) or any action in @actions { action.deadline <= stop.day() }
  }

pub spec fn has_each_provider_once(sources: [Source]) -> Bool {
  every i in 0..sources.size {
    every j in 0..i { sources[i].provider != sources[j].provider }
  }
}

pub fn Forecast.of(
  sources: [Source],
  now: Moment,
  decisions: Decisions = Decisions {},
) -> Forecast {
  proved require has_each_provider_once(sources)

  spec all = Inventory.of(snapshots_in(sources), decisions, days.of(now))

  claim result.sources == sources and result.now == now
  claim result.stops == all.stops() and result.elsewhere == all.elsewhere

  // What's missing may need anything, so nothing is let go without all of both accounts.
  claim keeping.can_let_go(all, result.let_go)
  claim if any source in sources {
    source.knowledge is :nothing(_, _) | :partial(_, _, _)
      or (source.knowledge is :last_known(saved, _) and any entry in saved.subscriptions {
        entry.product is :domain(_) and entry.account_address is none
      })
  } {
    result.let_go.is_empty()
  } else {
    result.let_go == keeping.let_go(all)
  }

  claim result.actions == actions.needed(
    all.without(result.let_go),
    all.charges.filter(charge => result.let_go.has(charge.service)),
  )
  claim every gap in all.gaps { is_about(gap, result.let_go) or result.gaps.has(gap) }

  inventory = Inventory.of(snapshots_in(sources), decisions, days.of(now))

  var let_go = Set<Service>(), drops = Drops.counted([])
  if sources.all(source => shows_every_need(source)) {
    let_go = keeping.let_go(inventory)
    drops = :counted(keeping.still_needed(inventory, let_go))
  } else if not inventory.dropped.is_empty() {
    drops = :held_back
  }

  // Whatever lapse stops a kept service is a kept subscription's, and so has an action.
  prove every stop: dependencies.Stop {
    every service: Service {
      if inventory.dependencies.explains(stop, service) and not let_go.has(service) {
        not let_go.has(stop.threat.service)
      }
    }
  } by {
    dependencies.chain_stays(inventory.dependencies, let_go, stop.chain)
  }

  elsewhere = copy inventory.elsewhere
  stops = inventory.stops()
  unwanted_charges = inventory.charges.filter(charge => let_go.has(charge.service))
  kept = inventory.without(let_go)
  actions = actions.needed(kept, unwanted_charges)
  Forecast { sources, now, elsewhere, stops, drops, let_go, actions, gaps: kept.gaps }
}

// Whether all that this provider's services need is known. If it isn't, any drop might cost one of
// them something, so none counts.
fn shows_every_need(source: Source) -> Bool {
  match source.knowledge {
    :current(_, _) => true
    // An earlier release saved domains without the account's address, which may need any service.
    :last_known(saved, _) => not saved.lacks_account_address()
    :partial(_, _, _) | :nothing(_, _) => false
  }
}

fn snapshots_in(sources: [Source]) -> List<Snapshot> {
  // Last known entries, and the good ones of a partial answer, count just as current ones do.
  claim every snapshot: Snapshot {
    result.has(snapshot) == any source in sources {
      source.knowledge is :current(known, _) | :partial(known, _, _) | :last_known(known, _)
        and known == snapshot
    }
  }

  sources.filter_map(source => source.snapshot())
}

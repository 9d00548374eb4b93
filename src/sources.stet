// Finds out what can be known of each provider's account.
import io
import json
import web
import ./accounts { Snapshot }
import ./host
import ./memory { Memory }
import ./registrar
import ./services { Provider }

// `why` says what kept the provider from being read.
pub type Knowledge =
  | current(Snapshot, save_failure: Text?)
  | last_known(Snapshot, why: Text)
  | nothing(why: Text, load_failure: Text?)

pub data Source { provider: Provider, knowledge: Knowledge }

pub fn Source.snapshot(self) -> Snapshot? {
  claim if @knowledge is :current(known, _) | :last_known(known, _) {
    result == known
  } else {
    result is none
  }

  match @knowledge {
    :current(snapshot, _) | :last_known(snapshot, _) => snapshot
    :nothing(_, _) => none
  }
}

fn fetch(provider: Provider, api: web.Client) -> Snapshot {
  // The snapshot is all that this provider answered.
  claim if succeeds {
    match provider {
      :registrar => registrar.subscriptions(api) returned result.subscriptions
      :host => host.subscriptions(api) returned result.subscriptions
    }
  }

  // The time is taken first, so that the entries never seem younger than they are.
  read_at = Clock.now()
  subscriptions = match provider {
    :registrar => registrar.subscriptions(api)
    :host => host.subscriptions(api)
  }

  Snapshot { read_at, subscriptions }
}

fn recall(provider: Provider, memory: Memory, why: Str) -> Knowledge {
  saved = memory.load(provider) catch e { return :nothing(why, load_failure: "{e}") }
  :last_known(saved else return :nothing(why, load_failure: none), why)
}

spec fn has_entries(saved: Snapshot?) -> Bool {
  saved is some(known) and not known.subscriptions.is_empty()
}

// Returns none if an empty list can be believed, since it would replace no entries. A damaged file
// has none to lose, but one that the disk won't give may have.
fn instead_of_empty(provider: Provider, memory: Memory) -> Knowledge? {
  why = "it listed nothing. If the account really is empty, remove {memory.file(provider)}"
  saved = try (memory.load(provider) catch e {
    return match e {
      json.Error(_) => none
      io.Error(failure) => :nothing(why, load_failure: "{failure}")
    }
  })

  if saved.subscriptions.is_empty() { none } else { :last_known(saved, why) }
}

fn learn(provider: Provider, api: web.Client, memory: Memory) -> Knowledge {
  // The last known entries are only ever replaced by a whole answer from the same provider.
  claim before Memory.save(_, saved_as, saved, _) {
    any fetch(asked, _) returned fetched { asked == saved_as and fetched == saved }
  }

  // An empty list is only saved once the file has been seen to have no entries to lose.
  claim before Memory.save(_, _, saved, _) {
    not saved.subscriptions.is_empty()
      or Memory.load(memory, provider) failed json.Error { .. }
      or any Memory.load(_, loaded_as) returned loaded {
        loaded_as == provider and not has_entries(loaded)
      }
  }

  // Any other whole answer is listed as current, and saved. If saving it fails, that's reported.
  claim fetch(provider, api) called
  claim after fetch(_, _) returned fetched {
    if result is :current(listed, save_failure) {
      listed == fetched
        and Memory.save(memory, provider, fetched) called
        and (save_failure is none) == (Memory.save(memory, provider, fetched) returned _)
    } else {
      fetched.subscriptions.is_empty()
        and (Memory.load(memory, provider) failed io.Error { .. }
          or (result is :last_known(known, _) and not known.subscriptions.is_empty()))
    }
  }

  // Entries are current only if they were just read. Otherwise they're what was saved, if any were.
  claim match result {
    :current(listed, _) => fetch(provider, api) returned listed
    :last_known(listed, _) => Memory.load(memory, provider) returned some(listed)
    :nothing(_, none) => Memory.load(memory, provider) returned none
    :nothing(_, some(_)) => Memory.load(memory, provider) failed _
  }

  claim every Memory.load(_, _) returned loaded {
    if loaded is some(saved) and (not saved.subscriptions.is_empty() or fetch failed _) {
      result is :last_known(listed, _) and listed == saved
    }
  }

  // The turn is taken before the provider is asked, so answers are saved in the order they came.
  claim before fetch(asked, _) { Memory.wait_for_turn(memory, asked) called }

  turn = memory.wait_for_turn(provider)
  snapshot = fetch(provider, api) catch e { return recall(provider, memory, e.operator_message()) }
  if snapshot.subscriptions.is_empty() and instead_of_empty(provider, memory) is some(kept) {
    return kept
  }

  memory.save(provider, snapshot, turn) catch e { return :current(snapshot, save_failure: "{e}") }
  :current(snapshot, save_failure: none)
}

pub fn consult(provider: Provider, api: web.Client, memory: Memory) -> Source {
  claim result.provider == provider and learn(provider, api, memory) returned result.knowledge

  Source { provider, knowledge: learn(provider, api, memory) }
}

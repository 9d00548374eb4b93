// Finds out what can be known of each provider's account.
import error
import io
import json
import web
import ./accounts { Snapshot }
import ./entries { Entries, Unreadable }
import ./host
import ./memory { Memory }
import ./registrar
import ./services { Provider }

// `why` says what kept the provider from being read. `partial` has the good entries of an answer
// that had malformed ones too, and is only used if there are no last known entries.
pub type Knowledge =
  | current(Snapshot, save_failure: Text?)
  | partial(Snapshot, List<Unreadable>, load_failure: Text?)
  | last_known(Snapshot, why: Text)
  | nothing(why: Text, load_failure: Text?)

pub data Source { provider: Provider, knowledge: Knowledge }

pub fn Source.snapshot(self) -> Snapshot? {
  claim if @knowledge is :current(known, _) | :partial(known, _, _) | :last_known(known, _) {
    result == known
  } else {
    result is none
  }

  match @knowledge {
    :current(snapshot, _) | :partial(snapshot, _, _) | :last_known(snapshot, _) => snapshot
    :nothing(_, _) => none
  }
}

data Answer { snapshot: Snapshot, unreadable: List<Unreadable> }

fn fetch(provider: Provider, api: web.Client) -> Answer {
  // That's all that this provider answered.
  claim if succeeds {
    all = Entries { good: result.snapshot.subscriptions, unreadable: result.unreadable }
    match provider {
      :registrar => registrar.subscriptions(api) returned all
      :host => host.subscriptions(api) returned all
    }
  }

  // The time is taken first, so that the entries never seem younger than they are.
  read_at = Clock.now()
  listed = match provider {
    :registrar => registrar.subscriptions(api)
    :host => host.subscriptions(api)
  }

  Answer {
    snapshot: Snapshot { read_at, subscriptions: listed.good },
    unreadable: listed.unreadable,
  }
}

// The library's own words for a redirect are meant for a programmer.
fn why_unread(provider: Provider, failure: error.Error) -> Text {
  if failure.code[..] is not "301" | "302" | "303" | "307" | "308" {
    return failure.operator_message()
  }

  "it answered with a redirect ({failure.code}), and redirects aren't followed, so check "
    + provider.url_variable
}

fn recall(provider: Provider, memory: Memory, why: Str) -> Knowledge {
  saved = memory.load(provider) catch e { return :nothing(why, load_failure: "{e}") }
  :last_known(saved else return :nothing(why, load_failure: none), why)
}

spec fn has_entries(saved: Snapshot?) -> Bool {
  saved is some(known) and not known.subscriptions.is_empty()
}

// Returns none if an empty list can be believed, since it would replace no entries. A damaged file
// has none to lose, and there's no file under a plain file. One that the disk won't give may have
// some.
fn instead_of_empty(provider: Provider, memory: Memory) -> Knowledge? {
  why = "it listed nothing. If the account really is empty, remove {memory.file(provider)}"
  saved = try (memory.load(provider) catch e {
    return match e {
      json.Error(_) => none
      io.Error(failure) if failure.reason is :not_folder => none
      io.Error(failure) => :nothing(why, load_failure: "{failure}")
    }
  })

  if saved.subscriptions.is_empty() { none } else { :last_known(saved, why) }
}

// Chooses between the last known entries and an answer that has malformed ones.
fn recall_or_salvage(provider: Provider, memory: Memory, answer: Answer, why: Str) -> Knowledge {
  Answer { snapshot, unreadable } = answer
  saved = memory.load(provider) catch e { return :partial(snapshot, unreadable, "{e}") }
  if saved is some(known) and not known.subscriptions.is_empty() { return :last_known(known, why) }
  :partial(snapshot, unreadable, load_failure: none)
}

fn learn(provider: Provider, api: web.Client, memory: Memory) -> Knowledge {
  // The last known entries are only ever replaced by a whole answer from the same provider.
  claim before Memory.save(_, saved_as, saved, _) {
    any fetch(asked, _) returned fetched {
      asked == saved_as and fetched.snapshot == saved and fetched.unreadable.is_empty()
    }
  }

  // An empty list is only saved once the file has been seen to have no entries to lose.
  claim before Memory.save(_, _, saved, _) {
    not saved.subscriptions.is_empty()
      or Memory.load(memory, provider) failed json.Error { .. }
      or Memory.load(memory, provider) failed io.Error { reason: :not_folder, .. }
      or any Memory.load(_, loaded_as) returned loaded {
        loaded_as == provider and not has_entries(loaded)
      }
  }

  // Any other whole answer is listed as current, and saved. If saving it fails, that's reported.
  // The good entries of a partial one only give way to last known entries.
  claim fetch(provider, api) called
  claim after fetch(_, _) returned fetched {
    match result {
      :current(listed, save_failure) => listed == fetched.snapshot
        and Memory.save(memory, provider, listed) called
        and (save_failure is none) == (Memory.save(memory, provider, listed) returned _)
      :partial(_, _, _) => not fetched.unreadable.is_empty()
      :last_known(known, _) => has_entries(known)
        and (fetched.snapshot.subscriptions.is_empty() or not fetched.unreadable.is_empty())
      :nothing(_, _) => fetched.snapshot.subscriptions.is_empty()
        and fetched.unreadable.is_empty()
        and Memory.load(memory, provider) failed io.Error { .. }
    }
  }

  // Entries are current only if they were just read. Otherwise they're what was saved, if any were.
  claim match result {
    :current(listed, _) => fetch(provider, api) returned Answer { snapshot: listed, unreadable: [] }
    :partial(snapshot, unreadable, _) => Memory.load(memory, provider) called
      and fetch(provider, api) returned Answer { snapshot, unreadable }
    :last_known(listed, _) => Memory.load(memory, provider) returned some(listed)
    :nothing(_, none) => Memory.load(memory, provider) returned none
    :nothing(_, some(_)) => Memory.load(memory, provider) failed _
  }

  claim every Memory.load(_, _) returned loaded {
    if loaded is some(saved) and (not saved.subscriptions.is_empty() or fetch failed _) {
      result is :last_known(listed, _) and listed == saved
    }
  }

  // The turn is taken before the provider is asked, so answers are saved in the order they came.
  claim before fetch(asked, _) { Memory.wait_for_turn(memory, asked) called }

  turn = memory.wait_for_turn(provider)
  answer = fetch(provider, api) catch e { return recall(provider, memory, why_unread(provider, e)) }
  if answer.unreadable.first() is some(first) {
    return recall_or_salvage(provider, memory, answer, first.refusal)
  }

  snapshot = answer.snapshot
  if snapshot.subscriptions.is_empty() and instead_of_empty(provider, memory) is some(kept) {
    return kept
  }

  memory.save(provider, snapshot, turn) catch e { return :current(snapshot, save_failure: "{e}") }
  :current(snapshot, save_failure: none)
}

pub fn consult(provider: Provider, api: web.Client, memory: Memory) -> Source {
  claim result.provider == provider and learn(provider, api, memory) returned result.knowledge

  Source { provider, knowledge: learn(provider, api, memory) }
}

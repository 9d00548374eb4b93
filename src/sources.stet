// Finds out what can be known of each provider's account.
import error
import io
import json
import web
import ./accounts { Snapshot }
import ./entries { Entries, Unreadable }
import ./host
import ./memory { Memory }
import ./registrar
import ./services { Provider }

// `why` says what kept the provider from being read. `partial` has the good entries of an answer
// that had malformed ones too, and is only used if there are no last known entries.
pub type Knowledge =
  | current(Snapshot, save_failure: Text?)
  | partial(Snapshot, List<Unreadable>, load_failure: Text?)
  | last_known(Snapshot, why: Text)
  | nothing(why: Text, load_failure: Text?)

pub data Source { provider: Provider, knowledge: Knowledge }

pub fn Source.snapshot(self) -> Snapshot? {
  claim if @knowledge is :current(known, _) | :partial(known, _, _) | :last_known(known, _) {
    result == known
  } else {
    result is none
  }

  match @knowledge {
    :current(snapshot, _) | :partial(snapshot, _, _) | :last_known(snapshot, _) => snapshot
    :nothing(_, _) => none
  }
}

data Answer { snapshot: Snapshot, unreadable: List<Unreadable> }

fn fetch(provider: Provider, api: web.Client) -> Answer {
  // That's all that this provider answered.
  claim if succeeds {
    all = Entries { good: result.snapshot.subscriptions, unreadable: result.unreadable }
    match provider {
      :registrar => registrar.subscriptions(api) returned all
      :host => host.subscriptions(api) returned all
    }
  }

  // The time is taken first, so that the entries never seem younger than they are.
  read_at = Clock.now()
  listed = match provider {
    :registrar => registrar.subscriptions(api)
    :host => host.subscriptions(api)
  }

  Answer {
    snapshot: Snapshot { read_at, subscriptions: listed.good },
    unreadable: listed.unreadable,
  }
}

// The library's own words for a redirect are meant for a programmer.
fn why_unread(provider: Provider, failure: error.Error) -> Text {
  if failure.code[..] is not "301" | "302" | "303" | "307" | "308" {
    return failure.operator_message()
  }

  "it answered with a redirect ({failure.code}), and redirects aren't followed, so check "
    + provider.url_variable
}

// What a provider's file turned out to hold. Each Text says why it couldn't be loaded.
type Saved =
  | entries(Snapshot)
  | no_entries(Snapshot)
  | missing
  | lost(Text)  // It's damaged, or its folder is under a plain file, so it has no entries to lose.
  | out_of_reach(Text)  // The disk won't give it, so it may have entries.

fn recall(provider: Provider, memory: Memory) -> Saved {
  loaded = memory.load(provider) catch e {
    return match e {
      json.Error(_) | io.Error { reason: :not_folder, .. } => :lost("{e}")
      io.Error(_) => :out_of_reach("{e}")
    }
  }

  snapshot = loaded else return :missing
  if snapshot.subscriptions.is_empty() { :no_entries(snapshot) } else { :entries(snapshot) }
}

fn Saved.load_failure(self) -> Text? {
  match self {
    :lost(failure) | :out_of_reach(failure) => failure
    :entries(_) | :no_entries(_) | :missing => none
  }
}

// How a provider's answer fell short of a whole list with entries in it.
type Shortfall = unread | empty(Snapshot) | malformed(Answer)

// Chooses between what was saved and what the provider gave. The first arm that fits is the rule.
fn choose(take shortfall: Shortfall, take saved: Saved, why: Str) -> Knowledge {
  load_failure = saved.load_failure()
  match (shortfall, saved) {
    // Last known entries only ever give way to a whole list that has others.
    (_, :entries(known)) => :last_known(known, why)

    // With no answer, it's still worth knowing that the account was empty.
    (:unread, :no_entries(known)) => :last_known(known, why)
    (:unread, :missing | :lost(_) | :out_of_reach(_)) => :nothing(why, load_failure)

    // An empty list will be saved if it's believed, so it mustn't be able to replace any entries.
    (:empty(_), :out_of_reach(_)) => :nothing(why, load_failure)
    (:empty(listed), :no_entries(_) | :missing | :lost(_)) => :current(listed, save_failure: none)

    // A part of a list is never saved, so it can be used whatever is wrong with the file.
    (:malformed(answer), _) => :partial(answer.snapshot, answer.unreadable, load_failure)
  }
}

spec fn has_entries(saved: Snapshot?) -> Bool {
  saved is some(known) and not known.subscriptions.is_empty()
}

fn learn(provider: Provider, api: web.Client, memory: Memory) -> Knowledge {
  // The last known entries are only ever replaced by a whole answer from the same provider.
  claim before Memory.save(_, saved_as, saved, _) {
    any fetch(asked, _) returned fetched {
      asked == saved_as and fetched.snapshot == saved and fetched.unreadable.is_empty()
    }
  }

  // An empty list is only saved once the file has been seen to have no entries to lose.
  claim before Memory.save(_, _, saved, _) {
    not saved.subscriptions.is_empty()
      or Memory.load(memory, provider) failed json.Error { .. }
      or Memory.load(memory, provider) failed io.Error { reason: :not_folder, .. }
      or any Memory.load(_, loaded_as) returned loaded {
        loaded_as == provider and not has_entries(loaded)
      }
  }

  // Any other whole answer is listed as current, and saved. If saving it fails, that's reported.
  // The good entries of a partial one only give way to last known entries.
  claim fetch(provider, api) called
  claim after fetch(_, _) returned fetched {
    match result {
      :current(listed, save_failure) => listed == fetched.snapshot
        and Memory.save(memory, provider, listed) called
        and (save_failure is none) == (Memory.save(memory, provider, listed) returned _)
      :partial(_, _, _) => not fetched.unreadable.is_empty()
      :last_known(known, _) => has_entries(known)
        and (fetched.snapshot.subscriptions.is_empty() or not fetched.unreadable.is_empty())
      :nothing(_, _) => fetched.snapshot.subscriptions.is_empty()
        and fetched.unreadable.is_empty()
        and Memory.load(memory, provider) failed io.Error { .. }
    }
  }

  // Entries are current only if they were just read. Otherwise they're what was saved, if any were.
  claim match result {
    :current(listed, _) => fetch(provider, api) returned Answer { snapshot: listed, unreadable: [] }
    :partial(snapshot, unreadable, _) => Memory.load(memory, provider) called
      and fetch(provider, api) returned Answer { snapshot, unreadable }
    :last_known(listed, _) => Memory.load(memory, provider) returned some(listed)
    :nothing(_, none) => Memory.load(memory, provider) returned none
    :nothing(_, some(_)) => Memory.load(memory, provider) failed _
  }

  claim every Memory.load(_, _) returned loaded {
    if loaded is some(saved) and (not saved.subscriptions.is_empty() or fetch failed _) {
      result is :last_known(listed, _) and listed == saved
    }
  }

  // The turn is taken before the provider is asked, so answers are saved in the order they came.
  claim before fetch(asked, _) { Memory.wait_for_turn(memory, asked) called }

  turn = memory.wait_for_turn(provider)
  answer = fetch(provider, api) catch e {
    return choose(:unread, recall(provider, memory), why_unread(provider, e))
  }

  if answer.unreadable.first() is some(first) {
    return choose(:malformed(answer), recall(provider, memory), first.refusal)
  }

  snapshot = answer.snapshot
  if snapshot.subscriptions.is_empty() {
    why = "it listed nothing. If the account really is empty, remove {memory.file(provider)}"
    chosen = choose(:empty(snapshot), recall(provider, memory), why)
    if chosen is not :current(_, _) { return chosen }
  }

  memory.save(provider, snapshot, turn) catch e { return :current(snapshot, save_failure: "{e}") }
  :current(snapshot, save_failure: none)
}

pub fn consult(provider: Provider, api: web.Client, memory: Memory) -> Source {
  claim result.provider == provider and learn(provider, api, memory) returned result.knowledge

  Source { provider, knowledge: learn(provider, api, memory) }
}

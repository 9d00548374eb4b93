// What is known of each provider's account.
import ./accounts { Snapshot }
import ./services { Provider }

pub type Knowledge = current(Snapshot) | nothing(why: Text)

pub data Source { provider: Provider, knowledge: Knowledge }

pub fn Source.snapshot(self) -> Snapshot? {
  match @knowledge {
    :current(snapshot) => snapshot
    :nothing(_) => none
  }
}

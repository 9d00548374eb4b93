// Keeps each provider's last complete answer, in a file of its own.
import io
import json
import settings
import ./accounts { Snapshot }
import ./services { Provider }

pub type Memory { folder: Path }

pub fn Memory.from_settings() -> Memory {
  folder = settings.path("LAPSE_DATA")
    else settings.path("XDG_STATE_HOME/lapse")
    else settings.path("HOME/.local/state/lapse")
    else fail settings.invalid("LAPSE_DATA", "neither it nor HOME is set")
  Memory { folder }
}

fn Memory.file(self, provider: Provider) -> Path { "{@folder}/{provider.name}.json" }

pub fn Memory.save(self, provider: Provider, snapshot: Snapshot) {
  io.make_private_folders(@folder)
  io.save_private(@file(provider), json.encode(snapshot))
}

// Returns none if nothing was ever saved. A damaged file is a failure.
pub fn Memory.load(self, provider: Provider) -> Snapshot? {
  saved = io.read(@file(provider)) catch io.Error { reason: :missing, .. } { return none }
  json.decode_saved<Snapshot>(saved)
}

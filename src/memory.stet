// Keeps each provider's last complete answer, in a file of its own.
import io
import json
import settings
import ./accounts { Snapshot }
import ./services { Provider }

pub type Memory { folder: Path }

pub fn Memory.from_settings() -> Memory {
  folder = settings.path("LAPSE_DATA")
    else settings.path("XDG_STATE_HOME/lapse")
    else settings.path("HOME/.local/state/lapse")
    else fail settings.invalid("LAPSE_DATA", "neither it nor HOME is set")
  Memory { folder }
}

fn Memory.file(self, provider: Provider) -> Path { "{@folder}/{provider.name}.json" }

pub fn Memory.save(self, provider: Provider, snapshot: Snapshot) {
  // The whole snapshot goes to the provider's own file, in one step, and no other file is changed.
  claim before io.save_private(path, saved) {
    path == @file(provider) and json.spells(saved, snapshot)
  }

  claim if succeeds { io.save_private returned _ }
  claim never uses files except [io.make_private_folders, io.save_private]

  io.make_private_folders(@folder)
  io.save_private(@file(provider), json.encode(snapshot))
}

// Returns none if nothing was ever saved. A damaged file is a failure.
pub fn Memory.load(self, provider: Provider) -> Snapshot? {
  claim before io.read(path, _) { path == @file(provider) }
  claim never uses files except [io.read]
  claim if succeeds and result is none { io.read failed io.Error { reason: :missing, .. } }
  claim if succeeds and result is not none { io.read returned _ }

  // What `save` wrote is read back as it was, with the time at which it was read.
  claim every io.read(_, _) returned saved {
    every snapshot: Snapshot {
      if json.spells(saved, snapshot) { succeeds and result == snapshot }
    }
  }

  saved = io.read(@file(provider)) catch io.Error { reason: :missing, .. } { return none }
  json.decode_saved<Snapshot>(saved)
}

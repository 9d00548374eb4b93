// Keeps each provider's last complete answer, in a file of its own.
import io
import json
import settings
import ./accounts { Snapshot }
import ./services { Provider }

pub type Memory { folder: Path }

pub fn Memory.from_settings() -> Memory {
  folder = settings.path("LAPSE_DATA")
    else settings.path("XDG_STATE_HOME/lapse")
    else settings.path("HOME/.local/state/lapse")
    else fail settings.invalid("LAPSE_DATA", "neither it nor HOME is set")
  Memory { folder }
}

pub fn Memory.file(self, provider: Provider) -> Path { "{@folder}/{provider.name}.json" }

// Runs take turns to read a provider and save its answer. Otherwise a slow one could put back
// entries that a later one had replaced. A turn lasts until it's dropped.
pub type Turn = held(io.Lock) | missed(io.Error)

// This gives up after a minute, so that a run that's stuck can't hold back another's report.
pub fn Memory.wait_for_turn(self, provider: Provider) -> Turn {
  claim if result is :held(_) { io.lock returned _ }
  claim never uses files except [io.make_private_folders, io.lock]

  io.make_private_folders(@folder) catch e { return :missed(e) }
  :held(io.lock("{@folder}/{provider.name}.lock", wait: 1m) catch e { return :missed(e) })
}

pub fn Memory.save(self, provider: Provider, snapshot: Snapshot, turn: Turn) {
  // The whole snapshot goes to the provider's own file, in one step, and no other file is changed.
  claim before io.save_private(path, saved) {
    turn is :held(_) and path == @file(provider) and json.spells(saved, snapshot)
  }

  claim if succeeds { io.save_private returned _ }
  claim never uses files except [io.save_private]

  if turn is :missed(reason) { fail reason }
  io.save_private(@file(provider), json.encode(snapshot))
}

// Returns none if nothing was ever saved. A damaged file is a failure.
pub fn Memory.load(self, provider: Provider) -> Snapshot? {
  claim before io.read(path, _) { path == @file(provider) }
  claim never uses files except [io.read]
  claim if succeeds and result is none { io.read failed io.Error { reason: :missing, .. } }
  claim if succeeds and result is not none { io.read returned _ }

  // What `save` wrote is read back as it was, with the time at which it was read.
  claim every io.read(_, _) returned saved {
    every snapshot: Snapshot {
      if json.spells(saved, snapshot) { succeeds and result == snapshot }
    }
  }

  saved = io.read(@file(provider)) catch io.Error { reason: :missing, .. } { return none }
  json.decode_saved<Snapshot>(saved)
}

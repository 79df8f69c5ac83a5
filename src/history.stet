// All that the program remembers between runs, and the folder that it's kept in.
import io
import json { Json }
import ./notices { Told }
import ./records { Records }

pub data History { records: Records, told: Told }

pub History is Json { is_saved = true }

pub data Damaged { reason: Text }

pub fn History.new() -> History { History { records: Records {}, told: Told.new() } }

// Returns none if nothing has been saved yet. A save replaces the file whole, so this needs no
// lock.
pub fn load(folder: Path) -> History? {
  saved = io.read("{folder}/history.json") catch io.Error { reason: :missing, .. } { return none }
  json.decode_saved<History>(saved) catch e { fail Damaged { reason: "{e}" } }
}

// The caller holds the folder's lock from its `load` until this returns.
pub fn save(folder: Path, history: History) {
  io.save("{folder}/history.json", json.encode(history))
}

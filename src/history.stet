// All that the program remembers between runs, and the folder that it's kept in.
import io
import json { Json }
import ./notices { Told }
import ./outbox
import ./records { Records }

pub data History { records: Records, told: Told, last_message: Size = 0 }

pub History is Json { is_saved = true }

pub data Damaged { reason: Text }

pub fn History.new() -> History { History { records: Records {}, told: Told.new() } }

// Returns none if nothing has been saved yet. A save replaces the file whole, so this needs no
// lock.
pub fn load(folder: Path) -> History? {
  // A history that can't be read is never taken for an empty one, which a run would then save.
  claim if succeeds and result is none { io.read failed io.Error { reason: :missing, .. } }

  saved = io.read("{folder}/history.json") catch io.Error { reason: :missing, .. } { return none }
  var history = json.decode_saved<History>(saved) catch e { fail Damaged { reason: "{e}" } }
  history.records.respell()
  history
}

fn save(folder: Path, history: History) {
  claim if succeeds { io.save returned _ }
  claim before io.save(_, contents, _) { json.spells(contents, history) }

  io.save("{folder}/history.json", json.encode(history))
}

// Nothing that's remembered is left out of the file.
pub proof fn a_history_reads_back(history: History) {
  claim json.decode_saved<History>(json.encode(history)) == history
}

// The history as one run has changed it, with the messages that tell owners of the changes.
pub data Change { history: History, messages: List<Text> }

// One run's turn to change the history. It holds the folder's lock until it's dropped.
pub type Turn { folder: Path, _lock: io.Lock }

// This makes the folder if it's missing, in order to lock it.
pub fn wait_for_turn(folder: Path) -> Turn {
  io.make_folders(folder)
  Turn { folder, _lock: io.lock("{folder}/") }
}

// Saves all of a change or none of it. It has to be a change to a history that was loaded in this
// turn. If a run was cut short, this also releases any messages that it had committed.
pub fn commit(turn: Turn, take change: Change) {
  claim if succeeds { save returned _ }

  // A run that succeeds has released its drafts.
  claim if succeeds {
    last save(_, saved) returned _
      and last outbox.settle(_, number) returned _
      and number == saved.last_message
  }

  Change { history, messages } = take change
  mail: Path = "{turn.folder}/outbox"

  // The last run may have been killed before it made its save durable.
  io.sync(turn.folder)
  outbox.settle(mail, history.last_message)

  last_message = outbox.draft(mail, history.last_message, messages)
  save(turn.folder, History { ..history, last_message })
  outbox.settle(mail, last_message)
}

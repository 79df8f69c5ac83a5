// Puts owners' messages in a folder, each exactly once, whenever a run may crash.
//
// A message is first written as a hidden draft. Saving the history commits the drafts, by recording
// the last one's number, and only then are they renamed into view. Since a rename takes the draft
// away, a message can't come back after someone has sent it on and removed it.
must only panic explicitly

import io

// Writes a draft of each message, and returns the number for the history to record.
pub fn draft(outbox: Path, last_committed: Size, messages: [Text]) -> Size {
  // A history that was restored from a backup is behind, and mustn't overwrite unsent messages.
  waiting = io.list_names(outbox).filter_map(name => number_in(name, "", ".txt"))
  var number = max(last_committed, waiting.max() else 0)
  for message in messages {
    number = Size.of(number + 1) else fail io.error("{outbox}/{number}.txt", :invalid)
    io.save("{outbox}/.{number.zero_pad(6)}.draft", message)
  }

  number
}

// Releases the drafts that were committed, and removes those of a run that never saved its history.
pub fn settle(outbox: Path, last_committed: Size) {
  io.make_folders(outbox)
  for name in io.list_names(outbox) {
    number = number_in(name, ".", ".draft") else continue
    if number <= last_committed {
      io.rename("{outbox}/{name}", "{outbox}/{number.zero_pad(6)}.txt")
    } else {
      io.remove("{outbox}/{name}")
    }
  }
}

fn number_in(name: Str, prefix: Str, suffix: Str) -> Size? {
  digits = try name.strip_prefix(prefix)?.strip_suffix(suffix)
  Size.of(try digits.parse_digits(10))
}

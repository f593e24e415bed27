// How the tests poll a volume, check the answer and put it in words.
import whatchanged { Change, Cursor, Patterns, Snapshot, Volume }

pub const no_patterns: Patterns = Patterns.parse("") catch _ { panic("no line is bad") }

// Returns the changes since a cursor that mustn't get a rescan.
pub fn polled(
  volume: Volume,
  cursor: Cursor,
  folder: Str = "",
  ignoring: Patterns = no_patterns,
) -> List<Change> {
  match volume.changes_since(cursor, folder, ignoring) {
    :rescan(reason) => panic("a rescan, because {reason}")
    :changes(changes, next) => {
      expect next == volume.cursor()
      changes
    }
  }
}

// Returns the changes since a scan. They have to turn that scan into a present one, and leave
// nothing for the next poll.
pub fn exact_changes(
  volume: Volume,
  seen: Snapshot,
  folder: Str = "",
  ignoring: Patterns = no_patterns,
) -> List<Change> {
  changes = polled(volume, seen.cursor, folder, ignoring)
  var listing = copy seen.listing
  whatchanged.apply(edit listing, changes)
  expect Snapshot { listing, cursor: volume.cursor() } == volume.scan(folder, ignoring)
  expect polled(volume, volume.cursor(), folder, ignoring) == []
  changes
}

pub fn described(changes: [Change]) -> List<Text> { changes.map(change => "{change}") }

// Returns the exact changes since a scan in one line, such as "deleted a, edited b".
pub fn answer(
  volume: Volume,
  seen: Snapshot,
  folder: Str = "",
  ignoring: Patterns = no_patterns,
) -> Text {
  described(exact_changes(volume, seen, folder, ignoring)).join(", ")
}

// The net changes that a poll reports.
//
// The changes in a list happen all at once, since no order would do for two folders that swapped
// names. Each path that's deleted or moved from is an old one, and each other path is a new one.

import ./listing { Entry, Stamp }

// `deleted` and `moved` cover all that was beneath a folder, apart from what has a `deleted` or a
// `moved` of its own. `created` covers one path. A file that was moved and written has two changes.
pub type Change = deleted(Text) | moved(Text, Text) | created(Text, Entry) | edited(Text, Stamp)

Change is Shown {
  fn text(self) -> Text {
    match self {
      :deleted(path) => "deleted {path}"
      :moved(from, to) => "moved {from} -> {to}"
      :created(path, :folder) => "created {path}/"
      :created(path, :file(_)) => "created {path}"
      :edited(path, _) => "edited {path}"
    }
  }
}

# Notes

## Open questions
None.

## Rules that must always hold
1. With any patterns or none, my old listing accepts the changes that a poll reports, and then is
   exactly what a scan with those patterns gives now.
2. I'm never told about a file that was created and deleted between two polls.
3. If my cursor's records have been overwritten, I'm always asked to rescan. If they're all still
   there, I never am.
4. A save that goes through a temporary file reads just as a direct write of the saved file would,
   however often that file is saved or moved between two polls. README.md says what counts as one.
   The exception is any new file, temporary or unrelated, that takes a name which another file has
   left since the cursor, as the steps can't tell that from a save of the other file. So removing a
   stale `t`, saving `a` through `t` and renaming it reads "deleted a, moved t -> b, edited b".
5. A poll costs the same on a huge tree as on a small one, for the same changes, and neither a scan
   nor a poll costs more for untouched files in folders that stay ignored. The exception is a moved
   folder, which is looked into as far as my patterns could treat its old and new paths differently.
   That's judged by what's left of each pattern as it's written, since an exact answer can take
   exponential time.
6. The change record never takes more room than it was last given.
7. A call that's refused changes nothing.
8. Nothing that my patterns ignore is ever in my listing or reported to me, and nothing else is left
   out of my listing.
9. No pattern makes a call hang.
10. The record's size only decides whether I get a rescan. Changing it never changes a file, a folder
    or a stamp, and a poll's changes are the ones that I'd have got if it had always been large
    enough.
11. If two stamps are equal, so are the contents, within the checksum's limit, whatever images were
    mounted in between.
12. If each path in my listing has its folder listed, that's still so after applying any changes.

## Other rules that a user would notice
- Up to 255 bytes of the newest records wait in a buffer on their way to the area, and count as being
  in it.
- The watched folder is a path, and not one particular folder, since build tools often replace a
  folder with a new one of the same name.
- A watched path with no folder at it has an empty listing. So a folder can be watched before it
  exists, and when it goes, what it held is reported as deleted.
- A file that ends up where another was at the cursor is an edit there, and never a move. So moving
  `a` over `b` is "deleted a, edited b", two files that swap names are two edits, and a backup that's
  left by a save of a file that hasn't moved is a creation.
- A folder that's deleted or moved out, and replaced by a new one of the same name, isn't reported
  itself. What the two hold is compared by name, and each difference is a change. So moving out a
  folder of 100,000 files and making an empty one is 100,000 deletions.
- If a folder moves away, and something in it is put back at its old path, that's reported as a move
  to the same path, since it would otherwise go along with the folder.
- A poll lists deletions, then moves, creations and edits, each in the byte order of their paths.
- `apply` looks for missing folders last, so it names any other misfit first. A path that goes along
  with a moved folder needs its own folder listed too. One that stays where it is isn't looked at.
- Names are compared byte for byte, and have no limit on size. There are no links. In a path, empty
  names and `.` are skipped, and `..` is refused, before any other fault of that path or a rescan.
- `remove_all` goes a level at a time from the deepest, and through each level's folders in the same
  order as it does their files, from the last name to the first.
- A record that's larger than the whole area is allowed. Every earlier cursor then gets a rescan.
- A cursor that's forged to point inside a record may get `:damaged` or a wrong answer. If nothing
  beneath the watched folder has changed since, it may just be told so.
- In a pattern, only `**` itself is any number of folders. Other runs of stars, as in `***` or `a**`,
  are one `*`.
- In a set, a `-` that isn't between the two ends of a range is itself. So is a `]` outside a set.
  Leading spaces, and tabs anywhere, are part of a pattern. A byte order mark that starts the text
  isn't.
- A set with a backward range, such as `[z-a]`, is accepted, and that range holds no characters. So
  `[!z-a]` matches any one.
- Only a name that's written as `.` or `..` makes a pattern bad. `\.` is accepted and matches nothing,
  as in git.
- A backup that's ignored, and still there at the poll, doesn't count as removed, just as one outside
  the watched folder doesn't. So with `*~`, moving `a` to `b`, `b` to `b~` and writing a new `b` reads
  "deleted a, created b". If `b~` is then removed, it's "moved a -> b, edited b".

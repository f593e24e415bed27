# whatchanged
This package tells a build tool what has changed beneath a folder, so that the tool doesn't have to
look through a hundred thousand files again. It reports net changes: a file that an editor saved
through a temporary file is one edit, and a file that came and went isn't mentioned. The work depends
on how much has changed, and not on how many files there are.

The files are on a *volume*, which is a file system that's simulated in memory. The package touches
no real disk, but it can give you the whole volume as bytes, called an *image*, and mount that later.

## How to watch a folder
The volume notes each operation in its *change record*. That's kept in a circular *area* of a size
that you choose, so the newest records overwrite the oldest. A tool uses it in three steps:

1. It *scans* the folder once. That gives a *listing*, which has every path beneath the folder, and a
   *cursor*, which marks that moment in the record.
2. Later it *polls*, which means asking for the changes since its cursor. It applies them to its
   listing, and keeps the new cursor that came with them for the next poll.
3. If the records since its cursor have been overwritten, the poll asks for a *rescan* instead, and
   the tool goes back to the first step.

To try it, make a project with `stet new watcher tool empty`. In that project, run
`stet add DIR local/whatchanged`, where DIR is this package's folder. Put this program in
src/main.stet, and run it with `stet run src/main.stet`. It prints `edited index.js`.

```stet
import local/whatchanged { Volume }

fn main() {
  var volume = Volume.new(1 << 20)  // The change record gets 1 MiB.
  volume.make_folders("app")
  volume.write("app/index.js", "one")
  var seen = volume.scan("app")  // This has a listing and a cursor.

  volume.write("app/index.js.tmp", "two")
  volume.move("app/index.js.tmp", "app/index.js")

  match volume.changes_since(seen.cursor, "app") {
    :changes(changes, next) => {
      for change in changes { Console.print("{change}") }  // edited index.js
      whatchanged.apply(edit seen.listing, changes)
      seen.cursor = next
    }
    :rescan(_) => seen = volume.scan("app")
  }
}
```

For a longer story, run `stet run demo/main.stet` in this package's folder.

## What you can rely on
SPEC.md makes three promises. One is proved, one is proved in part, and one is only tested.

| Promise | How it's checked |
|-|-|
| Applying the reported changes to the old listing gives exactly the current listing. | **This is only tested,** on random histories and on every short one in a small tree. |
| A file created and deleted between two polls is never reported. | **This is proved in part.** A poll never picks out such a file, if there has been no mount since its cursor was given. Polls across a mount, and turning what was picked out into the list that you get, are only tested. |
| A cursor whose records have been overwritten always gets a request to rescan. | **This is proved.** |

The last section, "What's proved and what's only tested", has the details.

## Limits
- **Files that trade many names can make a poll take many seconds in a large record.** In the worst
  case that's known, each of many new files takes a name that each of as many old files has left, and
  then all are removed and written again many times. That poll took 60 ms for 1 MiB of records and
  0.5 s for 4 MiB. It took 1.5 s for 8 MB, with 300 files of each sort, and 54 s for 68 MB, with 840.
  No everyday routine that was tried came near that.
- **Very long texts of patterns cost memory as well as time.** Patterns say which paths to ignore.
  These were tried on 100,000 files in 10,000 folders beneath `src`. With 50,000 lines like
  `/src/d12/f3.js`, a scan took 7 s, and the poll after moving `src` took 14 s. With 20,000 lines
  like `src/*/g12`, a scan took 18 s, and memory peaked at 2.5 GB. With 1,000 lines, no call took much
  over a second.
- **A size that's too large for memory ends the program.** `set_capacity(1 << 50)` stops with "The
  program ran out of memory". That can't be caught, so a volume that wasn't saved is lost.
- **An image holds the whole area,** so an empty volume with a record of 1 GiB writes 1 GiB.

The sections below give the limits of applying changes, of checksums and of recognizing saves.

## Calls
| Call | What it does |
|-|-|
| `Volume.new(capacity)` | Makes an empty volume whose change record has that many bytes. |
| `capacity()`, `set_capacity(capacity)` | Report the change record's size, and give it a new one. |
| `write`, `read`, `entry`, `make_folders`, `move`, `remove`, `remove_all` | Work on paths, and fail with `Refused`. `move` replaces its target as POSIX's rename does. |
| `scan(folder)` | Returns a cursor and a listing, which is a sorted map from each path beneath the folder to `:folder` or `:file(stamp)`. A *stamp* tells a file's versions apart, by a size, a revision and a checksum. |
| `changes_since(cursor, folder)` | Returns `:changes(list, next_cursor)` or `:rescan(reason)`. It keeps no state, so any number of tools can poll any folders. |
| `Patterns.parse(text)` | Reads patterns of paths to ignore, which `scan` and `changes_since` take as a last argument. It fails with `BadPattern`. |
| `whatchanged.apply(edit listing, changes)` | Brings a listing up to date. If the changes don't fit it, it fails with `Mismatch` and changes nothing. |
| `cursor()`, `"{cursor}"`, `Cursor.parse(text)` | Mark the present, and save a cursor and read it back. |
| `to_image()`, `Volume.from_image(bytes)` | Save and mount the volume with its change record. Cursors stay good. |

## Reading the changes
| Change | Means |
|-|-|
| `:deleted(old_path)` | It's gone, or has left the watched folder, with all that was beneath it. |
| `:moved(old_path, new_path)` | It moved, with all that was beneath it. |
| `:created(new_path, entry)` | This one path is new, or came from outside. |
| `:edited(new_path, stamp)` | The file was written, even with the same contents, or another took its place, as in a save through a temporary file. |

Paths start from the watched folder. A folder that's renamed or moved out is one change, whatever it
holds, but each path in a folder that's moved in from outside is a change of its own.

**The changes in a list happen all at once,** and not in order, since two folders may have swapped
names. What has its own `deleted` or `moved` doesn't go along with its folder. `apply` takes care of
that.

`apply` refuses a list, and names a path, if what's deleted, moved or edited isn't there, or a new
path is taken. It also does if a created or moved path would end up in a folder that isn't listed as
a folder, once all of the list's changes are made. The limit is that **a list that's for another
listing but fits this one is accepted,** such as a swap of two folders that's applied twice. So apply
each poll once, and skip none.

A rescan's reason is `:overwritten` if more was recorded since the cursor than the area holds, or
held at the time. It's `:unknown_cursor` if the cursor is from another volume, or from later than the
image that was mounted. `:damaged` takes a forged cursor or image. The whole volume shares the area.
Allow about 55 bytes for each save through a temporary file, and 25 for each new file, if names are
short. `remove_all` takes about 15 for each file or folder that goes.

## Stamps
Every write gives its file a new stamp, even with the same contents. A move or a mount keeps it. **If
two stamps are equal, so are the contents,** whatever images were mounted in between. Compare whole
stamps, since going back to an older image lets a revision be given again.

The limit is that the checksum, an XXH32 of the contents, misses about one accident in four billion,
and doesn't stop an attacker. The same goes for telling that a cursor is from another history.

A listing that was saved before stamps had a checksum needs one fresh scan. Images and cursors from
then are still good.

## Changing the record's size
`set_capacity` takes any size from 1 byte up, as often as you like. It records nothing, and saved
cursors carry over.

```stet
import local/whatchanged { Patterns, Volume }

fn main() {
  ignoring = Patterns.parse("node_modules/")
  var volume = Volume.new(1 << 20)
  volume.make_folders("app/node_modules")
  seen = volume.scan("app", ignoring)
  volume.write("app/a.js", "")

  volume.set_capacity(8 << 20)  // With 1 MiB, this install would bring on a rescan.
  for n in 0..75_000 { volume.write("app/node_modules/m{n}.js", "") }

  if volume.changes_since(seen.cursor, "app", ignoring) is :changes(changes, _) {
    for change in changes { Console.print("{change}") }  // created a.js
  }
}
```

- A smaller size overwrites at once what it doesn't reach, and gives back the room.
- **A larger size doesn't bring back what has been overwritten,** so grow the record before you need
  the room. A cursor that was already lost still gets `:rescan(:overwritten)`, even after a mount.
- The records that are kept are copied to a new area, so both areas are in memory during the call.
  Going from 1 MiB to 8 MiB takes 1 to 10 ms, however many files there are.
- An image keeps the size, and older images still mount. If a record grows after it has lost
  something, its images have a new format until it fills again, which older versions refuse.

## Saves
A save reads as a direct write would, however often the file is saved or moved between two polls. So
renaming `a.js` and saving it is "moved a.js -> b.js, edited b.js". The exception is when any new
file, temporary or unrelated, takes a name which another file has left since the cursor. A save may
then read otherwise, as the table below shows.

A save puts a file that's new since the cursor in the saved one's place, from anywhere on the volume,
in one of these ways:
- The new file is moved over the saved one.
- The saved one is removed, and the new one is written at its name or moved there.
- The saved one is moved aside, the new one is written at its name or moved there, and the one aside
  is removed. If it's still there at the poll, it's the old file and the other is a new one.

The steps can't always tell a save from an unrelated file that reuses a name, so the rule is that
**a new file that's the next to take a name which a file has left counts as its save, once that file
is removed.** If several have by then, and are still there, the latest counts. If none has, only the
name that it was removed from can still be taken. A file that has become one file's save is that
file from then on. The names that it left before it took any of that file's, such as a temporary one,
don't count as that file's. A name belongs to its folder, not to a later folder at the same path.
The files in a removed folder go one by one, from the last name to the first, after any deeper ones.

The limit is that contents and time aren't looked at, so an unrelated file can be taken for a save:

| Steps | Answer |
|-|-|
| Move `a` to `b`, remove `b`, and write an unrelated `b`. | moved a -> b, edited b |
| Move `a` to `b` and on to `c`, write an unrelated `b`, and remove `c`. | moved a -> b, edited b |
| The same, and then write `c`, meaning to save it. | moved a -> b, created c, edited b |
| Remove an old `t`, save `a` through a temporary `t`, and move `a` to `b`. | deleted a, moved t -> b, edited b |
| Move `a` to `b`, and write an unrelated `a`. Save `b` by removing it first, and remove `a`. | deleted a, created b |
| Move `a` to `b` and on to `c`. Save `c` by moving it aside, and write an unrelated `b` just before the one aside is removed. | moved a -> b, created c, edited b |

The changes still give exactly the current listing.

## Ignoring paths
Read a text of patterns once, and give the same ones to a scan and to the polls that follow it. They
make no difference to any other tool. To change them, scan again.

```stet
import local/whatchanged { Patterns, Volume }

fn main() {
  ignoring = Patterns.parse("node_modules/\n/src/gen\nlib/*.map")
  var volume = Volume.new(1 << 20)
  volume.make_folders("app/src/gen")
  for file in ["a.js", "a.map", "gen/x.js"] { volume.write("app/src/{file}", "") }
  seen = volume.scan("app", ignoring)  // This lists src, src/a.js and src/a.map.

  volume.make_folders("app/node_modules")
  volume.move("app/src", "app/lib")

  // deleted src/a.map, moved src -> lib, created lib/gen/, created lib/gen/x.js
  if volume.changes_since(seen.cursor, "app", ignoring) is :changes(changes, _) {
    for change in changes { Console.print("{change}") }
  }
}
```

Each line is a pattern, in git's form. One carriage return is dropped from its very end, and then its
trailing spaces, apart from one that's escaped. Any other carriage return is part of the pattern.
Empty lines, and those that start with `#`, are skipped.

| Pattern | Matches |
|-|-|
| `dist` | That name, at any depth. Case matters. |
| `/dist`, `src/gen` | That whole path, from the watched folder. The watched folder and those above it are never matched. |
| `dist/`, `src/gen/` | The same, but only folders. |
| `*.sw?`, `log[0-9_]` | Within a name, `*` is any run of characters, even none or a leading dot. `?` is one Unicode code point, and `[0-9_]` is one from that set. |
| `*.[!o]`, `v[^0-9]` | A set that starts with `!` or `^` is one code point that isn't in the rest of it. Elsewhere in a set, those two stand for themselves. |
| `\#*\#`, `\!x`, `w[\]]` | A backslash escapes the next character, which then stands for itself, also in a set. |
| `src/**/*.snap` | `**` as a whole name is any number of folders, even none. |
| `dist/**` | Everything inside the folder, but not the folder. |
| `!keep.log` | Brings a path back. The last pattern that matches decides, but all that's beneath an ignored folder stays ignored. |

`BadPattern` has the first bad `line`, counted from 1. A pattern is bad if it has:
- a backslash that isn't itself escaped, at its end or before a `/`
- a name that's empty, `.` or `..`
- a set that's unclosed, is empty like `[]` or `[!]`, or holds a `[` that isn't escaped, like
  `[[:digit:]]`

**An ignored path counts as outside the watched folder.**
- What moves to an ignored path is deleted, and what comes from one has come from outside.
- A moved folder is still one move. What that makes ignored is also deleted, at its old path, and
  what stops being ignored has come from outside.
- A save is recognized even if its temporary file or its backup is ignored.
- A folder that isn't ignored is listed even if all that it holds is.
- Ignored paths are still recorded, so an install can still fill the area and bring on a rescan.

## Speed
A poll's work depends on the records since the cursor, the changes that it reports, and the depth of
their paths. Without patterns, only a folder that arrives from outside, or is replaced by a new one,
is looked through. If nothing beneath the watched folder has changed, the records are checksummed but
not folded. `apply` takes time for each path that it changes. These polls were timed by
test/scale.stet:

| Since the cursor | 1,000 files | 100,000 files | 1,000,000 files |
|-|-:|-:|-:|
| One save through a temporary file | 0.2 µs | 0.2 µs | 0.2 µs |
| 100 such saves | 13 µs | 14 µs | 14 µs |
| 100 files renamed and then saved | 33 µs | 33 µs | 33 µs |
| 1,000 files created and deleted | 10 µs | 10 µs | 10 µs |
| A rename of the folder that has half the files | 0.2 µs | 0.2 µs | 0.2 µs |
| For comparison, a full scan | 0.1 ms | 8 ms | 93 ms |

Names that were chosen for their hashes don't change that, since a folder that they crowd goes over
to a seeded hash. test/crowded.stet times those.

bench/days.stet times working days in a project of 100,000 small files that three tools watch, with
saves, branch switches, builds, an install and a restart. A day takes about 130 ms. Memory peaks at
about 175 MB in the restart, when the benchmark holds two volumes and the image. Build it with
`stet build bench/days.stet -o tmp/days`.

### The cost of patterns
Neither a scan nor a poll looks through a folder that stays ignored, though a poll still reads its
records. So `dist/` is cheaper than `dist/**`, where each name directly in `dist` has to be tested.
Each name that's looked at is tested against the patterns that could apply in its folder. One test
usually takes about 7 ns, and at worst the pattern's length times the name's. The worst that's known
is 6 s, for a pattern of 50 KB and a name of 100 KB.

A moved folder is looked into only where what's left of the patterns differs between its two paths.
These were timed by hand, with 100,000 files in 10,000 folders beneath `src`, and `src` moved to `lib`:

| Patterns | What the poll looks at | Poll | Scan |
|-|-|-:|-:|
| None | Nothing | 0.3 µs | 10 ms |
| `*.log` and `/dist` | Nothing | 0.5 µs | 13 ms |
| `/src/gen` | Just `gen` | 0.9 µs | 11 ms |
| `src/**/*.snap` and `lib/**/*.snap` | Nothing | 0.9 µs | 12 ms |
| `src/**/*.snap` | All that isn't in an ignored folder | 10 ms | 12 ms |
| That, and 100 more like `*.log` | The same | 230 ms | 75 ms |

What's left of the patterns is compared as it's written. So `src/**/debug.log` has the folder looked
through even if `*.log` already covers it.

## What's proved and what's only tested
`stet prove --thorough` checks the proofs, and `stet test --thorough --scripts` runs the tests. Unless
a line says otherwise, a proof is about calls that return, and doesn't rule out a panic or a hang. A
*good* cursor is one that this volume has given since it was made or mounted.

### The changes are exact
It isn't proved that a poll's list of changes is right, even when it's empty. The tests compare polls
with whole listings after random histories, with and without mounts, and after every history of up
to four steps in one small tree. They also check that each change is needed.

These steps toward it are proved:
- A call that changes a file or a folder leaves a record, and a good cursor reads back exactly the
  records that came after it.
- Those records tell the truth about that moment: which files and folders there were, each one's
  name and parent, and which files still have the stamp that they had.
- A poll takes its shortcut, of answering "no changes" without going through the records, only if
  nothing beneath the watched folder has changed since a good cursor.
- Without patterns, once a poll has found the watched folder, it picks out every file beneath it
  that has been written since a good cursor, including new ones.
- A folder holds just the files and folders that name it as their parent, and no folders hold each
  other, even after mounting a forged image.

No proof covers a scan's listing, or finding a folder or a file by its name. None covers picking out
all the deletions, moves, new folders and files that come from outside, telling a creation from an
edit, or turning what was picked out into the list that you get.

### What came and went isn't reported
It's proved that a poll picks out only files and folders that were there at a good cursor or are
there now. It's only tested that the list you get has no others, and that files which come and go
make no difference to the rest of the answer, unless they take a name that another file has left.

### An overwritten cursor gets a rescan
All of this is proved:
- A poll answers `:rescan(:overwritten)` exactly when more bytes have been recorded since its cursor
  than the area holds, or held at the time.
- Until then, a good cursor gets changes, and never `:unknown_cursor` or `:damaged`, with any
  patterns and after any calls (proved.stet). The cursor that comes with them is good, and marks the
  present.
- A poll fails only if the folder's path has `..` in it.

It's only tested that a cursor from another history is refused. That rests on a CRC-64 of the records
and an XXH32 of each write, with the limit that's given under "Stamps".

### The other rules
**File operations.** It's proved that a write, move, removal or `make_folders` that's refused leaves
the volume as it was. What they do, and which they refuse, is only tested, against a plain map of
paths. Answers, cursors and images are also compared with those of the untuned version in
tests/plain, on random histories and over three of the benchmark's days.

**Applying changes.** It's proved that an `apply` that's refused leaves the listing with the same
paths and entries. It's also proved that if each path in a listing has its folder listed, that's still
so after any list's deletions, moves and creations. That its edits keep it so, that a list which fits
is accepted, and the listing that results are only tested, against a plain version.

**Saves.** It's only tested that saves are recognized. Polls are compared with a model of the words
under "Saves", after random histories that reuse names and every history of up to six steps on three
names. Random histories are also run with saves and with direct writes, and the polls have to agree.
That a save's original was there at the cursor is checked on every poll that follows one.

**Patterns.** It's proved that no text makes `Patterns.parse` panic or loop forever, and that it fails
just when some line is bad, and names the first. It's proved that testing a name against the patterns
always ends, and so does choosing which names to look at in a moved folder. The rest is only tested:
which lines are bad, how soon a test ends, that a whole scan or poll ends, that patterns leave out
just what they ignore, and that polls with them are exact. Scans are compared with a model of the
words under "Ignoring paths". The histories that check exactness, and those with saves and direct
writes, are also run with patterns.

**The record's size.** It's proved that only `set_capacity` changes the area's size, that it gives the
size that you ask for, and that it changes no file, folder or stamp, nor the present cursor. Giving
the present size is proved to change nothing at all. It's only tested that a smaller size gives back
the room, and that a poll's changes are the ones that an ample record would have given. For that,
random histories with changes of size, mounts and patterns are run beside a volume that loses nothing.

**Images and saved cursors.** It's proved that if an image mounts, it has the same records as the
volume that wrote it, the same size of area and the same cursors overwritten. It's also proved that no
input makes `Cursor.parse`, or the reader of one record, panic. It's only tested that an image mounts
at all and keeps the files, that a cursor reads back from its text and still gets its changes after a
mount, and that damaged or forged images cause no panic.

**Stamps.** It's only tested that equal stamps have equal contents, in random histories that go back
to older images.

**Time and memory.** Nothing about these is proved. The tests, and the scripts in test/, check that:
- A poll's time and memory don't grow with the tree. It's timed for files that are saved, for folders
  that are made, moved or replaced, for random histories, and for names with crowded hashes.
- A poll's time is in proportion to the records, for long repeats of short routines.
- A folder that stays ignored costs nothing, and a moved one isn't looked into needlessly.
- Applying a few changes, or changing the record's size, takes no longer with more files.
- A long name leaves no memory taken once it has gone.

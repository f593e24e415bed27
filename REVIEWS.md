# Reviews

## 2027-01-08, at 7aa769d
**No bug found.** These were tried through a caller that isn't committed:
- 26,910 random histories, with 1.6 million polls, against a separate model of the files, the
  patterns, `apply` and when a cursor is overwritten. They had five tools, watched folders that come
  and go, mounts, sizes from 1 byte up, and long, Unicode and NUL names. Every answer was exact.
- 3,000 random texts of patterns against git, which agreed. Of some chosen by hand, only `[b-a]`,
  `a/***/c` and `a**/c` differed, and they do what NOTES.md says.
- Polls after 20,000 and 200,000 renames, saves and log rotations; folders of that many files that
  are moved, replaced or ignored; 200,000 nested folders; 2.2 million files; and a 4.4 GB record
  through a mount. All were exact, and no poll took over 0.25 s.
- A size that just reaches a cursor and one that just doesn't, each then mounted and grown; an image
  from before `set_capacity`; and 20,000 images that were cut short, or altered and summed again.

### Gaps for the owner to decide
None of these goes against README.md, but each could hurt a user.
1. **After going back to an older image, a stamp can be given again.** Write `a`, and keep an image.
   Write "one" to `a`, and scan. Mount the image, and write "two" to `a`. The poll rightly asks for
   a rescan, but the new listing equals the old one, with the same size and revision. A tool that
   compares stamps after a rescan keeps what it built from "one". README.md doesn't warn of this.
2. **A cursor from another history can be accepted.** Take the same steps with "21694173" and
   "4893947", which share an XXH32. The poll gives no changes, and the listing keeps size 8 for a
   file of 7 bytes. README.md says that the checksums don't stop an attacker. Finding this pair
   took 400,000 tries.
3. **Reusing a name can make a save read unlike a direct write.** The listing stays exact.
   - Move `a` to `b`, and write an unrelated `a`. Save `b` by writing `t`, removing `b` and moving
     `t` there. Remove `a`. The answer is "deleted a, created b", where a direct write gives "moved
     a -> b, edited b". That follows "Saves" in README.md, but rule 4 in NOTES.md names only a
     temporary name as its exception.
   - Remove an old `t`, save `a` through `t`, and move `a` to `b`. That reads "deleted a, moved
     t -> b, edited b", as NOTES.md says.
   - With `*~`, move `a` to `b` and `b` to `b~`, and write `b`. That reads "deleted a, created b",
     as NOTES.md says.
4. **Some lines that git accepts get the whole text refused,** such as `\#*\#` for Emacs's files,
   `foo\ bar` and `*.[!o]`. So a tool can't pass in just any project's .gitignore. The ticket asked
   for that.
5. **A larger record allows a much slower poll.** Let each of k new files take a name that each of k
   old files has left. Then, k/2 times, remove the new ones and the old ones, and write them all
   again. Remove one more old file, and write one more new one. The poll took 1.5 s for k = 300
   (8 MB of records), and 54 s for k = 840 (68 MB). README.md gives this case only up to 4 MiB. No
   everyday routine that was tried came near it.

## 2027-01-08, at e82acb1
**No bug found.** This looked where the review above didn't, from a separate project that added the
package with `stet add`:
- Large batches: 3,000 random histories with 250,000 polls, of which 58,000 had 256 changes or more.
  They had wide and crowded folders, names with long shared prefixes, patterns, mounts and changes of
  size. Every listing equaled a scan, and one tool's paths and their order were checked by a model.
- Contents: 40 million reads in those histories, of files from 0 to 2,300 bytes, and a file of 300 MB
  through a mount. All gave what was written.
- Giving `apply` another poll's changes. All 105,000 that it refused left the listing as it was.
- Which file a save is matched to: 440,000 histories, each run with saves and with direct writes. They
  had seven ways to save, shared temporary names, and saves that overlap each other, folder moves and
  mounts. They differed only in runs where a new file could take a name that a saved file had left.
  The shortest of those were read, and follow "Saves" in README.md.
- Polling and applying 500,000 renames or removals, 100,000 folder moves, and 100,000 single renames
  in a listing of 500,000. Each took under a second.
- README.md's three examples; 16 tasks polling one mounted volume, from snapshots saved as JSON; and
  patterns with a byte order mark or carriage returns, against git.

### Gaps for the owner to decide
None of these goes against README.md, but each could hurt a user.
1. **A common .gitignore line for macOS hides source files without warning.** It's `Icon` and two
   carriage returns, by which git ignores just the Finder's file `Icon\r`. Here both are dropped, as
   the ticket asked. So the Finder's file is listed, and a folder `src/Icon` isn't. Writing
   `src/Icon/index.js` gives no changes. Git doesn't ignore that file.
2. **`apply` can accept a poll twice, or after one was skipped.** With `a/x` listed, swap the folders
   `a` and `b`, and apply that poll twice. The listing has `a/x`, and the volume has `b/x`. Or skip
   "created d/" and apply "created d/x". The listing then has `d/x` with no `d`. README.md only
   promises a failure "if it notices".
3. **Two more ways for a save to read unlike a direct write,** beside gap 3 above. The listing stays
   exact.
   - Move `a` to `b` and on to `c`. Move `c` to `c~`, write `c`, write an unrelated `b`, and remove
     `c~`. That reads "moved a -> b, created c, edited b". With the last two steps swapped, or a
     direct write, it's "moved a -> c, created b, edited c". Rule 4 in NOTES.md doesn't except this.
   - Move `a` to `b`, and save it by a swap: write `t`, move `b` to `u`, `t` to `b` and `u` to `t`,
     and remove `t`. Write a new `n`, save it through a temporary `u`, and remove `b`. That reads
     "moved a -> n, edited n", where direct writes give "deleted a, created n".
4. **Very long texts of patterns cost seconds and gigabytes.** Take 100,000 files in 10,000 folders
   beneath `src`. With 50,000 lines like `/src/d12/f3.js`, a scan took 7 s, and the poll after moving
   `src` took 14 s. With 20,000 like `src/*/g12`, a scan took 18 s, and the run peaked at 2.5 GB.
   With 1,000 lines, no call took much over a second. README.md explains the time, but not the memory.
5. **A size that's too large for memory ends the program,** and so loses a volume that wasn't saved.
   `set_capacity(1 << 50)` stops with "The program ran out of memory", and not with a failure that
   can be caught. An image also holds the whole area, so an empty volume of 1 GiB writes 1 GiB.

# Reviews

## 2027-01-08, at 7aa769d
**No bug found.** These were tried through a caller that isn't committed:
- 26,910 random histories, with 1.6 million polls, against a separate model of the files, the
  patterns, `apply` and when a cursor is overwritten. They had five tools, watched folders that come
  and go, mounts, sizes from 1 byte up, and long, Unicode and NUL names. Every answer was exact.
- 3,000 random texts of patterns against git, which agreed. Of some chosen by hand, only `[b-a]`,
  `a/***/c` and `a**/c` differed, and they do what NOTES.md says.
- Polls after 20,000 and 200,000 renames, saves and log rotations; folders of that many files that
  are moved, replaced or ignored; 200,000 nested folders; 2.2 million files; and a 4.4 GB record
  through a mount. All were exact, and no poll took over 0.25 s.
- A size that just reaches a cursor and one that just doesn't, each then mounted and grown; an image
  from before `set_capacity`; and 20,000 images that were cut short, or altered and summed again.

### Gaps for the owner to decide
None of these goes against README.md, but each could hurt a user.
1. **After going back to an older image, a stamp can be given again.** Write `a`, and keep an image.
   Write "one" to `a`, and scan. Mount the image, and write "two" to `a`. The poll rightly asks for
   a rescan, but the new listing equals the old one, with the same size and revision. A tool that
   compares stamps after a rescan keeps what it built from "one". README.md doesn't warn of this.
2. **A cursor from another history can be accepted.** Take the same steps with "21694173" and
   "4893947", which share an XXH32. The poll gives no changes, and the listing keeps size 8 for a
   file of 7 bytes. README.md says that the checksums don't stop an attacker. Finding this pair
   took 400,000 tries.
3. **Reusing a name can make a save read unlike a direct write.** The listing stays exact.
   - Move `a` to `b`, and write an unrelated `a`. Save `b` by writing `t`, removing `b` and moving
     `t` there. Remove `a`. The answer is "deleted a, created b", where a direct write gives "moved
     a -> b, edited b". That follows "Saves" in README.md, but rule 4 in NOTES.md names only a
     temporary name as its exception.
   - Remove an old `t`, save `a` through `t`, and move `a` to `b`. That reads "deleted a, moved
     t -> b, edited b", as NOTES.md says.
   - With `*~`, move `a` to `b` and `b` to `b~`, and write `b`. That reads "deleted a, created b",
     as NOTES.md says.
4. **Some lines that git accepts get the whole text refused,** such as `\#*\#` for Emacs's files,
   `foo\ bar` and `*.[!o]`. So a tool can't pass in just any project's .gitignore. The ticket asked
   for that.
5. **A larger record allows a much slower poll.** Let each of k new files take a name that each of k
   old files has left. Then, k/2 times, remove the new ones and the old ones, and write them all
   again. Remove one more old file, and write one more new one. The poll took 1.5 s for k = 300
   (8 MB of records), and 54 s for k = 840 (68 MB). README.md gives this case only up to 4 MiB. No
   everyday routine that was tried came near it.

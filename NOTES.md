# Notes

## Open questions about the spec
- **What does "on-disk" mean for a simulated volume?** Taken as: the records are bytes in an area of
  fixed size, and the whole volume can be written as an image and mounted again. The package touches
  no real disk.
- **What is "the work" when one event brings in a whole folder?** An exact listing needs every path
  in a folder that's moved in from outside, so each of them counts as a change. A folder that's
  renamed within the watched one, or moved out of it, is one change, whatever it holds.
- **Is the watched folder a path, or one particular folder?** Taken as a path, since build tools
  often replace a folder with a new one of the same name.

## Rules that must always hold
1. Applying the reported changes to my old listing gives exactly the current listing.
2. I'm never told about a file that was created and deleted between two polls.
3. If my cursor's records have been overwritten, I'm always asked to rescan. If they're all still
   there, I never am.
4. A save that goes through a temporary file is reported as an edit of the file that was saved.
5. A poll costs the same on a huge tree as on a small one, for the same changes.
6. The change record never takes more room than it was given.
7. A call that's refused changes nothing.

// A simulated volume that can say what has changed beneath a folder, without looking at the rest.
//
// A path is names with slashes between them, starting from the volume's root. Empty names and "."
// are skipped, so "", "/" and "." all mean the root, and ".." is refused.

pub module

part lookup

import xxh
import ./applying
import ./change
import ./fold
import ./image
import ./journal { Journal }
import ./listing
import ./paths { check_path, goes_down, is_name, names_in }
import ./patterns { no_patterns }
import ./proofs/past { Past }
import ./records { Event, Kind, Number, Record, root }
import ./ring
import ./tree { Row, Tree }

pub type Mismatch = applying.Mismatch
pub type Position = ring.Position

pub type BadImage = image.BadImage
pub type BadPattern = patterns.BadPattern
pub type Capacity = ring.Capacity
pub type Change = change.Change
pub type Cursor = journal.Cursor
pub type Entry = listing.Entry
pub type Listing = listing.Listing
pub type Patterns = patterns.Patterns
pub type Rescan = journal.Rescan
pub type Stamp = listing.Stamp

pub table Reason | message: Str {
  missing        | "no such file or folder"
  not_a_folder   | "not a folder"
  is_a_folder    | "is a folder"
  not_empty      | "the folder isn't empty"
  into_itself    | "a folder can't be moved into itself"
  is_the_root    | "the root can't be moved, replaced or removed"
  parent_in_path | "a path can't have .. in it"
}

// A call that fails with this has changed nothing.
pub data Refused { reason: Reason, path: Text }

Refused is Shown {
  fn text(self) -> Text { "{@path}: {@reason.message}" }
}

// A folder's listing, and the moment at which it was true.
pub data Snapshot { listing: Listing, cursor: Cursor }

// Either the net changes, with the cursor for the next poll, or the reason why they can't be known.
pub type Poll = changes(List<Change>, Cursor) | rescan(Rescan)

pub type Volume {
  tree: Tree,
  journal: Journal,
  mounted_at: Position = 0,
  recent: Recent = Recent {},
}
  claim @tree.is_sound() and @tree.is_rooted()
  // The change record only changes size when it's told to, and its position never goes back.
  claim every pub method except [set_capacity] { @journal.has_size_of(old @journal) }
  claim every pub method { @journal.position() >= (old @journal).position() }
  claim every pub method { @mounted_at == old @mounted_at }
  // Every call that changes a node leaves a record, and marks the folders above it.
  claim every pub method {
    if (old self).is_marked() { @comes_after(old self) }
  }

pub spec fn Volume.is_at(self, cursor: Cursor) -> Bool { @journal.is_at(cursor) }

pub spec fn Volume.has_overwritten(self, cursor: Cursor) -> Bool {
  cursor.position < @journal.start()
}

pub spec fn Volume.is_marked(self) -> Bool { @tree.is_marked_up_to(@journal.end()) }

// Whether the records that have been added since are a true account of what has happened.
pub spec fn Volume.has_recorded(self, earlier: Volume) -> Bool {
  @journal.continues(earlier.journal)
    and past.tells(@journal.added_since(earlier.journal), earlier.tree, @tree)
}

// This holds after any number of calls, as `comes_after_both` shows.
pub spec fn Volume.comes_after(self, earlier: Volume) -> Bool {
  @is_marked()
    and @has_recorded(earlier)
    and (@journal.end() > earlier.journal.end() or @tree.has_rows_of(earlier.tree))
    and @tree.marks_changes_from(earlier.tree, earlier.journal.end())
}

pub proof fn comes_after_both(first: Volume, second: Volume, third: Volume) {
  require second.comes_after(first), third.comes_after(second)

  claim third.comes_after(first)

  recorded_both(first, second, third)
}

proof fn recorded_both(first: Volume, second: Volume, third: Volume) {
  require second.has_recorded(first), third.has_recorded(second)

  claim third.has_recorded(first)

  past.journals_join(first.journal, second.journal, third.journal)
}

// Makes an empty volume, whose change record has `capacity` bytes.
pub fn Volume.new(capacity: Capacity) -> Volume {
  claim result.capacity() == capacity and result.journal.kept_from == 0 and result.is_marked()

  Volume { tree: Tree.new(), journal: Journal.new(capacity) }
}

// Mounts what `to_image` wrote. The cursors from before then are as good as they were, and one from
// a later moment that the image doesn't have gets a rescan.
pub fn Volume.from_image(bytes: [u8]) -> Volume fails BadImage {
  claim if succeeds {
    result.is_marked() and result.mounted_at == result.journal.end()
  }

  (tree, journal) = image.decode(bytes)
  Volume { tree, mounted_at: journal.position(), journal }
}

// Returns the whole volume, with its change record, as bytes to keep in a file.
pub fn Volume.to_image(self) -> List<u8> { image.encode(@tree, @journal) }

// A volume that's mounted from an image has the same change record as the one that wrote it.
pub proof fn mounting_keeps_the_record(volume: Volume) {
  claim if Volume.from_image(volume.to_image()) returns mounted {
    mounted.journal.follows(volume.journal, [])
  }
}

// The size of the change record, in bytes.
pub fn Volume.capacity(self) -> Size { @journal.ring.capacity() }

// Gives the change record a new size, and records nothing. Cursors carry over, but a smaller size
// overwrites what it doesn't reach, and a larger one doesn't bring back what has been overwritten.
pub fn Volume.set_capacity(edit self, capacity: Capacity) {
  claim @capacity() == capacity and @cursor() == (old self).cursor()
  claim if capacity == (old self).capacity() { identical(self, old self) }

  // No file, folder or stamp changes.
  claim identical(self, Volume { ..old self, journal: @journal })

  // It loses just the cursors that the new size doesn't reach, and revives none.
  claim every cursor: Cursor {
    @has_overwritten(cursor)
      == ((old self).has_overwritten(cursor) or @journal.end() - cursor.position > capacity)
  }

  @journal.set_capacity(capacity)
}

// Marks the present moment.
pub fn Volume.cursor(self) -> Cursor {
  claim result.position == @journal.position() and @is_at(result)

  @journal.cursor()
}

// Lists everything beneath a folder that the patterns don't ignore. If there's no folder at that
// path, the listing is empty.
pub fn Volume.scan(self, folder: Str, ignoring: Patterns = no_patterns) -> Snapshot fails Refused {
  claim if succeeds { @is_at(result.cursor) }

  found = @find(folder)
  Snapshot {
    listing: if found is some(top) { listing.beneath(@tree, top, ignoring) } else { Listing.new() },
    cursor: @cursor(),
  }
}

// Returns the net changes beneath a folder since the cursor. They turn what `scan` would have
// listed then, with the same patterns, into what it would list now. Deletions come first, then
// moves, creations and edits, and each sort is in the order of its paths.
pub fn Volume.changes_since(
  self,
  cursor: Cursor,
  folder: Str,
  ignoring: Patterns = no_patterns,
) -> Poll fails Refused {
  // A cursor is told that it's overwritten exactly when more has been recorded since than fits, or
  // it was overwritten before the size last changed.
  claim if succeeds {
    (result is :rescan(:overwritten)) == @has_overwritten(cursor)
  }

  // A cursor that this volume gave gets changes until then.
  claim every earlier: Volume {
    if succeeds and @comes_after(earlier) and earlier.is_at(cursor) {
      result is :changes(_, _) | :rescan(:overwritten)
    }
  }

  // The next poll starts from now, so that nothing falls between the two.
  claim if succeeds and result is :changes(_, next) { @is_at(next) }

  // It only answers without folding if nothing beneath the folder has changed, and says just that.
  claim if succeeds and result is :changes(listed, _) and not fold.net_changes called {
    listed.is_empty() and every earlier: Volume {
      if @comes_after(earlier) and earlier.is_at(cursor) {
        @tree.has_rows_of(earlier.tree) or @tree.lists_the_same(earlier.tree, folder)
      }
    }
  }

  // The fold is given a true account of all that has happened since the cursor.
  claim before fold.net_changes(now, pieces, _, _) {
    every earlier: Volume {
      if @comes_after(earlier) and earlier.is_at(cursor) {
        past.pieces_tell(pieces, earlier.tree, now)
      }
    }
  }

  // It's asked about this tree, this folder and these patterns, and its answer is the poll's.
  claim before fold.net_changes(now, _, watched, given) {
    identical(now, @tree) and watched == folder and identical(given, ignoring)
  }

  claim if succeeds and result is :changes(listed, _) and fold.net_changes called {
    last fold.net_changes returned folded and folded == listed
  }

  // The marks start afresh at a mount, so they aren't asked about a cursor from before it.
  claim before Tree.is_quiet_since(_, _, position) { position >= @mounted_at }

  // It only fails for a path that it doesn't accept.
  claim fails == folder.split('/').has("..")

  check_path(folder)
  prove every earlier: Volume {
    if @comes_after(earlier) and earlier.is_at(cursor) and not @has_overwritten(cursor) {
      @journal.accepts(cursor)
    }
  } by {
    journal.stays_accepted(
      earlier.journal,
      @journal,
      records.bytes_of(@journal.added_since(earlier.journal)),
      cursor,
    )
  }

  recorded = @journal.since(cursor) catch reason { return :rescan(reason) }
  if cursor.position == @journal.position() { return :changes([], cursor) }
  if cursor.position >= @mounted_at and @tree.is_quiet_since(folder, cursor.position) {
    return :changes([], @cursor())
  }

  // A record may be cut in two where the area wraps around.
  joined = if recorded.older.is_empty() {
    List<u8>()
  } else {
    concat([recorded.older, recorded.newer])
  }

  pieces = [if joined.is_empty() { recorded.newer } else { joined[..] }, recorded.pending]
  prove every earlier: Volume {
    if @comes_after(earlier) and earlier.is_at(cursor) {
      past.pieces_tell(pieces, earlier.tree, @tree)
    }
  } by {
    journal.pieces_are_whole(earlier.journal, @journal, cursor, pieces[0], pieces[1])
    past.halves_tell(
      @journal.added_since(earlier.journal),
      @journal.stored_since(earlier.journal),
      pieces,
      earlier.tree,
      @tree,
    )
  }

  changes = fold.net_changes(@tree, pieces, folder, ignoring) catch _ { return :rescan(:damaged) }
  :changes(changes, @cursor())
}

// Brings a listing up to date with the changes from one poll. If they don't fit it, as when a path
// would end up in a folder that isn't listed, it fails and leaves the listing as it was.
pub fn apply(edit entries: Listing, changes: [Change]) fails Mismatch {
  // SortedMap's claims are about a map that `is_valid`, as any is that its calls have made.
  claim if fails and (old entries).is_valid() { applying.lists_the_same(entries, old entries) }
  claim if applying.has_no_orphans(old entries) and applying.has_no_edits(changes) {
    applying.has_no_orphans(entries)
  }

  applying.apply(edit entries, changes)
}

// Says what's at a path, if anything is.
pub fn Volume.entry(self, path: Str) -> Entry? fails Refused {
  listing.entry_of(@tree.node(try @find(path)))
}

pub fn Volume.read(self, path: Str) -> [u8] fails Refused {
  from self

  number = @node_at(@resolve(path) else fail Refused { reason: :is_a_folder, path }, path)
  if @is_folder(number) { fail Refused { reason: :is_a_folder, path } }
  @tree.read(number)
}

// Creates a file or replaces its contents. Its folder has to exist.
pub fn Volume.write(edit self, path: Str, contents: [u8]) fails Refused {
  claim if fails { identical(self, old self) }

  // Every write leaves a record, even one of the same contents.
  claim if succeeds { @journal.position() > (old @journal).position() }

  target = @resolve(path) else fail Refused { reason: :is_a_folder, path }
  found = @tree.child(target.folder, target.name)
  if found is some(other) and @is_folder(other) { fail Refused { reason: :is_a_folder, path } }

  number = found else @create(target.folder, target.name, :file)
  prove @has_recorded(old self)
  @fill(number, contents)
  @note_change(target.folder, target.prefix)
}

// Makes a folder and any that are missing above it. It may exist already.
pub fn Volume.make_folders(edit self, path: Str) fails Refused {
  claim if fails { identical(self, old self) }
  claim identical(self, old self) or @journal.end() > (old @journal).end()

  names = names_in(path)
  var parent = root, found = 0
  while found < names.size and @tree.child(parent, names[found]) is some(child) {
    if not @is_folder(child) { fail Refused { reason: :not_a_folder, path } }
    parent = child
    found += 1
  }

  if found < names.size { @nest_folders(parent, names[found..], path) }
}

// Makes each folder in the one before. `path` will lead to the last.
fn Volume.nest_folders(edit self, top: Number, names: [Str], path: Str) {
  proved require names.size > 0
  claim @journal.continues(old @journal) and @journal.end() > (old @journal).end()
  claim if (old self).is_marked() { @comes_after(old self) }

  var parent = top
  spec start = @journal.end()
  spec var made = List<Number>()
  for done, name in names {
    invariant @has_recorded(old self) and @journal.end() >= start + done
    invariant made.size == done and parent == (made.last() else top)
    invariant @tree.has_made(old @tree, top, made, start, @journal.end())

    parent = @create(parent, name, :folder)
    @tree.mark_placed(parent, @journal.position())
    spec made += [parent]
  }

  spec unmarked = @tree
  @note_change(parent, path)
  proof tree.marks_reach(@tree, unmarked, old @tree, top, made, start, @journal.end(), 0)
}

// Moves or renames a file or a folder, as POSIX's rename does. A file replaces a file that's at
// `to`, and a folder replaces an empty folder.
pub fn Volume.move(edit self, from: Str, to: Str) fails Refused {
  claim if fails { identical(self, old self) }
  claim identical(self, old self) or @journal.end() > (old @journal).end()

  (source, number) = @removable(from)
  target = @resolve_near(source.prefix, source.folder, to)
    else fail Refused { reason: :is_the_root, path: to }
  if @is_folder(number) and @tree.is_within(target.folder, number) {
    fail Refused { reason: :into_itself, path: to }
  }

  replaced = @tree.child(target.folder, target.name)
  if replaced is some(other) {
    if other == number { return }
    if @refusal_to_replace(other, number) is some(reason) { fail Refused { reason, path: to } }
  }

  @relocate(number, target, replaced)
}

fn Volume.relocate(edit self, number: Number, target: Resolved, replaced: Number?) {
  proved require number != root
  proved require not @tree.is_folder(number) or @tree.is_outside(target.folder, number)
  proved require if replaced is some(other) { @tree.is_in(other, target.folder) }
  claim if (old self).is_marked() { @comes_after(old self) }
  claim @journal.continues(old @journal) and @journal.end() > (old @journal).end()

  source = @tree.node(number).parent
  @journal.append(@tree.record(number, :moved_from(@tree.name(number))))
  prove @has_recorded(old self)
  if replaced is some(other) {
    spec started = self
    @tree.remove(other, edit @journal)
    proof {
      tree.stays_outside(old @tree, @tree, target.folder, number)
      recorded_both(old self, started, self)
      past.journals_join(old @journal, started.journal, @journal)
    }
  }

  prove @has_recorded(old self)
  prove Past.of(@journal.added_since(old @journal), number).has_left()
  spec halfway = self
  @tree.move(number, target.folder, target.name)
  arrival = @tree.record(number, :moved_to(target.name))
  @journal.append(arrival)
  prove @tree.has_moved(old @tree, number, source, target.folder)
  proof past.move_is_told(
    halfway.journal.added_since(old @journal),
    @journal.added_since(old @journal),
    old @tree,
    halfway.tree,
    @tree,
    arrival,
  )
  @note_move(number, source, target)
}

inline fn Volume.note_move(edit self, number: Number, source: Number, target: Resolved) {
  claim @tree.has_rows_of(old @tree) and identical(@journal, old @journal)
  claim every earlier: Volume {
    if earlier.is_marked()
        and earlier.journal.end() < @journal.end()
        and (old @tree).has_moved(earlier.tree, number, source, target.folder) {
      @is_marked() and @tree.marks_changes_from(earlier.tree, earlier.journal.end())
    }
  }

  if @is_folder(number) { @tree.mark_placed(number, @journal.position()) }
  if source != target.folder { @tree.mark_changed(source, @journal.position()) }
  @note_change(target.folder, target.prefix)
}

// Removes a file or an empty folder.
pub fn Volume.remove(edit self, path: Str) fails Refused {
  claim if fails { identical(self, old self) }
  claim if succeeds { @journal.end() > (old @journal).end() }

  (target, number) = @removable(path)
  if @has_children(number) { fail Refused { reason: :not_empty, path } }
  @tree.remove(number, edit @journal)
  @note_change(target.folder, target.prefix)
}

// Removes a file, or a folder and all that's beneath it.
pub fn Volume.remove_all(edit self, path: Str) fails Refused {
  claim if fails { identical(self, old self) }
  claim if succeeds { @journal.end() > (old @journal).end() }

  (target, number) = @removable(path)
  @tree.remove(number, edit @journal)
  @note_change(target.folder, target.prefix)
}

fn Volume.refusal_to_replace(self, target: Number, source: Number) -> Reason? {
  match (@is_folder(target), @is_folder(source)) {
    (false, false) => none
    (false, true) => :not_a_folder
    (true, false) => :is_a_folder
    (true, true) => if @has_children(target) { :not_empty } else { none }
  }
}

inline fn Volume.create(edit self, parent: Number, name: Str, kind: Kind) -> Number {
  claim every earlier: Volume {
    if (old self).has_recorded(earlier) { @has_recorded(earlier) }
  }

  claim @tree.differs_only_at(old @tree, result) and not (old @tree).has(result)
  claim @tree.is_in(result, parent) and @tree.is_folder(result) == (kind == :folder)
  claim @tree.has_marks_of(old @tree)
  claim @journal.continues(old @journal) and @journal.end() > (old @journal).end()

  number = @tree.add(parent, name, kind)
  @journal.append(@tree.record(number, :created(name)))
  number
}

inline fn Volume.fill(edit self, file: Number, contents: [u8]) {
  proved require @tree.row(file).use == :file
  claim @tree.differs_only_at(old @tree, file) and @tree.has_marks_of(old @tree)
  claim @tree.row(file) == Row {
    ..(old @tree).row(file),
    size: contents.size,
    revision: @journal.end(),
    checksum: xxh.xxh32_spec(contents, 0),
  }

  claim @journal.continues(old @journal) and @journal.end() > (old @journal).end()
  claim every earlier: Volume {
    if (old self).has_recorded(earlier) { @has_recorded(earlier) }
  }

  checksum = xxh.xxh32(contents)
  @journal.append(@tree.record(file, :written(checksum)))
  @tree.set_file(file, contents, @journal.position(), checksum)
}

fn Volume.is_folder(self, number: Number) -> Bool {
  claim @tree.has(number) and result == @tree.is_folder(number)

  @tree.node(number).kind() == :folder
}

fn Volume.has_children(self, number: Number) -> Bool {
  @tree.children(number) is some(children) and children.size() > 0
}

// Every call that changes the tree ends with this. The folder that a change is made in is neither
// moved nor removed by it, so `recent` is always true.
inline fn Volume.note_change(edit self, folder: Number, folder_path: Str) {
  claim @tree.has_rows_of(old @tree) and @tree.adds_marks_to(old @tree, folder, @journal.end())
  claim identical(@journal, old @journal)

  @tree.mark_changed(folder, @journal.position())
  @recent.remember(folder, folder_path)
}

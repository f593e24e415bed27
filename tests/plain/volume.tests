// The package as it was before it was tuned, built on Maps and Lists. ../same_answers.tests holds
// the real one to its answers, so it shares only the public types, and isn't to be made faster.

import whatchanged { BadImage, Capacity, Cursor, Entry, Listing, Poll, Reason, Refused, Snapshot }
import xxh
import ./fold
import ./image
import ./journal { Journal }
import ./listing
import ./records { Event, Number, Record, root }
import ./tree { Body, File, Tree }

pub type Volume { tree: Tree, journal: Journal }

pub fn Volume.new(capacity: Capacity) -> Volume {
  Volume { tree: Tree.new(), journal: Journal { area: List.filled(capacity, u8(0)) } }
}

pub fn Volume.from_image(bytes: [u8]) -> Volume fails BadImage {
  (files, changes) = image.decode(bytes)
  Volume { tree: files, journal: changes }
}

pub fn Volume.to_image(self) -> List<u8> { image.encode(@tree, @journal) }

pub fn Volume.set_capacity(edit self, capacity: Capacity) { @journal.set_capacity(capacity) }

pub fn Volume.cursor(self) -> Cursor { @journal.cursor() }

pub fn Volume.scan(self, folder: Str) -> Snapshot fails Refused {
  found = @find(names_in(folder))
  Snapshot {
    listing: if found is some(top) { listing.beneath(@tree, top) } else { Listing.new() },
    cursor: @cursor(),
  }
}

pub fn Volume.changes_since(self, cursor: Cursor, folder: Str) -> Poll fails Refused {
  names = names_in(folder)
  recorded = @journal.since(cursor) catch reason { return :rescan(reason) }
  changes = fold.net_changes(@tree, recorded, names) catch _ { return :rescan(:damaged) }
  :changes(changes, @cursor())
}

pub fn Volume.entry(self, path: Str) -> Entry? fails Refused {
  listing.entry_of(@tree.node(try @find(names_in(path))))
}

pub fn Volume.read(self, path: Str) -> [u8] fails Refused {
  from self

  :file(file) = @tree.node(@existing(path)).body else fail Refused { reason: :is_a_folder, path }
  file.contents
}

pub fn Volume.write(edit self, path: Str, contents: [u8]) fails Refused {
  (parent, name) = @place_of(path) else fail Refused { reason: :is_a_folder, path }
  found = @tree.child(parent, name)
  if found is some(other) and @is_folder(other) { fail Refused { reason: :is_a_folder, path } }

  number = found else @create(parent, name, :file(File { contents: [], revision: 0 }))
  @journal.append(record(@tree, number, :written(xxh.xxh32(contents))))
  @tree.set_file(number, File { contents, revision: @journal.end })
}

pub fn Volume.make_folders(edit self, path: Str) fails Refused {
  names = names_in(path)
  var parent = root, found = 0
  while found < names.size and @tree.child(parent, names[found]) is some(child) {
    if not @is_folder(child) { fail Refused { reason: :not_a_folder, path } }
    parent = child
    found += 1
  }

  for name in names[found..] { parent = @create(parent, name, :folder(Map())) }
}

pub fn Volume.move(edit self, from: Str, to: Str) fails Refused {
  number = @removable(from)
  (parent, name) = @place_of(to) else fail Refused { reason: :is_the_root, path: to }
  if @tree.is_within(parent, number) { fail Refused { reason: :into_itself, path: to } }
  replaced = @tree.child(parent, name)
  if replaced is some(other) {
    if other == number { return }
    if @refusal_to_replace(other, number) is some(reason) { fail Refused { reason, path: to } }
  }

  @journal.append(record(@tree, number, :moved_from(@tree.node(number).name)))
  if replaced is some(other) { @delete(other) }
  @tree.move(number, parent, name)
  @journal.append(record(@tree, number, :moved_to(name)))
}

pub fn Volume.remove(edit self, path: Str) fails Refused {
  number = @removable(path)
  if @has_children(number) { fail Refused { reason: :not_empty, path } }
  @delete(number)
}

pub fn Volume.remove_all(edit self, path: Str) fails Refused {
  doomed = @tree.subtree(@removable(path))
  for number in reverse doomed { @delete(number) }
}

fn Volume.refusal_to_replace(self, target: Number, source: Number) -> Reason? {
  match (@is_folder(target), @is_folder(source)) {
    (false, false) => none
    (false, true) => :not_a_folder
    (true, false) => :is_a_folder
    (true, true) => if @has_children(target) { :not_empty } else { none }
  }
}

fn Volume.create(edit self, parent: Number, name: Str, take body: Body) -> Number {
  number = @tree.add(parent, name, body)
  @journal.append(record(@tree, number, :created(name)))
  number
}

fn Volume.delete(edit self, number: Number) {
  @journal.append(record(@tree, number, :deleted(@tree.node(number).name)))
  @tree.remove(number)
}

fn record(files: Tree, number: Number, event: Event) -> Record {
  node = files.node(number)
  Record { number, parent: node.parent, kind: node.kind(), event }
}

fn Volume.is_folder(self, number: Number) -> Bool { @tree.node(number).kind() == :folder }

fn Volume.has_children(self, number: Number) -> Bool {
  @tree.children(number) is some(children) and not children.is_empty()
}

fn Volume.find(self, names: [Str]) -> Number? {
  var at = root
  for name in names { at = try @tree.child(at, name) }
  at
}

fn Volume.existing(self, path: Str) -> Number fails Refused {
  (parent, name) = @place_of(path) else return root
  @tree.child(parent, name) else fail Refused { reason: :missing, path }
}

fn Volume.removable(self, path: Str) -> Number fails Refused {
  number = @existing(path)
  if number == root { fail Refused { reason: :is_the_root, path } }
  number
}

fn Volume.place_of(self, path: Str) -> (Number, Str)? fails Refused {
  from path

  var names = names_in(path), parent = root
  last = try names.pop()
  for name in names {
    parent = @tree.child(parent, name) else fail Refused { reason: :missing, path }
    if not @is_folder(parent) { fail Refused { reason: :not_a_folder, path } }
  }

  (parent, last)
}

fn names_in(path: Str) -> List<Str> fails Refused {
  names = path.split('/').filter(name => name != "" and name != ".")
  if names.has("..") { fail Refused { reason: :parent_in_path, path } }
  names
}

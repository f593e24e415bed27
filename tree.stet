// The volume's file table, as it is now. It works by number.

part marks, proofs/loops, proofs/marks, proofs/rows

import xxh
import ./children { Children }
import ./contents { Contents, Extent }
import ./index { hash_of }
import ./journal { Journal }
import ./paths { is_name, is_skipped }
import ./proofs/past
import ./records { Event, Kind, Number, Record, root }

// Most names are no longer than this, and so fit in their rows.
const max_letters = 30

// The bytes that a Node takes: its letters, 38 for the rest, and padding to a multiple of 8.
// It's only used to weigh the cost of compacting, so it needn't be exact.
const row_size = 72

// The `name_size` of a name that's too long for its row, or isn't ASCII.
const kept_apart = 255

pub type Use = vacant | file | folder

// The root is its own parent, and has an empty name.
//
// A file's revision is the journal's position just after its last write, so no two writes in one
// history have the same one. Its checksum is the XXH32 of its contents. A folder's extent is empty,
// and is at its position in the tree's `folders`.
pub type Node {
  pub readonly parent: Number = root,
  pub readonly revision: Int = 0,
  extent: Extent = Extent {},
  pub readonly checksum: u32 = 0,
  pub readonly use: Use = :vacant,
  name_size: u8 = 0,
  letters: [Ascii; max_letters] = [0; max_letters],
}

pub fn Node.kind(self) -> Kind {
  if @use == :file { :file } else { :folder }
}

pub fn Node.size(self) -> Size { @extent.size }

// The journal's positions just after the last change anywhere beneath it, and just after it came to
// be where it is. Both are 0 if that was before the volume was mounted.
type Folder { children: Children = Children.new(), changed_at: Int = 0, placed_at: Int = 0 }

// `vacant` and `vacant_folders` list the positions that aren't in use.
pub type Tree {
  nodes: List<Node> = [],
  vacant: List<Number> = [],
  folders: List<Folder> = [],
  vacant_folders: List<Size> = [],
  names_apart: Map<Number, Text> = Map(),
  contents: Contents = Contents.new(),
}

pub fn Tree.new() -> Tree {
  claim result.is_sound() and result.is_rooted() and result.is_unmarked()

  var tree = Tree { nodes: [Node {}] }
  tree.fill_row(root, root, "", :folder)
  tree
}

pub fn Tree.row_count(self) -> Size { @nodes.size }

// The names and contents have no more bytes than this.
pub fn Tree.max_text_size(self) -> Size {
  var size = max_letters * @nodes.size + @contents.size()
  for _, name in @names_apart { size += name.size }
  size
}

pub inline fn Tree.get(self, number: Number) -> read Node? {
  node = try @nodes.get(number)
  if node.use == :vacant { none } else { node }
}

pub inline fn Tree.node(self, number: Number) -> read Node {
  @get(number) else panic("the number is in use")
}

// Asks for a row that will soon be needed.
pub inline fn Tree.prefetch(self, number: Number) { @nodes.prefetch(number) }

pub inline fn Tree.prefetch_children(self, children: Children) {
  for position in 0..children.size() { @prefetch(children.number_at(position)) }
}

pub inline fn Tree.name(self, number: Number) -> Str {
  claim if @has(number) { result.bytes == @row(number).name }

  node = @nodes[number]
  if node.name_size == kept_apart {
    @names_apart[number]
  } else {
    node.letters[..node.name_size].as_str()
  }
}

// Makes a record about a node, with the parent that it has at this moment.
pub inline fn Tree.record(self, number: Number, event: Event) -> Record {
  node = @node(number)
  Record { number, parent: node.parent, kind: node.kind(), event }
}

pub inline fn Tree.read(self, number: Number) -> [u8] { @contents.get(@nodes[number].extent) }

pub inline fn Tree.prefetch_contents(self, number: Number) {
  if @nodes.get(number) is some(node) { @contents.prefetch(node.extent) }
}

// Returns none unless the number is a folder's.
pub inline fn Tree.children(self, number: Number) -> read Children? {
  node = try @nodes.get(number)
  if node.use == :folder { @folders[node.extent.at].children } else { none }
}

inline fn Tree.folder(self, number: Number) -> edit Folder {
  if @nodes[number].use != :folder { panic("the number is a folder's") }
  @folders[@nodes[number].extent.at]
}

// Returns the position of a name among some folder's children.
pub inline fn Tree.position(self, children: Children, name: Str) -> Size? {
  children.find(name, number => @name(number) == name)
}

pub fn Tree.child(self, parent: Number, name: Str) -> Number? {
  claim if result is some(number) { @listed(number, parent) > 0 and @is_folder(parent) }
  claim if result is some(number) and @has(number) { @row(number).name == name.bytes }

  children = try @children(parent)
  children.number_at(try @position(children, name))
}

pub inline fn Tree.is_at(self, number: Number, parent: Number, name: Str) -> Bool {
  @get(number)?.parent == parent and @name(number) == name
}

// Whether the node is that folder, or anywhere beneath it.
pub fn Tree.is_within(self, number: Number, folder: Number) -> Bool {
  claim result or @is_outside(number, folder)

  var at = number
  while at != folder and at != root {
    // A climb that starts in a trap stays there, so one that gets to the root rules them all out.
    invariant every nodes: List<Number> {
      if nodes.has(number) and @is_trap_but_for(nodes, folder) { nodes.has(at) }
    }

    at = @node(at).parent
  }

  at == folder
}

// How many rows ahead a long walk asks for them.
pub const lookahead = 16

// Returns the node and all that's beneath it, a level at a time. Each folder's children are in the
// order of their names, since the order of removals can decide which file a save is of.
pub fn Tree.subtree(self, top: Number) -> List<Number> {
  claim result.has(top)
  claim every number in result {
    number == top or any folder in result { @listed(number, folder) > 0 }
  }

  claim every folder in result {
    every number: Number {
      if @listed(number, folder) > 0 { result.has(number) }
    }
  }

  var found: List<Number> = [top], done = 0
  while done < found.size {
    if @children(found[done]) is some(children) { found.extend(@by_name(children)) }
    done += 1
  }

  found
}

fn Tree.by_name(self, children: Children) -> List<Number> {
  claim every number: Number { result.has(number) == (children.count(number) > 0) }

  @prefetch_children(children)
  var numbers = List.filled_by(children.size(), position => children.number_at(position))
  numbers.sort_by(number => @name(number))
  numbers
}

// Vacant rows are used again from the end of their list, and may lie anywhere in memory. So each
// addition asks for the row that will be needed this many additions later.
const vacant_lookahead = 4

// Adds an empty file or folder.
pub fn Tree.add(edit self, parent: Number, name: Str, kind: Kind) -> Number {
  require @nodes[parent].use == :folder
  proved require @is_sound()
  claim @is_sound() and @differs_only_at(old self, result)
  claim if (old self).is_rooted() { @is_rooted() }
  claim not (old self).has(result)
    and @is_in(result, parent)
    and @is_folder(result) == (kind == :folder)
  claim @has_marks_of(old self)

  number = @vacant.pop() else @add_row()
  if @vacant.get(@vacant.size - vacant_lookahead) is some(later) { @prefetch(later) }
  @fill_row(number, parent, name, kind)
  @link(number, parent, hash_of(name))
  proof if (old self).is_rooted() {
    parents_are_folders(old self)
    leaf_stays_rooted(old self, self, number)
  }

  number
}

inline fn Tree.add_row(edit self) -> Number {
  proved require @is_tidy()
  claim @is_tidy() and @has_rows_of(old self) and @has_children_of(old self)
  claim not @has(result) and not @vacant.has(result) and result == @nodes.size - 1
  claim @has_marks_of(old self)

  @nodes.push(Node {})
  @nodes.size - 1
}

inline fn Tree.fill_row(edit self, number: Number, parent: Number, name: Str, kind: Kind) {
  proved require @is_tidy() and not @has(number) and not @vacant.has(number)
  claim @is_tidy() and @differs_only_at(old self, number) and @has_children_of(old self)
  claim @has(number) and @row(number).parent == parent and @is_folder(number) == (kind == :folder)
  claim @has_marks_of(old self)

  @nodes[number].use = if kind == :file { :file } else { :folder }
  @nodes[number].extent = if kind == :file { Extent {} } else { Extent { at: @add_folder() } }
  @set_place(number, parent, name)
}

fn Tree.add_folder(edit self) -> Size {
  if @vacant_folders.pop() is some(position) { return position }
  @folders.push(Folder {})
  @folders.size - 1
}

inline fn Tree.set_place(edit self, number: Number, parent: Number, name: Str) {
  proved require @is_tidy()
  claim @is_tidy() and @differs_only_at(old self, number) and @has_children_of(old self)
  claim @row(number).use == (old self).row(number).use
  claim if @has(number) {
    @row(number) == Row { ..(old self).row(number), parent, name: name.bytes }
  }

  claim @has_marks_of(old self)

  edit node = @nodes[number]
  node.parent = parent
  if name.size <= max_letters and name.bytes.ascii() is some(letters) {
    node.name_size = u8(letters.size)
    node.letters[..letters.size].copy_from(letters)
  } else {
    node.name_size = kept_apart
    @names_apart[number] = name
  }
}

pub inline fn Tree.set_file(edit self, number: Number, bytes: [u8], revision: Int, checksum: u32) {
  proved require @is_tidy() and @row(number).use == :file
  proved require checksum == xxh.xxh32_spec(bytes, 0)
  claim @is_tidy() and @differs_only_at(old self, number) and @has_children_of(old self)
  claim if (old self).is_rooted() { @is_rooted() }
  claim @row(number) == Row { ..(old self).row(number), size: bytes.size, revision, checksum }
  claim @has_marks_of(old self)

  @contents.remove(replace(edit @nodes[number].extent, Extent {}))
  if @contents.should_compact(bytes.size, row_size * @nodes.size) { @compact() }
  @nodes[number].extent = @contents.add(bytes)
  @nodes[number].revision = revision
  @nodes[number].checksum = checksum
  proof stays_rooted(old self, self)
}

fn Tree.compact(edit self) {
  proved require @is_tidy()
  claim @is_tidy() and @has_rows_of(old self) and @has_children_of(old self)
  claim @has_marks_of(old self)

  @contents.compact(
    edit @nodes,
    node => if node.use == :file { node.extent } else { Extent {} },
    (edit node, extent) => {
      if node.use == :file { node.extent = extent }
    },
  )
}

pub fn Tree.move(edit self, number: Number, parent: Number, name: Str) {
  proved require @is_sound()
  claim @is_sound() and @differs_only_at(old self, number) and @is_in(number, parent)
  claim if (old self).is_rooted()
      and (not @is_folder(number) or (old self).is_outside(parent, number)) {
    @is_rooted()
  }

  claim @row(number) == Row { ..(old self).row(number), parent, name: name.bytes }
  claim @has_marks_of(old self)

  @unlink(number)
  @forget_name(number)
  @set_place(number, parent, name)
  @link(number, parent, hash_of(name))
  proof if (old self).is_rooted() {
    parents_are_folders(self)
    if not @is_folder(number) { leaf_stays_rooted(old self, self, number) }
    if (old self).is_outside(parent, number) { folder_stays_rooted(old self, self, number) }
  }
}

// Removes a file or a folder and all that's beneath it, last first. Each leaves a record as it
// goes.
pub fn Tree.remove(edit self, top: Number, edit log: Journal) {
  proved require @is_sound()
  claim @is_sound() and @is_cut_from(old self, top)
  claim if (old self).is_rooted() { @is_rooted() }
  claim log.continues(old log) and log.end() > (old log).end()
  claim past.tells_of_deletions(log.added_since(old log), old self, self)
  claim @keeps_marks_of(old self)

  @unlink(top)
  if @nodes[top].use == :file {
    log.append(@record(top, :deleted(@name(top))))
    @vacate(top)
    proof stays_rooted(old self, self)
    return
  }

  doomed = @subtree(top)
  spec unlinked = self
  for at, number in reverse doomed {
    invariant log.continues(old log) and log.end() >= (old log).end() + doomed.size - at
    invariant past.tells_of_deletions(log.added_since(old log), old self, self)
    invariant @is_tidy() and @keeps_marks_of(old self) and @row_count() >= unlinked.row_count()
    invariant every other: Number {
      if doomed[at..].has(other) { not @has(other) } else { @row(other) == unlinked.row(other) }
    }

    invariant every child: Number {
      every folder: Number {
        @listed(child, folder) == if @has(folder) { unlinked.listed(child, folder) } else { 0 }
      }
    }

    if doomed.get(at - lookahead) is some(later) { @prefetch(later) }
    log.append(@record(number, :deleted(@name(number))))
    @vacate(number)
  }

  proof stays_rooted(old self, self)
}

inline fn Tree.link(edit self, number: Number, parent: Number, hash: u64) {
  proved require @is_tidy()
  claim @is_tidy() and @has_rows_of(old self) and @adds_child_to(old self, number, parent)
  claim @has_marks_of(old self)

  edit children = @folder(parent).children
  children.add(hash, number)
  if children.unnamed() is not none { @name_children(parent) }
}

fn Tree.unlink(edit self, number: Number) {
  proved require @is_tidy()
  claim @is_tidy() and @has_rows_of(old self)
  claim number < @nodes.size and (old self).adds_child_to(self, number, @nodes[number].parent)
  claim @has_marks_of(old self)

  parent = @nodes[number].parent
  position = @folder(parent).children.find(@name(number), other => other == number)
    else panic("a node is among its parent's children")
  edit children = @folder(parent).children
  children.remove(position)
  if children.unnamed() is not none { @name_children(parent) }
}

fn Tree.name_children(edit self, parent: Number) {
  proved require @is_tidy()
  claim @is_tidy() and @has_rows_of(old self) and @has_children_of(old self)
  claim @has_marks_of(old self)

  while @folder(parent).children.unnamed() is some(child) {
    name = @name(child).text()
    @folder(parent).children.add_name(name)
  }
}

inline fn Tree.forget_name(edit self, number: Number) {
  if @nodes[number].name_size == kept_apart { @names_apart.swap_remove(number) }
}

inline fn Tree.vacate(edit self, number: Number) {
  require @nodes[number].use != :vacant
  proved require @is_tidy()
  claim @is_tidy() and @differs_only_at(old self, number) and not @has(number)
  claim @keeps_marks_of(old self)
  claim every child: Number {
    every folder: Number {
      @listed(child, folder) == if folder == number { 0 } else { (old self).listed(child, folder) }
    }
  }

  extent = @nodes[number].extent
  if @nodes[number].use == :file {
    @contents.remove(extent)
  } else {
    @folders[extent.at] = Folder {}
    @vacant_folders.push(extent.at)
  }

  @forget_name(number)
  @nodes[number].use = :vacant
  @vacant.push(number)
}

// Takes the rows of a table in order, in which a node may come before its parent.
pub type Loader { tree: Tree }
  claim @tree.is_loose()

// `size` is about how many bytes of contents are coming.
pub fn Loader.new(size: Size) -> Loader {
  var tree = Tree {}
  tree.contents.reserve(size)
  Loader { tree }
}

pub fn Loader.add_vacant(edit self) { @tree.vacant.push(@tree.add_row()) }

pub fn Loader.add_folder(edit self, parent: Number, name: Str) {
  @tree.fill_row(@tree.add_row(), parent, name, :folder)
}

pub inline fn Loader.add_file(edit self, parent: Number, name: Str, bytes: [u8], revision: Int) {
  claim @tree.is_loose()

  number = @tree.add_row()
  @tree.fill_row(number, parent, name, :file)
  @tree.set_file(number, bytes, revision, xxh.xxh32(bytes))
}

// Returns none unless the rows make one tree, in which every node has a path.
pub fn Loader.finish(take self) -> Tree? {
  claim if result is some(whole) {
    whole.is_sound() and whole.is_rooted() and whole.is_unmarked()
  }

  var tree = take @tree
  tree.contents.trim()
  top = try tree.get(root)
  if top.use != :folder or top.parent != root or tree.name(root) != "" { return none }

  var counts = List.filled(tree.folders.size, 0), folders = List<Number>()
  for number in 1..tree.nodes.size {
    node = tree.get(number) else continue
    parent = try tree.get(node.parent)
    if parent.use != :folder { return none }
    counts[parent.extent.at] += 1
    if node.use == :folder { folders.push(number) }
  }

  spec loaded = tree
  for at, count in counts { tree.folders[at].children.reserve(count) }

  for number in 1..tree.nodes.size {
    invariant tree.is_tidy() and tree.has_rows_of(loaded) and tree.is_linked_below(number)

    parent = (tree.get(number) else continue).parent
    name = tree.name(number)
    if not is_name(name) or tree.child(parent, name) is not none { return none }
    hash = hash_of(name)
    tree.link(number, parent, hash)
  }

  if tree.has_loop(folders) { none } else { tree }
}

// Whether any of the folders hold each other, and so can't be reached from the root.
fn Tree.has_loop(self, folders: [Number]) -> Bool {
  proved require @is_sound() and every folder in folders { @is_folder(folder) }
  proved require every number: Number {
    number == root or not @is_folder(number) or folders.has(number)
  }

  claim result or @is_rooted()

  proof parents_are_folders(self)

  // For each folder, the one whose climb toward the root first went through it.
  var climbers = List.filled(@folders.size, root)
  for done, start in folders {
    invariant every nodes: List<Number> {
      if @is_trap(nodes) {
        every number in nodes {
          if @is_folder(number) {
            climbers.get(@nodes[number].extent.at) == root and not folders[..done].has(number)
          }
        }
      }
    }

    var at = start
    while at != root {
      invariant climbers.size == @folders.size and @is_folder(at)
      invariant every nodes: List<Number> {
        if @is_trap(nodes) {
          (nodes.has(at) or not nodes.has(start)) and every number in nodes {
            if @is_folder(number) {
              climbers.get(@nodes[number].extent.at) == root
                or (climbers.get(@nodes[number].extent.at) == start and nodes.has(at))
            }
          }
        }
      }

      edit climber = climbers[@nodes[at].extent.at]
      if climber == start { return true }
      if climber != root { break }
      climber = start
      at = @nodes[at].parent
    }
  }

  false
}

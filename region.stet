// The part of a view that's beneath the watched folder, the paths within it, and which are ignored.

import ./by_number { ByNumber, Id }
import ./journal { Rescan }
import ./patterns { Patterns, Scope }
import ./records { Kind, Number, root }
import ./view { Place, View }
import ./walk { Line }

// A climb of more steps than this is remembered, so that a deep tree isn't climbed again and again.
const short_climb = 8

// `top` is none if the watched path wasn't a folder. `known` says of each folder on a long climb
// whether it's beneath the top. `scopes` has those that have been needed, with none for a folder
// that's ignored.
pub type Region {
  pub view: View,
  pub readonly top: Number?,
  pub readonly ignoring: read Patterns,
  known: ByNumber<Bool> = ByNumber.new(),
  scopes: ByNumber<Scope?> = ByNumber.new(),
}

pub spec fn Region.covers(self, number: Number) -> Bool {
  @top is some(top) and number != root and @view.is_within(@view.origin(number).parent, top)
}

pub spec fn Region.knows_rightly(self) -> Bool {
  if @view.is_real() and @top is some(top) {
    @known.spills_truly()
      and every id in 0..@known.size() { @known.at(id) == @view.is_within(@known.number(id), top) }
  } else {
    true
  }
}

pub spec fn Region.differs_only_in_scopes(self, other: Region) -> Bool {
  identical(self, Region { ..other, scopes: @scopes })
}

pub fn Region.new(take view: View, folder: Str, ignoring: Patterns) -> Region {
  from view, ignoring

  claim identical(result.view, old view) and result.knows_rightly()
  claim identical(result.ignoring, ignoring)

  top = view.folder_at(folder)
  Region { view, top, ignoring }
}

// Whether a node is beneath the top, and isn't the top itself.
pub fn Region.has(edit self, number: Number) -> Bool fails Rescan {
  claim identical(@view, old @view) and @top == old @top and identical(@ignoring, old @ignoring)
  claim if @view.is_real() and @view.has(number) and (old self).knows_rightly() {
    @knows_rightly() and succeeds and result == @covers(number)
  }

  top = @top else return false
  if number == root { return false }

  start = @view.place(number).parent
  var at = start, steps = 0
  spec is_real = @view.is_real() and @view.has(number) and @knows_rightly()
  spec var climbed = List<Number>()
  while at != top and at != root and @known.find(at) is none {
    invariant if is_real {
      @view.has(at)
        and @view.is_climb(climbed, at)
        and climbed.size == steps
        and (climbed.first() else at) == start
        and @view.is_within(at, top) == @view.is_within(start, top)
        and every passed in climbed { @view.is_within(passed, top) == @view.is_within(start, top) }
    }

    proof if is_real { view.climbs_are_short(@view, climbed, at) }
    spec climbed += [at]

    // Only a loop of folders, which forged records could describe, is this long.
    if steps > @view.tree.row_count() { fail :damaged }
    at = @view.place(at).parent
    steps += 1
  }

  proof view.climbs_a_step(@view, at, top)
  is_beneath = at == top or (@known.find(at) is some(id) and @known.at(id))
  if steps > short_climb {
    at = start
    for step in 0..steps {
      invariant identical(@view, old @view) and @top == top and (@knows_rightly() or not is_real)
      invariant if is_real and step < steps { at == climbed[step] }

      _ = @known.add(at, is_beneath)
      at = @view.place(at).parent
    }
  }

  is_beneath
}

// Whether a node that's beneath the top is ignored, itself or along with a folder above it.
pub inline fn Region.ignores(edit self, number: Number, kind: Kind) -> Bool fails Rescan {
  claim @differs_only_in_scopes(old self)
  claim if @view.is_real() and @view.has(number) { succeeds }
  claim if @ignoring.is_empty() { succeeds and not result }

  if @ignoring.is_empty() { return false }

  place = @view.place(number)
  id = @find_scope(place.parent)
  @ignoring.ignores(@scopes.at(id) else return true, place.name, kind)
}

// The folder is the top or is beneath it. Returns none if it's ignored.
pub fn Region.scope(edit self, folder: Number) -> Scope? fails Rescan {
  claim @differs_only_in_scopes(old self)
  claim if @view.is_real() and @view.has(folder) { succeeds }

  id = @find_scope(folder)
  @scopes.at(id)
}

// Climbs to the nearest folder whose scope is known, and works out the rest on the way back down.
fn Region.find_scope(edit self, folder: Number) -> Id fails Rescan {
  claim @differs_only_in_scopes(old self)
  claim if @view.is_real() and @view.has(folder) { succeeds }

  var unknown = List<Number>(), at = folder
  while @top != at and @scopes.find(at) is none {
    invariant if @view.is_real() and @view.has(folder) {
      @view.has(at) and every passed in unknown { @view.has(passed) }
    }

    unknown.push(at)
    at = @view.place(at).parent
  }

  var id = @scopes.find(at) else @scopes.add(at, @ignoring.top_scope())
  for number in reverse unknown {
    name = @view.place(number).name
    scope = if @scopes.at(id) is some(above) { @ignoring.enter(above, name) } else { none }
    id = @scopes.add(number, scope)
  }

  id
}

// Returns the path from the top to a node that's beneath it.
pub fn Region.path(self, node: PlacedNode) -> Text fails Rescan {
  proved require node.is_in(@view)
  claim if @view.is_real() { succeeds }

  (folder, name) = (node.place.parent, node.place.name)
  proof view.real_is_whole(@view)
  var size = name.size, at = folder
  while @top != at {
    invariant if @view.is_real() { @view.has(at) }

    place = @view.place(at)
    size += place.name.size + 1
    at = place.parent
  }

  var bytes = List.filled(size, u8('/')), start = size - name.size
  bytes[start..].copy_from(name)
  at = folder
  while @top != at {
    invariant if @view.is_real() { @view.has(at) }

    place = @view.place(at)
    start -= place.name.size + 1
    bytes[start..start + place.name.size].copy_from(place.name)
    at = place.parent
  }

  bytes.into_text() else panic("names and slashes are text")
}

// A node, with its place in some view.
pub data PlacedNode { number: Number, place: Place }

pub spec fn PlacedNode.is_in(self, seen: View) -> Bool {
  seen.has_at(@number, @place.parent, @place.name)
}

// Up to this many paths are quicker to make one by one.
const few = 6

// Calls `visit` with the path and the number of each node, in the order of their paths.
pub inline fn Region.each_path(self, nodes: [PlacedNode], visit: fn(take Text, Number))
    fails Rescan {
  proved require every node in nodes { node.is_in(@view) }
  claim if @view.is_real() { succeeds }

  if nodes.size <= few {
    if nodes is [only] { return visit(@path(only), only.number) }
    var paths = nodes.map(node => (@path(node), node.number))
    paths.sort_by(pair => pair.0[..])
    for (path, number) in take paths { visit(path, number) }
    return
  }

  outline = @outline(nodes)
  walk.in_order(outline.top, (folder, edit lines) => outline.list(nodes, folder, edit lines), visit)
}

// Some nodes and the folders above them, as a tree of their own.
type Outline { top: Size = 0, folders: ByNumber<Branch> = ByNumber.new(), runs: List<Run> = [] }

// Its runs, and the branches in it, are each linked from the last one to the first.
type Branch {
  name: Str = "",
  last_run: Size? = none,
  last_child: Size? = none,
  sibling: Size? = none,
}

// Nodes that are in one folder often come together. These are those from `start` to `end`.
data Run { start: Size, end: Size, before: Size? }

fn Region.outline(self, nodes: [PlacedNode]) -> Outline fails Rescan {
  proved require every node in nodes { node.is_in(@view) }
  claim if @view.is_real() { succeeds }

  proof view.real_is_whole(@view)
  var outline = Outline {}, start = 0
  outline.top = outline.branch(@top else panic("a region with nodes has a top"))
  while start < nodes.size {
    var end = start + 1
    while end < nodes.size and nodes[end].place.parent == nodes[start].place.parent { end += 1 }
    edit branch = outline.folders.at(outline.branch(nodes[start].place.parent))
    outline.runs.push(Run { start, end, before: replace(edit branch.last_run, outline.runs.size) })
    start = end
  }

  // This adds to the folders as it goes, until all lead to the top.
  var id = outline.top + 1
  while id < outline.folders.size() {
    invariant if @view.is_real() { outline.is_in(@view) }

    place = @view.place(outline.folders.number(id))
    parent = outline.branch(place.parent)
    sibling = replace(edit outline.folders.at(parent).last_child, id)
    outline.folders.at(id).sibling = sibling
    outline.folders.at(id).name = place.name
    id += 1
  }

  outline
}

spec fn Outline.is_in(self, seen: View) -> Bool {
  every id in 1..@folders.size() { seen.has(@folders.number(id)) }
}

inline fn Outline.branch(edit self, folder: Number) -> Size {
  claim @folders.size() <= (old @folders).size() + 1
  claim every id in 0..@folders.size() {
    @folders.number(id)
      == if id < (old @folders).size() { (old @folders).number(id) } else { folder }
  }

  @folders.find(folder) else @folders.add(folder, Branch {})
}

inline fn Outline.list(self, nodes: [PlacedNode], folder: Size, edit lines: List<Line>) {
  from self, nodes

  var run = @folders.at(folder).last_run, child = @folders.at(folder).last_child
  while run is some(at) {
    for node in nodes[@runs[at].start..@runs[at].end] {
      lines.push(Line { name: node.place.name, id: node.number })
    }

    run = @runs[at].before
  }

  while child is some(id) {
    lines.push(Line { name: @folders.at(id).name, id, opens: true })
    child = @folders.at(id).sibling
  }
}

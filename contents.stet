// The contents of all the files. Small ones share one list, since allocating and freeing each would
// be much of the work of a write, a removal or a mount.

// Where one file's contents are: at an offset in `small`, or at a position in `large`.
pub data Extent { at: Size = 0, size: Size = 0 }

const largest_small = 2048

// Small contents take a whole number of these.
const unit = 16

pub type Contents {
  small: List<u8> = [],
  // The offsets of the gaps in `small`, by how many units they have, and their size in all.
  gaps: List<List<Size>> = [],
  gap_size: Size = 0,
  large: List<List<u8>> = [],
  vacant_large: List<Size> = [],
}

pub fn Contents.new() -> Contents { Contents {} }

inline fn units(size: Size) -> Size { (size + unit - 1) / unit }

pub inline fn Contents.get(self, extent: Extent) -> [u8] {
  if extent.size > largest_small {
    @large[extent.at]
  } else {
    @small[extent.at..extent.at + extent.size]
  }
}

pub fn Contents.prefetch(self, extent: Extent) {
  for line in 0..3 { @small.prefetch(extent.at + 64 * line) }
}

// How many bytes are taken up, with the gaps between the small contents.
pub fn Contents.size(self) -> Size { @small.size + @large.sum(bytes => bytes.size) }

// Makes room for this many more bytes of small contents.
pub fn Contents.reserve(edit self, size: Size) { @small.reserve_exact(size) }

// Gives back what was reserved, if the files turned out to be mostly large ones.
pub fn Contents.trim(edit self) {
  if @size() > 2 * @small.size { @small.shrink_to_fit() }
}

pub inline fn Contents.add(edit self, bytes: [u8]) -> Extent {
  size = bytes.size
  if size == 0 { return Extent {} }
  if size > largest_small { return @add_large(bytes) }

  if edit @gaps.get(units(size)) is some(offsets) and offsets.pop() is some(at) {
    @gap_size -= units(size) * unit
    @small[at..at + size].copy_from(bytes)
    return Extent { at, size }
  }

  at = @small.size
  @small.extend(bytes)
  @small.extend([u8(0); unit])
  @small.truncate(at + units(size) * unit)
  Extent { at, size }
}

fn Contents.add_large(edit self, bytes: [u8]) -> Extent {
  at = @vacant_large.pop() else @large.size
  if at == @large.size { @large.push(bytes) } else { @large[at] = bytes }
  Extent { at, size: bytes.size }
}

pub inline fn Contents.remove(edit self, extent: Extent) {
  if extent.size > largest_small {
    @large[extent.at] = []
    @vacant_large.push(extent.at)
  } else if extent.size > 0 {
    if @gaps.size <= units(extent.size) { @gaps.grow_to(units(extent.size) + 1, []) }
    @gaps[units(extent.size)].push(extent.at)
    @gap_size += units(extent.size) * unit
  }
}

// A gap only fits contents of its own size, so gaps pile up if files grow or shrink. This says
// whether they outweigh the contents, and the `table_size` bytes of rows that compacting goes
// through, and the list is about to grow all the same.
pub inline fn Contents.should_compact(self, next_size: Size, table_size: Size) -> Bool {
  @gap_size > @small.size - @gap_size + table_size
    and 0 < next_size <= largest_small
    and (@gaps.get(units(next_size))?.is_empty() else true)
}

// Closes the gaps. `extent_of` gives each holder's extent, and `moved` tells it of its new one.
pub fn Contents.compact<T>(
  edit self,
  edit holders: [T],
  extent_of: fn(T) -> Extent,
  moved: fn(edit T, Extent),
) {
  before = @small.take()
  @small.reserve_exact(before.size - @gap_size + unit)
  (@gaps, @gap_size) = ([], 0)
  for edit holder in holders {
    Extent { at, size } = extent_of(holder)
    if size <= largest_small { moved(edit holder, @add(before[at..at + size])) }
  }
}

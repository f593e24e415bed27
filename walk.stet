// Visits the paths in a tree of names in byte order, by sorting each folder's names as it's
// reached. That's much less work than sorting whole paths, most of whose bytes are the same.

import sorted/numbers

// A name in a folder. One that `opens` stands for all the paths beneath the name, which sort as if
// it had a slash on its end. So a folder may need two lines: "a" < "a-" < "a/b".
pub data Line { name: Str, id: Size, opens: Bool = false }

// A folder that's being walked. Its lines start at `base`, and `next` is the next to be visited.
data Level { base: Size, next: Size, prefix_size: Size }

// `list` adds the lines of the folder with some id, and `visit` gets each path with its line's id.
pub inline fn in_order(top: Size, list: fn(Size, edit List<Line>), visit: fn(take Text, Size)) {
  var lines = List<Line>(), order = List<u64>(), above = List<Level>(), prefix = ""
  var level = Level { base: 0, next: 0, prefix_size: 0 }, folder = top
  loop {
    list(folder, edit lines)
    order.grow_to(lines.size, 0)
    sort(lines[level.base..], edit order[level.base..])

    loop {
      if level.next == lines.size {
        lines.truncate(level.base)
        order.truncate(level.base)
        level = above.pop() else return
        prefix.truncate(level.prefix_size)
        continue
      }

      line = lines[level.base + Int(order[level.next])]
      level.next += 1
      if line.opens {
        above.push(level)
        prefix.add(line.name)
        prefix.push('/')
        level = Level { base: lines.size, next: lines.size, prefix_size: prefix.size }
        folder = line.id
        break
      }

      visit("{prefix}{line.name}", line.id)
    }
  }
}

// Fills `order` with the lines' positions, from the first in byte order to the last.
fn sort(lines: [Line], edit order: [u64]) {
  for index in 0..order.size { order[index] = u64(index) }
  if order.size > 1 { sort_from(lines, edit order, 0, max_rounds) }
}

// Names that still tie after this many rounds of sorting by a few bytes are compared whole.
const max_rounds = 6

// Sorts positions whose lines are the same for `skipped` bytes. Each is packed into one number with
// as many of its next bytes as fit, since numbers can be sorted without a branch for each pair.
// allow(deep-input): it goes no deeper than `max_rounds`.
fn sort_from(lines: [Line], edit order: [u64], skipped: Size, rounds: Size) {
  decreases rounds

  if rounds == 0 {
    order.sort_by(index => lines[Int(index)].text())
    return
  }

  index_size = (u64(lines.size - 1).bit_width() + 7) / 8
  index_mask = (u64(1) << (8 * index_size)) - 1
  for edit key in order { key |= lines[Int(key)].word_at(skipped) & ~index_mask }
  numbers.sort_u64s(edit order)

  var start = 0
  while start < order.size {
    first = order[start]
    order[start] &= index_mask
    var end = start + 1
    while end < order.size and (order[end] ^ first) <= index_mask {
      order[end] &= index_mask
      end += 1
    }

    if end - start > 1 {
      sort_from(lines, edit order[start..end], skipped + 8 - index_size, rounds - 1)
    }

    start = end
  }
}

fn Line.text(self) -> Text {
  if @opens { "{@name}/" } else { @name }
}

// Eight bytes of `text`, with the first one highest, and zeros for those past its end.
inline fn Line.word_at(self, at: Size) -> u64 {
  rest = @name.size - at
  if rest >= 8 { return @name.bytes.load_be64(at) }
  if rest < 0 { return 0 }
  slash = u64(@opens) * '/'
  (@name.bytes[at..].load_le64_padded() | (slash << (8 * rest))).swap_bytes()
}

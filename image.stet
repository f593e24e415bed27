// A whole volume as bytes. Fixed-size numbers are little-endian.
//
//   4 bytes   "WCV1", or "WCV2" if the area has grown and reaches back past the records that it has
//   varint    only in "WCV2", the position of the oldest of those
//   varint    the journal's position
//   8 bytes   the journal's digest
//   varint    the size of the circular area, and then the area, from its oldest byte
//   the rows  of the file table, in order
//   4 bytes   the CRC-32 of all of the above
//
// A row is one byte: 0 if it's vacant, 1 for a file or 2 for a folder. The last two go on with a
// parent's number and a name, and a file with its revision and contents. Numbers there are varints,
// and names and contents come after a varint of their size. A file's checksum isn't kept, since a
// mount works it out from the contents.

import crc
import cursor
import leb128
import ./journal { Journal }
import ./ring { Ring }
import ./records { Number, put_head, put_sized }
import ./tree { Loader, Tree, lookahead }

const magic = "WCV1"
const grown_magic = "WCV2"

pub type BadImage = not_an_image | damaged

BadImage is Shown {
  fn text(self) -> Text {
    match self {
      :not_an_image => "this isn't a volume's image"
      :damaged => "the volume's image is damaged"
    }
  }
}

// The CRC-32 of the first `size` bytes of an image. An image is far larger than the cache, so it's
// summed a piece at a time, while that piece is being worked on.
type Sum { value: u32 = 0, size: Size = 0 }

const piece_size = 64 << 10

fn Sum.extend_to(edit self, image: [u8], size: Size) {
  @value = crc.crc32(@value, image[@size..size])
  @size = size
}

// A row has a byte and up to four varints, beside its name and contents. So has all the rest.
const framing_size = 1 + 4 * leb128.max_size

// All that comes before the rows.
pub spec fn head_of(journal: Journal) -> [u8] {
  (if journal.start() > max(0, journal.end() - journal.ring.capacity()) {
    grown_magic.bytes + leb128.encoding(journal.start())
  } else {
    magic.bytes
  })
    + leb128.encoding(journal.end())
    + journal.digest().le_bytes()
    + leb128.encoding(journal.ring.capacity())
    + journal.newest()
}

pub fn encode(tree: Tree, journal: Journal) -> List<u8> {
  // The image has the area's bytes in order, with the batch on their end.
  claim head_of(journal).is_prefix_of(result[..result.size - 4])

  var out = List<u8>(), sum = Sum {}
  out.reserve_exact(
    journal.ring.capacity() + tree.max_text_size() + framing_size * (tree.row_count() + 1)
  )
  if journal.has_gap() {
    out.extend(grown_magic)
    leb128.put(edit out, u64(journal.kept_from))
  } else {
    out.extend(magic)
  }

  leb128.put(edit out, u64(journal.position()))
  out.put_le64(journal.whole_digest())
  leb128.put(edit out, u64(journal.ring.capacity()))
  area = journal.area()
  put_summed(edit out, area.older, edit sum)
  put_summed(edit out, area.newer, edit sum)
  put_summed(edit out, area.pending, edit sum)
  prove out == head_of(journal)

  for number in 0..tree.row_count() {
    tree.prefetch_contents(number + lookahead)
    encode_row(tree, number, edit out)
    if out.size - sum.size >= piece_size { sum.extend_to(out, out.size) }
  }

  sum.extend_to(out, out.size)
  out.put_le32(sum.value)
  out
}

fn put_summed(edit out: List<u8>, bytes: [u8], edit sum: Sum) {
  claim out == old out + bytes

  var done = 0
  while done < bytes.size {
    end = min(done + piece_size, bytes.size)
    out.extend(bytes[done..end])
    sum.extend_to(out, out.size)
    done = end
  }
}

inline fn encode_row(tree: Tree, number: Number, edit out: List<u8>) {
  claim (old out).is_prefix_of(out)

  node = tree.get(number) else return out.push(0)
  name = tree.name(number)
  put_head(edit out, if node.use == :file { 1 } else { 2 }, node.parent, name.size)
  out.extend(name)
  if node.use == :file {
    leb128.put(edit out, u64(node.revision))
    put_sized(edit out, tree.read(number))
  }
}

pub fn decode(bytes: [u8]) -> (Tree, Journal) fails BadImage {
  claim if succeeds {
    result.0.is_sound() and result.0.is_rooted() and result.0.is_unmarked()
  }

  claim every saved: Journal {
    if succeeds and head_of(saved).is_prefix_of(bytes[..bytes.size - 4]) {
      result.1.follows(saved, [])
    }
  }

  if not bytes.starts_with(magic) and not bytes.starts_with(grown_magic) { fail :not_an_image }
  end = bytes.size - 4
  if end < magic.size { fail :damaged }
  decode_parts(bytes[..end], bytes.load_le32(end)) catch cursor.Error(_) { fail :damaged }
}

fn decode_parts(bytes: [u8], checksum: u32) -> (Tree, Journal) {
  claim if succeeds {
    result.0.is_sound() and result.0.is_rooted() and result.0.is_unmarked()
  }

  claim every saved: Journal {
    if succeeds and head_of(saved).is_prefix_of(bytes) { result.1.follows(saved, []) }
  }

  var input = cursor.new(bytes), sum = Sum {}
  kept_from = if input.bytes(magic.size) == grown_magic.bytes { input.varint_size() } else { 0 }
  position = input.varint_size()
  digest = input.le64()
  saved_area = input.length_prefixed()
  if saved_area.is_empty() or kept_from > position { fail BadImage.damaged }

  var area = List<u8>()
  area.reserve_exact(saved_area.size)
  while area.size < saved_area.size {
    invariant area.is_prefix_of(saved_area)

    area.extend(saved_area[area.size..].first_items(piece_size))
    sum.extend_to(bytes, input.position() - saved_area.size + area.size)
  }

  prove area == saved_area
  var rows = Loader.new(input.remaining())
  while not input.is_at_end() {
    if input.position() >= sum.size {
      sum.extend_to(bytes, min(input.position() + piece_size, bytes.size))
    }

    decode_row(edit input, position, edit rows)
  }

  sum.extend_to(bytes, bytes.size)
  if sum.value != checksum { fail BadImage.damaged }
  tree = rows.finish() else fail BadImage.damaged
  (tree, Journal.restore(Ring.restore(area, position), digest, kept_from))
}

inline fn decode_row(edit input: cursor.Cursor, position: Size, edit rows: Loader) {
  tag = input.u8()
  if tag == 0 { return rows.add_vacant() }
  if tag > 2 { fail BadImage.damaged }

  parent = input.varint_size()
  name = input.length_prefixed().utf8() else fail BadImage.damaged
  if tag == 2 { return rows.add_folder(parent, name) }

  // A revision from the future could be given again by a later write.
  revision = input.varint_size()
  if revision > position { fail BadImage.damaged }
  rows.add_file(parent, name, input.length_prefixed(), revision)
}

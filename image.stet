// A whole volume as bytes. Fixed-size numbers are little-endian.
//
//   4 bytes   "WCV1"
//   varint    the journal's position
//   8 bytes   the journal's digest
//   varint    the size of the circular area, and then the area, from its oldest byte
//   the rows  of the file table, in order
//   4 bytes   the CRC-32 of all of the above
//
// A row is one byte: 0 if it's vacant, 1 for a file or 2 for a folder. The last two go on with a
// parent's number and a name, and a file with its revision and contents. Numbers there are varints,
// and names and contents come after a varint of their size.

import crc
import leb128
import ./journal { Journal }
import ./ring { Ring }
import ./records { Number, put_head, put_sized, read_size, read_sized }
import ./tree { Loader, Tree, lookahead }

const magic = "WCV1"

pub type BadImage = not_an_image | damaged

BadImage is Shown {
  fn text(self) -> Text {
    match self {
      :not_an_image => "this isn't a volume's image"
      :damaged => "the volume's image is damaged"
    }
  }
}

// The CRC-32 of the first `size` bytes of an image. An image is far larger than the cache, so it's
// summed a piece at a time, while that piece is being worked on.
type Sum { value: u32 = 0, size: Size = 0 }

const piece_size = 64 << 10

fn Sum.extend_to(edit self, image: [u8], size: Size) {
  @value = crc.crc32(@value, image[@size..size])
  @size = size
}

// A row has a byte and up to four varints, beside its name and contents. So has all the rest.
const framing_size = 1 + 4 * leb128.max_size

pub fn encode(tree: Tree, journal: Journal) -> List<u8> {
  var out = List<u8>(), sum = Sum {}
  out.reserve_exact(
    journal.ring.capacity() + tree.max_text_size() + framing_size * (tree.row_count() + 1)
  )
  out.extend(magic)
  leb128.put(edit out, u64(journal.position()))
  out.put_le64(journal.whole_digest())
  leb128.put(edit out, u64(journal.ring.capacity()))
  area = journal.area()
  for part in [area.older, area.newer, area.pending] {
    for piece in part.chunks(piece_size) {
      out.extend(piece)
      sum.extend_to(out, out.size)
    }
  }

  for number in 0..tree.row_count() {
    tree.prefetch_contents(number + lookahead)
    encode_row(tree, number, edit out)
    if out.size - sum.size >= piece_size { sum.extend_to(out, out.size) }
  }

  sum.extend_to(out, out.size)
  out.put_le32(sum.value)
  out
}

inline fn encode_row(tree: Tree, number: Number, edit out: List<u8>) {
  node = tree.get(number) else return out.push(0)
  name = tree.name(number)
  put_head(edit out, if node.use == :file { 1 } else { 2 }, node.parent, name.size)
  out.extend(name)
  if node.use == :file {
    leb128.put(edit out, u64(node.revision))
    put_sized(edit out, tree.read(number))
  }
}

pub fn decode(bytes: [u8]) -> (Tree, Journal) fails BadImage {
  if not bytes.starts_with(magic) { fail :not_an_image }
  end = bytes.size - 4
  if end < magic.size { fail :damaged }
  decode_parts(bytes[..end], bytes.load_le32(end)) else fail :damaged
}

fn decode_parts(bytes: [u8], checksum: u32) -> (Tree, Journal)? {
  var at: Size = magic.size, sum = Sum {}
  position = try read_size(bytes, edit at)
  digest = try bytes.le64(at)
  at += 8
  saved_area = try read_sized(bytes, edit at)
  if saved_area.is_empty() { return none }

  var area = List<u8>()
  area.reserve_exact(saved_area.size)
  for piece in saved_area.chunks(piece_size) {
    area.extend(piece)
    sum.extend_to(bytes, at - saved_area.size + area.size)
  }

  var rows = Loader.new(bytes.size - at)
  while at < bytes.size {
    if at >= sum.size { sum.extend_to(bytes, min(at + piece_size, bytes.size)) }
    if not decode_row(bytes, edit at, position, edit rows) { return none }
  }

  sum.extend_to(bytes, bytes.size)
  if sum.value != checksum { return none }
  (try rows.finish(), Journal.restore(Ring.restore(area, position), digest))
}

// Returns false if the bytes aren't a row.
inline fn decode_row(bytes: [u8], edit at: Size, position: Size, edit rows: Loader) -> Bool {
  tag = bytes[at]
  at += 1
  if tag == 0 {
    rows.add_vacant()
    return true
  }

  parent = read_size(bytes, edit at) else return false
  name = read_sized(bytes, edit at)?.utf8() else return false
  if tag == 2 { rows.add_folder(parent, name) }
  if tag != 1 { return tag == 2 }

  // A revision from the future could be given again by a later write.
  revision = read_size(bytes, edit at) else return false
  if revision > position { return false }
  rows.add_file(parent, name, read_sized(bytes, edit at) else return false, revision)
  true
}

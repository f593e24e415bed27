// A whole volume as bytes. Fixed-size numbers are little-endian.
//
//   4 bytes   "WCV1"
//   varint    the journal's position
//   8 bytes   the journal's digest
//   varint    the size of the circular area, and then the area, from its oldest byte
//   the rows  of the file table, in order
//   4 bytes   the CRC-32 of all of the above
//
// A row is one byte: 0 if it's vacant, 1 for a file or 2 for a folder. The last two go on with a
// parent's number and a name, and a file with its revision and contents. Numbers there are varints,
// and names and contents come after a varint of their size.

import crc
import cursor
import leb128
import ./journal { Journal }
import ./ring { Ring }
import ./records { Number, put_sized }
import ./tree { Loader, Tree, lookahead }

const magic = "WCV1"

pub type BadImage = not_an_image | damaged

BadImage is Shown {
  fn text(self) -> Text {
    match self {
      :not_an_image => "this isn't a volume's image"
      :damaged => "the volume's image is damaged"
    }
  }
}

pub fn encode(tree: Tree, journal: Journal) -> List<u8> {
  var out = copy magic.bytes
  leb128.put(edit out, u64(journal.position()))
  out.put_le64(journal.whole_digest())
  leb128.put(edit out, u64(journal.ring.capacity()))
  area = journal.area()
  for piece in [area.older, area.newer, area.pending] { out.extend(piece) }
  for number in 0..tree.row_count() {
    tree.prefetch_contents(number + lookahead)
    encode_row(tree, number, edit out)
  }

  out.put_le32(crc.crc32(0, out))
  out
}

inline fn encode_row(tree: Tree, number: Number, edit out: List<u8>) {
  node = tree.get(number) else return out.push(0)
  out.push(if node.use == :file { 1 } else { 2 })
  leb128.put(edit out, u64(node.parent))
  put_sized(edit out, tree.name(number))
  if node.use == :file {
    leb128.put(edit out, u64(node.revision))
    put_sized(edit out, tree.read(number))
  }
}

pub fn decode(bytes: [u8]) -> (Tree, Journal) fails BadImage {
  if not bytes.starts_with(magic) { fail :not_an_image }
  end = bytes.size - 4
  if end < magic.size or bytes.load_le32(end) != crc.crc32(0, bytes[..end]) { fail :damaged }
  decode_parts(bytes[magic.size..end]) catch cursor.Error(_) { fail :damaged }
}

fn decode_parts(bytes: [u8]) -> (Tree, Journal) {
  var input = cursor.new(bytes)
  position = input.varint_size()
  digest = input.le64()
  area = input.length_prefixed()
  if area.is_empty() { fail BadImage.damaged }

  var rows = Loader.new(input.remaining())
  while not input.is_at_end() { decode_row(edit input, position, edit rows) }
  tree = rows.finish() else fail BadImage.damaged
  (tree, Journal.restore(Ring.restore(area, position), digest))
}

inline fn decode_row(edit input: cursor.Cursor, position: Size, edit rows: Loader) {
  tag = input.u8()
  if tag == 0 { return rows.add_vacant() }
  if tag > 2 { fail BadImage.damaged }

  parent = input.varint_size()
  name = input.length_prefixed().utf8() else fail BadImage.damaged
  if tag == 2 { return rows.add_folder(parent, name) }

  // A revision from the future could be given again by a later write.
  revision = input.varint_size()
  if revision > position { fail BadImage.damaged }
  rows.add_file(parent, name, input.length_prefixed(), revision)
}

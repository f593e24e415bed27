// A whole volume as bytes.

import crc
import cursor
import leb128
import whatchanged { BadImage }
import ./journal { Journal }
import ./tree { File, Node, Tree }

const magic = "WCV1"
const grown_magic = "WCV2"

pub fn encode(tree: Tree, journal: Journal) -> List<u8> {
  var out = copy magic.bytes
  if journal.reach < min(journal.end, journal.area.size) {
    out = grown_magic.bytes
    leb128.put(edit out, u64(journal.end - journal.reach))
  }

  leb128.put(edit out, u64(journal.end))
  out.put_le64(journal.digest)
  leb128.put(edit out, u64(journal.area.size))
  out.extend(journal.area)
  for number in 0..tree.row_count() {
    if tree.get(number) is some(node) { encode_node(node, edit out) } else { out.push(0) }
  }

  out.put_le32(crc.crc32(0, out))
  out
}

fn encode_node(node: Node, edit out: List<u8>) {
  out.push(if node.body is :file(_) { 1 } else { 2 })
  leb128.put(edit out, u64(node.parent))
  cursor.put_length_prefixed(edit out, node.name)
  if node.body is :file(file) {
    leb128.put(edit out, u64(file.revision))
    cursor.put_length_prefixed(edit out, file.contents)
  }
}

pub fn decode(bytes: [u8]) -> (Tree, Journal) fails BadImage {
  has_grown = bytes.starts_with(grown_magic)
  if not has_grown and not bytes.starts_with(magic) { fail :not_an_image }
  end = bytes.size - 4
  if end < magic.size or bytes.load_le32(end) != crc.crc32(0, bytes[..end]) { fail :damaged }
  decode_parts(bytes[magic.size..end], has_grown) catch cursor.Error(_) { fail :damaged }
}

fn decode_parts(bytes: [u8], has_grown: Bool) -> (Tree, Journal) {
  var input = cursor.new(bytes)
  oldest = if has_grown { input.varint_size() } else { 0 }
  position = input.varint_size()
  digest = input.le64()
  area = input.length_prefixed()
  if area.is_empty() or oldest > position { fail BadImage.damaged }

  var rows = List<Node?>()
  while not input.is_at_end() { rows.push(decode_row(edit input, position)) }
  tree = Tree.restore(rows) else fail BadImage.damaged
  (tree, Journal { area, reach: min(position - oldest, area.size), end: position, digest })
}

fn decode_row(edit input: cursor.Cursor, position: Size) -> Node? {
  tag = input.u8()
  if tag == 0 { return none }
  if tag > 2 { fail BadImage.damaged }

  parent = input.varint_size()
  name = input.length_prefixed().utf8() else fail BadImage.damaged
  if tag == 2 { return Node { parent, name, body: :folder(Map()) } }

  // A revision from the future could be given again by a later write.
  revision = input.varint_size()
  if revision > position { fail BadImage.damaged }
  Node { parent, name, body: :file(File { contents: input.length_prefixed(), revision }) }
}

// Times a folder of names that were chosen for their hashes, with a thousand files and with a
// hundred thousand. It fails if a write, a poll or a mount is much slower in the large one.
import whatchanged { Cursor, Volume }
import ./timing { best_of, changes_of, has_grown, nanoseconds_each, nanoseconds_per_call }

// The names' hashes all have a top byte of zero, or are all the same.
type Craft = same_top_byte | same_hash

fn letters(n: Int, count: Int) -> List<u8> {
  List.filled_by(count, at => u8('a' + ((n >> (4 * at)) & 15)))
}

// The package's hash of the first word of a name. index.tests checks that it's still this one.
fn first_hash(name: [u8], size: u64) -> u64 {
  bits = (size *% 0xd6e8_feb8_6659_fd93) ^ name.load_le64_padded()
  odd: u64 = 0x9e37_79b9_7f4a_7c15
  (bits *% odd) ^ bits.mul_high(odd)
}

// Returns the nth candidate, if it has such a hash.
fn Craft.attempt(self, n: Int) -> Text? {
  var name = letters(n, if self == :same_hash { 8 } else { 7 })
  match self {
    :same_top_byte => if first_hash(name, 7) >> 56 != 0 { return none }
    :same_hash => name.put_le64(first_hash(name, 16))  // The second word cancels the first.
  }

  if name.is_ascii() and not name.has('/') { name.into_text() } else { none }
}

fn Craft.paths(self, count: Int) -> List<Text> {
  var paths = List<Text>(), n = 0
  while paths.size < count {
    if @attempt(n) is some(name) { paths.push("app/{name}") }
    n += 1
  }

  paths
}

fn volume_of(paths: [Text]) -> Volume {
  var volume = Volume.new(1 << 14)
  volume.make_folders("app")
  for path in paths { volume.write(path, "") }
  volume
}

fn poll_the_saves(volume: Volume, cursor: Cursor) {
  count = changes_of(volume.changes_since(cursor, "app")).size
  if count != 100 { panic("{count} changes, not 100") }
}

fn poll_time(volume: Volume, cursor: Cursor) -> Int {
  nanoseconds_per_call(() => poll_the_saves(volume, cursor), calls_per_round: 20)
}

fn time_per_file<E>(paths: [Text], work: fn() fails E) -> Int {
  best_of(5, () => nanoseconds_each(paths.size, work))
}

fn measure(paths: [Text]) -> List<(Text, Int)> {
  var volume = volume_of(paths)
  cursor = volume.cursor()
  for path in paths.last_items(100) {
    volume.write("app/tmp", "saved")
    volume.move("app/tmp", path)
  }

  image = volume.to_image()
  [
    ("writing a file", time_per_file(paths, () => { _ = volume_of(paths) })),
    ("mounting a file", time_per_file(paths, () => { _ = Volume.from_image(image) })),
    ("polling 100 saves", poll_time(volume, cursor)),
    ("the same, mounted", poll_time(Volume.from_image(image), cursor)),
  ]
}

fn main() -> u8 {
  var is_flat = true
  for craft in Craft.all {
    paths = craft.paths(100_000)
    large = measure(paths)
    for at, (task, small) in measure(paths[..1000]) {
      Console.print("{craft.name}, {task}: {small} ns, and then {large[at].1} ns")
      if has_grown(small, large[at].1) { is_flat = false }
    }
  }

  if is_flat { 0 } else { 1 }
}

// Times working days in a frontend project of 100,000 files, which three tools watch.
//
//   days [COUNT]         prints how long each part of a day took
//   days COUNT digest    prints a checksum of every answer instead, to compare two builds by
import crc
import random { Rng }
import whatchanged { Snapshot, Volume }

table Part        | event_count: Int {
  single_saves    | 2000
  idle_polls      | 2000
  renamed_saves   | 200
  folder_renames  | 20
  formatter_runs  | 5
  branch_switches | 10
  builds          | 10
  install         | 1
  restart         | 1
}

const words: List<Text> = [
  "button", "cart", "chart", "config", "dialog", "editor", "format", "helpers", "index", "layout",
  "menu", "parser", "profile", "router", "search", "session", "table", "theme", "utils", "widget",
]

const source_folder_count = 200

type Tool { folder: Text, seen: Snapshot }

// A source folder, and the names of the files in it.
type Folder { path: Text, names: List<Text> }

// A folder that's written in one go, and the whole paths of its files.
type Batch { folder: Text, paths: List<Text> }

type Project {
  volume: Volume,
  rng: Rng,
  // Each file's contents are a piece of this.
  noise: List<u8>,
  sources: List<Folder> = [],
  packages: List<Batch> = [],
  output: List<Batch> = [],
  tools: List<Tool> = [],
  // Makes each new name different from all before it.
  serial: Int = 0,
  // The checksum of the answers so far, if one is wanted.
  digest: u64?,
}

fn Project.word(edit self) -> Text { copy words[@rng.below(words.size)] }

fn Project.new_name(edit self, ending: Str) -> Text {
  @serial += 1
  "{@word()}-{@serial.to_radix(36, 1)}{ending}"
}

// Writes from 16 to 271 bytes.
fn Project.write(edit self, path: Str) {
  bits = @rng.next()
  start = Int(bits & 0xfff)
  @volume.write(path, @noise[start..start + 16 + Int(bits >> 56)])
}

fn Project.write_all(edit self, batch: Batch) {
  @volume.make_folders(batch.folder)
  for path in batch.paths { @write(path) }
}

fn Project.new_batch(edit self, take folder: Text, count: Int, ending: Str) -> Batch {
  paths = List.filled_by(count, _ => "{folder}/{@new_name(ending)}")
  Batch { folder, paths }
}

fn Project.new(wants_digest: Bool) -> Project {
  var rng = random.new(1)
  noise = rng.bytes(8192)
  digest: u64? = if wants_digest { 0 } else { none }
  var project = Project { volume: Volume.new(16 << 20), rng, noise, digest }
  project.fill()
  for folder in ["app", "app/src", "app/dist"] {
    project.tools.push(Tool { folder, seen: project.volume.scan(folder) })
  }

  project
}

fn Project.fill(edit self) {
  for n in 0..source_folder_count {
    path = "app/src/{words[n % 20]}/{@new_name("")}"
    names = List.filled_by(100, _ => @new_name(".tsx"))
    @volume.make_folders(path)
    for name in names { @write("{path}/{name}") }
    @sources.push(Folder { path, names })
  }

  for _ in 0..1500 {
    top = "app/node_modules/{@new_name("")}"
    for (folder, count) in [("", 5), ("/lib", 20), ("/lib/esm", 15), ("/types", 10)] {
      batch = @new_batch("{top}{folder}", count, ".js")
      @write_all(batch)
      @packages.push(batch)
    }
  }

  for n in 0..50 {
    batch = @new_batch("app/dist/{words[n % 5]}/chunks{n}", 100, ".min.js")
    @write_all(batch)
    @output.push(batch)
  }
}

fn Project.poll(edit self) {
  for edit tool in @tools {
    match @volume.changes_since(tool.seen.cursor, tool.folder) {
      :changes(changes, next) => {
        whatchanged.apply(edit tool.seen.listing, changes)
        tool.seen.cursor = next
        if @digest is some(digest) { @digest = crc.crc64(digest, "{changes} {next}") }
      }
      :rescan(_) => tool.seen = @volume.scan(tool.folder)
    }
  }
}

fn Project.any_source(edit self) -> Text {
  folder = @sources[@rng.below(@sources.size)]
  "{folder.path}/{folder.names[@rng.below(folder.names.size)]}"
}

// Saves directly, through a temporary file, or with the old file moved aside.
fn Project.save(edit self, path: Str, turn: Int) {
  match turn % 3 {
    0 => @write(path)
    1 => {
      temporary = "{path}.tmp"
      @write(temporary)
      @volume.move(temporary, path)
    }
    else => {
      aside = "{path}~"
      @volume.move(path, aside)
      @write(path)
      @volume.remove(aside)
    }
  }
}

fn Project.rename_and_save(edit self, turn: Int) {
  name = @new_name(".tsx")
  edit folder = @sources[@rng.below(@sources.size)]
  path = "{folder.path}/{name}"
  previous = replace(edit folder.names[@rng.below(folder.names.size)], name)
  @volume.move("{folder.path}/{previous}", path)
  @save(path, turn)
}

fn Project.rename_folder(edit self) {
  path = "app/src/{@word()}/{@new_name("")}"
  edit folder = @sources[@rng.below(@sources.size)]
  @volume.move(folder.path, path)
  folder.path = path
}

// Saves every fourth source, all in the same way.
fn Project.format(edit self, turn: Int) {
  for at in 0..@sources.size {
    for n in turn % 4..@sources[at].names.size by 4 {
      @save("{@sources[at].path}/{@sources[at].names[n]}", turn)
    }
  }
}

// Replaces 1,000 files as git does, by removing each first. Removes 500 others, and adds 500.
fn Project.switch_branch(edit self) {
  for _ in 0..500 {
    for _ in 0..2 {
      path = @any_source()
      @volume.remove(path)
      @write(path)
    }

    name = @new_name(".tsx")
    edit folder = @sources[@rng.below(@sources.size)]
    added = "{folder.path}/{name}"
    previous = replace(edit folder.names[@rng.below(folder.names.size)], name)
    @volume.remove("{folder.path}/{previous}")
    @write(added)
  }
}

// A tenth of the output gets new names, as when a name has a hash of the contents in it.
fn Project.build(edit self) {
  @volume.remove_all("app/dist")
  var output = @output.take()
  for edit batch in output {
    for _ in 0..10 {
      batch.paths[@rng.below(batch.paths.size)] = "{batch.folder}/{@new_name(".min.js")}"
    }

    @write_all(batch)
    for n in 0..20 {
      temporary = "{batch.folder}/.tmp-{n}"
      @write(temporary)
      @volume.remove(temporary)
    }
  }

  @output = output
}

fn Project.install(edit self) {
  @volume.remove_all("app/node_modules")
  packages = @packages.take()
  for batch in packages { @write_all(batch) }
  @packages = packages
}

fn Project.restart(edit self) {
  image = @volume.to_image()
  if @digest is some(digest) { @digest = crc.crc64(digest, image) }
  @volume = Volume.from_image(image)
  @tools[0].seen = @volume.scan(@tools[0].folder)
}

fn Project.act(edit self, part: Part, turn: Int) {
  match part {
    :idle_polls => {}
    :single_saves => @save(@any_source(), turn)
    :renamed_saves => @rename_and_save(turn)
    :folder_renames => @rename_folder()
    :formatter_runs => @format(turn)
    :branch_switches => @switch_branch()
    :builds => @build()
    :install => @install()
    :restart => @restart()
  }
}

fn main() -> u8 {
  (day_count, wants_digest) = match Env.args() {
    [] => (20, false)
    [count] if count.to_int() is some(n) and n > 0 => (n, false)
    [count, "digest"] if count.to_int() is some(n) => (n, true)
    else => {
      Log.line("usage: days [COUNT [digest]]")
      return 2
    }
  }

  began = Clock.monotonic()
  var project = Project.new(wants_digest)
  built = Clock.monotonic()
  var acting = List.filled(Part.all.size, 0s), polling = List.filled(Part.all.size, 0s)
  for _ in 0..day_count {
    for part in Part.all {
      for turn in 0..part.event_count {
        start = Clock.monotonic()
        project.act(part, turn)
        acted = Clock.monotonic()
        project.poll()
        acting[Int(part)] += acted - start
        polling[Int(part)] += Clock.monotonic() - acted
      }
    }
  }

  ended = Clock.monotonic()
  for tool in project.tools {
    if tool.seen != project.volume.scan(tool.folder) { panic("{tool.folder} is inexact") }
  }

  if project.digest is some(digest) {
    Console.print(digest.hex(16))
    return 0
  }

  Console.print("{"µs a day".pad_end(17)} {"events".pad_start(8)} {"polls".pad_start(8)}")
  for part in Part.all {
    spent = [acting[Int(part)], polling[Int(part)]]
    times = spent.map(time => "{time.micros() / day_count}".pad_start(8))
    Console.print("{part.name.pad_end(16)} {times.join(" ")}")
  }

  Console.print("{(built - began).ms()} ms to set up, {(ended - built).ms() / day_count} ms a day")
  0
}

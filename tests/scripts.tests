// Calls on a volume as a line of text, for cases that are worked out by hand.
import whatchanged { Patterns, Volume }
import ./polling { answer, no_patterns }

// Runs commands such as "write a; mv a b". A path gets the prefix unless it begins with a slash.
// `write` uses the command as the contents, and `blank` writes no bytes.
pub fn run(edit volume: Volume, script: Str, prefix: Str = "") {
  for command in script.split(';') {
    words = command.words().list()
    paths = words[1..].map(path => if path.starts_with("/") { "{path}" } else { "{prefix}{path}" })
    match (words[0], paths[..]) {
      ("write", [path]) => volume.write(path, command)
      ("blank", [path]) => volume.write(path, "")
      ("mkdir", [path]) => volume.make_folders(path)
      ("mv", [from, to]) => volume.move(from, to)
      ("rm", [path]) => volume.remove_all(path)
      else => panic("not a command: {command}")
    }
  }
}

pub fn volume_after(script: Str) -> Volume {
  var volume = Volume.new(4096)
  run(edit volume, script)
  volume
}

// Runs the script between a scan and a poll of the folder, and returns the poll's `answer`.
pub fn reported_in(
  folder: Str,
  take volume: Volume,
  script: Str,
  prefix: Str = "",
  ignoring: Patterns = no_patterns,
) -> Text {
  seen = volume.scan(folder, ignoring)
  run(edit volume, script, prefix)
  answer(volume, seen, folder, ignoring)
}

pub const project = "mkdir p/src/lib; write p/src/app; write p/src/main; write p/src/lib/util; "
  + "mkdir out/kit/bin; write out/kit/bin/tool; write out/note"

// What a tool that watches p/src in that project is told of the script.
pub fn reported(script: Str) -> Text { reported_in("p/src", volume_after(project), script) }

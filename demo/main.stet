// A build tool that keeps its listing of app/ up to date while someone works on the project.
import whatchanged { Snapshot, Volume }

fn poll(volume: Volume, edit seen: Snapshot, what_happened: Str) {
  Console.print(what_happened)
  match volume.changes_since(seen.cursor, "app") {
    :changes(changes, next) => {
      for change in changes { Console.print("  {change}") }
      if changes.is_empty() { Console.print("  nothing has changed") }
      whatchanged.apply(edit seen.listing, changes)
      seen.cursor = next
    }
    :rescan(reason) => {
      seen = volume.scan("app")
      Console.print("  rescanned {seen.listing.size} paths, because {reason}")
    }
  }
}

fn main() {
  var volume = Volume.new(4096)
  volume.make_folders("app/widgets")
  volume.write("app/index.js", "import './widgets/button.js'")
  volume.write("app/widgets/button.js", "export const label = 'OK'")
  volume.write("app/widgets/slider.js", "export const steps = 10")
  var seen = volume.scan("app")

  volume.write("app/index.js.tmp", "import './ui/button.js'")
  volume.move("app/index.js", "app/index.js~")
  volume.move("app/index.js.tmp", "app/index.js")
  volume.remove("app/index.js~")
  poll(volume, edit seen, "An editor saves through two temporary files:")

  volume.write("app/.lock", "")
  volume.remove("app/.lock")
  poll(volume, edit seen, "A lock file comes and goes:")

  volume.move("app/widgets", "app/ui")
  volume.remove("app/ui/slider.js")
  volume.write("app/ui/menu.js", "export const items = []")
  poll(volume, edit seen, "A folder is renamed, and then tidied:")

  // The volume and the cursor are both saved, and read back.
  saved_cursor = "{seen.cursor}"
  volume.write("app/ui/button.js", "export const label = 'Go'")
  volume = Volume.from_image(volume.to_image())
  seen.cursor = whatchanged.Cursor.parse(saved_cursor) else panic("a cursor reads its own text")
  poll(volume, edit seen, "A file is edited while the tool is off, and the machine restarts:")

  volume.make_folders("app/node_modules")
  for n in 0..1000 { volume.write("app/node_modules/{n}.js", "") }
  poll(volume, edit seen, "An install records more than the 4 KB area holds:")
}

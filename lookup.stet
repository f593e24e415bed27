// Follows a path from the root to what it names, or says why it's refused.

part of whatchanged

// Where a path ends: a name, which may or may not be in use, in a folder that exists. `prefix` is
// all of the path that came before the name.
data Resolved { prefix: Str, folder: Number, name: Str }

// Calls tend to come in runs about one folder. This is the folder of the last change, and a way to
// spell its path, with a slash on the end unless it's empty.
type Recent { prefix: Text = "", folder: Number = root }

// The room for a prefix is used again, unless it took more bytes than this.
const long_prefix = 1024

// `path` has to lead to the folder.
inline fn Recent.remember(edit self, folder: Number, path: Str) {
  if folder == @folder and path == @prefix { return }
  @folder = folder
  if @prefix.size > long_prefix { @prefix = "" } else { @prefix.clear() }
  @prefix.add(path)
  if path.bytes.last() is some(last) and last != '/' { @prefix.push('/') }
}

// Returns none if nothing is at the path.
fn Volume.find(self, path: Str) -> Number? fails Refused {
  var at = root
  for name in names_in(path) { at = try @tree.child(at, name) }
  at
}

inline fn Volume.node_at(self, target: Resolved, path: Str) -> Number fails Refused {
  @tree.child(target.folder, target.name) else fail Refused { reason: :missing, path }
}

inline fn Volume.removable(self, path: Str) -> (Resolved, Number) fails Refused {
  from path

  target = @resolve(path) else fail Refused { reason: :is_the_root, path }
  (target, @node_at(target, path))
}

// Returns none for the root.
inline fn Volume.resolve(self, path: Str) -> Resolved? fails Refused {
  from path

  @resolve_near(@recent.prefix, @recent.folder, path)
}

// `prefix` is known to lead to `folder`, which saves the walk if the path only adds a name to it.
inline fn Volume.resolve_near(self, prefix: Str, folder: Number, path: Str) -> Resolved?
    fails Refused {
  from path

  if path.strip_prefix(prefix) is some(name) and is_name(name) {
    return Resolved { prefix: path[..prefix.size], folder, name }
  }

  @walk_to(path)
}

// This doesn't begin with `check_path`, which would cost each good path a second pass.
fn Volume.walk_to(self, path: Str) -> Resolved? fails Refused {
  from path

  // A name is only looked up once another follows it. Until the first, `name` is empty.
  var folder = root, name = path[..0], name_at = 0, at = 0
  for piece in path.split('/') {
    if goes_down(piece, path) {
      if not name.is_empty() { folder = @enter(folder, name, path) }
      (name, name_at) = (piece, at)
    }

    at += piece.size + 1
  }

  if name.is_empty() { none } else { Resolved { prefix: path[..name_at], folder, name } }
}

// Returns a folder that the path goes through.
inline fn Volume.enter(self, parent: Number, name: Str, path: Str) -> Number fails Refused {
  found = @tree.child(parent, name)
  if found is some(number) and @is_folder(number) { return number }

  // A ".." anywhere in a path comes before any other reason.
  check_path(path)
  fail Refused { reason: if found is none { :missing } else { :not_a_folder }, path }
}

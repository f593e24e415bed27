// How a path is read. It's made of pieces with slashes between them. An empty piece and "." are
// skipped, ".." gets the path refused, and any other piece is a name.

import ./whatchanged { Refused }

const parent_piece = ".."

pub inline fn is_skipped(piece: Str) -> Bool { piece == "" or piece == "." }

// Whether a file or a folder can be called this.
pub inline fn is_name(text: Str) -> Bool {
  not is_skipped(text) and text != parent_piece and not text.has('/')
}

pub inline fn check_path(path: Str) fails Refused {
  if path.split('/').has(parent_piece) { fail parent_refusal(path) }
}

// Whether a piece of the path is a name to follow. This checks the path as it's read.
pub inline fn goes_down(piece: Str, path: Str) -> Bool fails Refused {
  if piece == parent_piece { fail parent_refusal(path) }
  not is_skipped(piece)
}

pub fn names_in(path: Str) -> List<Str> fails Refused {
  path.split('/').filter(piece => goes_down(piece, path))
}

fn parent_refusal(path: Str) -> Refused { Refused { reason: :parent_in_path, path } }

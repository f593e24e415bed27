// The part of a view that's beneath the watched folder, and the paths within it.

import whatchanged { Rescan }
import ./records { Number, root }
import ./view { View }

// `top` is none if the watched path wasn't a folder. `known` says of each folder that has been
// climbed through whether it's beneath the top, so that none is climbed through twice.
pub type Region {
  pub readonly view: View,
  pub readonly top: Number?,
  known: Map<Number, Bool> = Map(),
  climbed: List<Number> = [],
}

pub fn Region.new(take view: View, folder: [Str]) -> Region {
  from view

  top = view.folder_at(folder)
  Region { view, top }
}

// Whether a node is beneath the top, and isn't the top itself.
pub fn Region.has(edit self, number: Number) -> Bool fails Rescan {
  top = @top else return false
  if number == root { return false }

  @climbed.clear()
  var at = @view.place(number).parent
  while at != top and at != root and not @known.has(at) {
    // Only a loop of folders, which forged records could describe, is this long.
    if @climbed.size > @view.tree.row_count() { fail :damaged }
    @climbed.push(at)
    at = @view.place(at).parent
  }

  is_beneath = at == top or @known.get(at) == true
  for folder in @climbed { @known[folder] = is_beneath }
  is_beneath
}

// Returns the path from the top to a node that's beneath it.
pub fn Region.path(self, number: Number) -> Text fails Rescan {
  var names = List<Str>(), at = number
  while @top != at {
    place = @view.place(at)
    names.push(place.name)
    at = place.parent
  }

  names.reverse()
  names.join("/")
}

// Numbers the paths of a schema's files, so that following an include takes time for its own text
// alone. If it were joined to its folder's name, a long name and many includes could take hours.

// Two paths have the same number exactly when they're spelled alike.
pub type PathId = Size

// The path with no parts.
pub const main_folder: PathId = 0

// `parents` has what's left of each path that ends with a name, once a `..` has canceled that.
pub type Paths { ids: Map<(PathId, Text), PathId>, parents: Map<PathId, PathId> }

pub fn Paths.new() -> Paths { Paths { ids: Map(), parents: Map() } }

pub fn Paths.as_written(edit self, path: Str) -> PathId {
  var id = main_folder
  for part in path.split('/') { id = @extended(id, part) }
  id
}

// Drops each `.`, and has each `..` cancel the folder before it, if there is one.
pub fn Paths.joined(edit self, folder: PathId, path: Str) -> PathId {
  var id = folder
  for part in path.split('/') {
    if part == ".." and @parents.get(id) is some(parent) {
      id = parent
    } else if part != "." {
      id = @extended(id, part)
    }
  }

  id
}

pub fn Paths.folder_of(edit self, file: Str) -> PathId {
  slash = file.find_last('/') else return main_folder
  @joined(main_folder, file[..slash])
}

fn Paths.extended(edit self, path: PathId, part: Str) -> PathId {
  id = @ids.get_or_insert((path, part), @ids.size + 1)
  if part != ".." and part != "" { @parents[id] = path }
  id
}

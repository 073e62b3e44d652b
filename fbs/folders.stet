// Finds the file that an include names, among those that the caller passed, by README.md's rule.

// Two paths of files or folders have the same number exactly when they're spelled alike.
pub type FilePathId = Size

// The path with no parts.
pub const main_folder: FilePathId = 0

pub data PassedFile { name: Str, text: Str }

pub type PassedFiles {
  paths: FilePaths,
  all: Set<FilePathId>,
  pub readonly unread: Map<FilePathId, PassedFile>,
}

pub fn PassedFiles.new(includes: Map<Text, Text>, main_text: Str) -> PassedFiles {
  var files = PassedFiles { paths: FilePaths {}, all: Set(), unread: Map() }
  for name, text in includes {
    path = files.paths.as_written(name)
    files.all.add(path)

    // The main file has been read. It has no name here, so only its text can tell which it is.
    if text != main_text { files.unread[path] = PassedFile { name, text } }
  }

  files
}

// Looks in the folder of the file that has the include, and then for the name as it's written.
pub fn PassedFiles.find(edit self, folder: FilePathId, include: Str) -> FilePathId? {
  nearby = @paths.joined(folder, include)
  if @all.has(nearby) { return nearby }

  as_written = @paths.as_written(include)
  if @all.has(as_written) { as_written } else { none }
}

// Returns a file the first time that it's asked for, so that each is read once at most.
pub fn PassedFiles.take_unread(edit self, path: FilePathId) -> PassedFile? {
  // These show that following the includes ends, even to the quick check that `stet add` makes.
  claim @unread.size <= old @unread.size
  claim result is none or @unread.size < old @unread.size

  @unread.swap_remove(path)
}

// A file's folder is the one in the name that it was passed under.
pub fn PassedFiles.folder_of(edit self, file: PassedFile) -> FilePathId {
  slash = file.name.find_last('/') else return main_folder
  @paths.joined(main_folder, file.name[..slash])
}

// Numbers the paths, so that following an include takes time for its own text alone. If it were
// joined to its folder's name, a long name and many includes could take hours.
type FilePaths {
  ids: Map<(FilePathId, Text), FilePathId> = Map(),
  // What's left of each path that ends with a name, once a `..` has canceled that.
  parents: Map<FilePathId, FilePathId> = Map(),
}

fn FilePaths.as_written(edit self, path: Str) -> FilePathId {
  var id = main_folder
  for part in path.split('/') { id = @extended(id, part) }
  id
}

// Drops each `.`, and has each `..` cancel the folder before it, if there is one.
fn FilePaths.joined(edit self, folder: FilePathId, path: Str) -> FilePathId {
  var id = folder
  for part in path.split('/') {
    if part == ".." and @parents.get(id) is some(parent) {
      id = parent
    } else if part != "." {
      id = @extended(id, part)
    }
  }

  id
}

fn FilePaths.extended(edit self, path: FilePathId, part: Str) -> FilePathId {
  id = @ids.get_or_insert((path, part), @ids.size + 1)
  if part != ".." and part != "" { @parents[id] = path }
  id
}

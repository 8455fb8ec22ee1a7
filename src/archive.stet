// The only module that touches the archive. It lists the files, and reads the top of each. It also
// reads the decisions file.
import file_details
import file_trees
import io
import system { FileKind, FsError }

// The opening bytes of a file. `is_cut` says that the file goes on after them.
pub data Head { bytes: List<u8>, is_cut: Bool }

// A file's device and inode, which are the same however its path is spelled.
pub type FileId = (Int, Int)

// Why the top of a file wasn't read.
pub type Obstacle = special(FileKind) | unreadable(FsError) | unlisted_folder(FsError) | decisions

pub fn Obstacle.message(self) -> Text {
  match self {
    :special(:link) => "a symbolic link, which is never followed"
    :special(:pipe) => "a named pipe, which is never opened"
    :special(:socket) => "a socket, which is never opened"
    :special(:char_device | :block_device) => "a device, which is never opened"
    :special(_) => "not a regular file, so it's never opened"
    :unreadable(reason) => "can't be read: {reason}"
    :unlisted_folder(reason) => "a folder that can't be listed: {reason}"
    :decisions => "the decisions file"
  }
}

// A name below the archive's folder. `failure` is set if it's a folder that couldn't be listed.
pub data Entry { path: Text, failure: FsError? = none }

// This fails, without opening it, if the path is anything but a folder.
pub fn open(path: Path) -> io.Folder { io.Folder.open_to_read(path) }

// Lists everything but the folders that could be entered, at any depth. It follows no link.
pub fn list(folder: io.Folder) -> List<Entry> {
  var entries = List<Entry>()
  file_trees.walk_in(folder, entry => {
    path = system.decode_file_name(entry.relative_path)
    match entry.event {
      :found(:folder) | :leaving(_) => {}
      :found(_) => entries.push(Entry { path })
      :failed(reason) => entries.push(Entry { path, failure: reason })
    }

    :enter
  })

  entries
}

// Reads at most `max_bytes` from the start of a regular file, or fails with an Obstacle.
pub fn read_head(
  folder: io.Folder,
  entry: Entry,
  max_bytes: Int,
  decisions: FileId? = none,
) -> Head {
  if entry.failure is some(reason) { fail Obstacle.unlisted_folder(reason) }
  read_regular_file(folder, entry.path, max_bytes, decisions) catch io.Error(e) {
    fail Obstacle.unreadable(e.reason)
  }
}

fn read_regular_file(folder: io.Folder, path: Str, max_bytes: Int, decisions: FileId?) -> Head {
  // A name is opened only when the system has just said that it's a regular file.
  claim before io.Folder.open(within, opened) {
    opened == path
      and last io.Folder.stat(within, opened) returned some(seen)
      and seen.kind == :file
  }

  // There's one read, of no more than the file's top.
  claim io.File.read_at.calls.size <= 1
  claim before io.File.read_at(_, at, into) { at == 0 and into.size <= max_bytes }
  claim never uses files except [io.Folder.stat, io.Folder.open, io.File.size, io.File.read_at]

  // The listing may be old by now, so its idea of the kind isn't trusted.
  stat = folder.stat(path) else fail Obstacle.unreadable(:missing)
  if stat.kind != :file { fail Obstacle.special(stat.kind) }
  if decisions == (stat.device, stat.inode) { fail Obstacle.decisions }

  file = folder.open(path)
  size = file.size()
  var bytes = List.filled(min(size, max_bytes), u8(0))
  bytes.truncate(file.read_at(0, edit bytes))
  Head { bytes, is_cut: size > max_bytes }
}

pub data DecisionsFile { id: FileId, bytes: List<u8> }

// Reads all of a regular file, or fails with an Obstacle.
pub fn read_decisions(path: Path) -> DecisionsFile {
  read_whole_file(path) catch io.Error(e) { fail Obstacle.unreadable(e.reason) }
}

fn read_whole_file(path: Path) -> DecisionsFile {
  // As in the archive, it's opened only when the system has just said that it's a regular file.
  claim before file_details.open_regular_file(opened) {
    last file_details.metadata(opened, false) returned some(seen) and seen.kind == :file
  }

  claim never uses files except [
    file_details.metadata,
    file_details.open_regular_file,
    io.File.read_all,
  ]

  stat = file_details.metadata(path, follow: false) else fail Obstacle.unreadable(:missing)
  if stat.kind != :file { fail Obstacle.special(stat.kind) }

  file = file_details.open_regular_file(path)
  DecisionsFile { id: (stat.device, stat.inode), bytes: file.read_all() }
}

// column-tree FOLDER
//
// Surveys the tops of the delimited text tables below a folder.
import cli
import io
import ./archive
import ./tables

type HeadSize = Size where it >= 1, "must be at least 1"

// Reads the top of every table below FOLDER, and reports which layouts exist, how they changed and
// which can be combined.
data Options {
  folder: cli.File,
  bytes: HeadSize = 65_536,  // read at most N bytes of each file
  stations_by_folder: Bool,  // name stations by their folders, whatever the tables say
}

Options is cli.Cli { folder as "FOLDER", bytes as "--bytes N" }

fn examine(folder: io.Folder, entry: archive.Entry, options: Options) -> tables.File {
  head = archive.read_head(folder, entry, options.bytes) catch obstacle {
    return tables.unassigned(entry.path, :not_read(obstacle))
  }

  tables.examine(entry.path, head, options.stations_by_folder)
}

fn run(options: Options) {
  folder = io.Folder.open_to_read(options.folder.path())
  for entry in archive.list(folder) {
    match examine(folder, entry, options).contents {
      :table(table) => Console.print("{entry.path}: {table.keys().join(", ")}")
      :unassigned(reason) => Console.print("{entry.path}: {reason.message()}")
    }
  }
}

fn main() -> u8 {
  options = cli.read<Options>("column-tree") catch e { return cli.report(e) }
  run(options) catch e { return io.report(2, "column-tree: {e}") }
  0
}

// column-tree FOLDER
//
// Surveys the tops of the delimited text tables below a folder.
import cli
import io
import ./archive
import ./decoding
import ./rows

type HeadSize = Size where it >= 1, "must be at least 1"

// Reads the top of every table below FOLDER, and reports which layouts exist, how they changed and
// which can be combined.
data Options {
  folder: cli.File,
  bytes: HeadSize = 65_536,  // read at most N bytes of each file
}

Options is cli.Cli { folder as "FOLDER", bytes as "--bytes N" }

fn run(options: Options) {
  folder = io.Folder.open_to_read(options.folder.path())
  for entry in archive.list(folder) {
    head = archive.read_head(folder, entry, options.bytes) catch obstacle {
      Console.print("{entry.path}: {obstacle.message()}")
      continue
    }

    text = decoding.decode(head.bytes, head.is_cut) else {
      Console.print("{entry.path}: not text")
      continue
    }

    Console.print("{entry.path}: read {rows.split(text, :comma).size} rows")
  }
}

fn main() -> u8 {
  options = cli.read<Options>("column-tree") catch e { return cli.report(e) }
  run(options) catch e { return io.report(2, "column-tree: {e}") }
  0
}

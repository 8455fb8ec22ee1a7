// column-tree FOLDER
//
// Surveys the tops of the delimited text tables below a folder.
import cli
import cores
import file_trees
import io
import system
import ./archive
import ./decisions
import ./export
import ./report
import ./survey
import ./tables

// The program opens a folder and walks it. Every other use of a file is in read_regular_file or
// read_whole_file, whose claims say what's opened and how much is read.
claim never uses files except [
  io.Folder.open_to_read,
  file_trees.walk_in,
  archive.read_regular_file,
  archive.read_whole_file,
]

// read_regular_file's limit is always the one on the command line.
claim before archive.read_regular_file(_, _, max_bytes, _) {
  any cli.read<Options>(_, _, _, _, _) returned options { max_bytes == options.bytes }
}

// What's printed is a survey of every name in the listing, each once.
claim before report.render(found, _) { covers_the_listing(found) }
claim before export.render(found) { covers_the_listing(found) }

// It's printed as survey.of made it, so that function's claims hold of it.
claim before report.render(found, _) { is_as_made(found) }
claim before export.render(found) { is_as_made(found) }

spec fn is_as_made(found: survey.Survey) -> Bool {
  any survey.of(_, _) returned made { identical(made, found) }
}

spec fn covers_the_listing(found: survey.Survey) -> Bool {
  any archive.list(_) returned entries {
    is_permutation(survey.paths(found.files), entries.map(entry => entry.path))
  }
}

type HeadSize = Int where it >= 1

// Reads the top of every table below FOLDER, and reports which layouts exist, how they changed and
// which can be combined.
data Options {
  folder: cli.File,
  files: Bool,               // list the files of each layout
  json: Bool,                // print JSON in place of the report
  bytes: HeadSize = 65_536,  // read at most N bytes of each file
  stations_by_folder: Bool,  // name stations by their folders, whatever the tables say
  decisions: cli.File?,      // obey the same, different, unit, station and skip lines in FILE
}

Options is cli.Cli {
  folder as "FOLDER", bytes as "--bytes N", decisions as "--decisions FILE"
}

fn examine(
  folder: io.Folder,
  entry: archive.Entry,
  options: Options,
  decisions_id: archive.FileId?,
) -> tables.File {
  // A name is read at most once, and no other is read in its place.
  claim archive.read_regular_file.calls.size <= 1
  claim before archive.read_regular_file(_, path, _, _) { path == entry.path }
  claim result.path == entry.path

  head = archive.read_head(folder, entry, options.bytes, decisions_id) catch obstacle {
    return tables.unassigned(entry.path, :not_read(obstacle))
  }

  tables.examine(entry.path, head, options.stations_by_folder)
}

fn examine_each(
  folder: io.Folder,
  entries: [archive.Entry],
  options: Options,
  decisions_id: archive.FileId?,
) -> List<tables.File> {
  claim survey.paths(result) == entries.map(entry => entry.path)

  cores.map(entries, entry => examine(folder, entry, options, decisions_id))
}

fn examine_all(options: Options, decisions_id: archive.FileId?) -> List<tables.File> {
  claim if succeeds {
    any archive.list(_) returned entries {
      survey.paths(result) == entries.map(entry => entry.path)
    }
  }

  folder = archive.open(options.folder.path())
  examine_each(folder, archive.list(folder), options, decisions_id)
}

// Whether the system refused something, so that the survey may be missing tables.
fn was_unreadable(file: tables.File) -> Bool {
  file.contents is :unassigned(:not_read(:unreadable(_) | :unlisted_folder(_)))
}

fn refuse_decisions(reason: Str) -> u8 {
  io.report(2, "column-tree: --decisions: {system.unquoted_line(reason)}")
}

fn main() -> u8 {
  options = cli.read<Options>("column-tree") catch e { return cli.report(e) }
  var written: archive.DecisionsFile? = none
  if options.decisions is some(file) {
    written = archive.read_decisions(file.path()) catch e { return refuse_decisions(e.message()) }
  }

  files = examine_all(options, written?.id) catch e { return io.report(2, "column-tree: {e}") }
  decided = decisions.about(files, written?.bytes else []) catch e {
    return refuse_decisions(e.message())
  }

  found = survey.of(files, decided) catch e { return refuse_decisions(e.message()) }
  output = if options.json { export.render(found) } else { report.render(found, options.files) }
  io.with_stdout(add => add(output)) catch e {
    return io.report(3, "column-tree: the report is incomplete: {e}")
  }

  if found.files.any(file => was_unreadable(file)) { 1 } else { 0 }
}

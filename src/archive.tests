import file_details
import system { FakeDisk }

with Fs, Disk, FileInfo, FileControl = FakeDisk.new()

fn head_of(path: Str, max_bytes: Size = 100) -> Head {
  read_head(io.Folder.open_to_read("in"), Entry { path }, max_bytes)
}

test "only the top of a file is read" {
  Fs.write_file("in/a", "12345")
  expect head_of("a", 4) == Head { bytes: copy "1234".bytes, is_cut: true }
  expect head_of("a", each(5, 6)) == Head { bytes: copy "12345".bytes, is_cut: false }
}

test "pipes and links are listed, and refused whatever they're called" {
  Fs.write_file("in/north/a.csv", "x")
  file_details.make_pipe("in/b.csv", 0o644)
  file_details.make_symlink("north", "in/c.csv")
  expect list(io.Folder.open_to_read("in")).map(entry => entry.path)
    == ["b.csv", "c.csv", "north/a.csv"]
  expect head_of("b.csv") fails Obstacle.special(:pipe)
  expect head_of("c.csv") fails Obstacle.special(:link)
}

test "what can't be read is reported" {
  Fs.write_file("in/locked/a.csv", "x")
  Fs.write_file("in/secret.csv", "x")
  file_details.chmod("in/locked", 0)
  file_details.chmod("in/secret.csv", 0)
  expect list(io.Folder.open_to_read("in"))
    == [Entry { path: "locked", failure: :denied }, Entry { path: "secret.csv" }]
  expect head_of("secret.csv") fails Obstacle.unreadable(:denied)
  expect head_of("gone.csv") fails Obstacle.unreadable(:missing)
}

// The layout file on a fake disk, for the tests that save it or edit it while the program runs.
import io
import system { FakeDisk }

pub fn disk_with(file: Str) -> FakeDisk {
  var disk = FakeDisk.new()
  disk.files["line.csv"] = copy file.bytes
  disk
}

pub fn on_disk() -> Text { io.read_text("line.csv") }

// Edits the file, as the user would in their editor.
pub fn change(from: Str, to: Str) {
  expect on_disk().contains(from)
  io.save("line.csv", on_disk().replace(from, to))
}

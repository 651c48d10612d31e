import file_details
import sim
import ./disks { disk_with }
import ./layout_file
import ./review { Review }
import ./sittings { level }

const path: Path = "line.csv"
const original = "{level}distant, D, +0\nsignal, S, 700\n"
const edited = "{level}distant, D, -62\nsignal, S, 700\n"

with Fs, Disk, FileInfo, FileControl = disk_with(original)

fn with_d_at(at: Int) -> Layout { Review.new(layout_file.parse(original)).moved(0, at).layout }

fn known_original() -> KnownFile { KnownFile.new(original, with_d_at(0)) }

test "a save writes the moves, and going back writes the original again" {
  var file = known_original()
  expect file.unsaved(with_d_at(-62)).size == 1
  expect file.save(path, with_d_at(-62)) == :saved(1) and io.read_text(path) == edited
  expect file.unsaved(with_d_at(-62)).size == 0 and file.unsaved(with_d_at(0)).size == 1
  expect file.save(path, with_d_at(0)) == :saved(1) and io.read_text(path) == original
  expect Fs.files.keys() == ["line.csv"]
}

test "with nothing to save, the disk isn't touched" {
  var file = known_original()
  Fs.denied = ["line.csv"]
  expect file.save(path, with_d_at(0)) == :nothing_to_save
}

test "a file that has changed since it was read or saved is left as it is" {
  var file = known_original()
  if each(false, true) { _ = file.save(path, with_d_at(-1)) }
  theirs = each("{io.read_text(path)}# theirs\n", io.read_text(path).replace("700", "701"), "")
  io.save(path, theirs)
  for _ in 0..2 { expect file.save(path, with_d_at(-62)) == :changed }
  expect io.read_text(path) == theirs and file.unsaved(with_d_at(-62)).size == 1
}

test "a file that has been removed isn't made again" {
  var file = known_original()
  io.remove(path)
  expect file.save(path, with_d_at(-62)) == :changed and Fs.files.is_empty()
}

test "a layout that came through a named pipe isn't saved, or waited for" {
  var file = known_original()
  io.remove(path)
  file_details.make_pipe(path, 0o600)
  expect file.save(path, with_d_at(-62)) is :refused(io.Error { reason: :not_file, .. })
}

test "a full disk leaves the file, and the save works once there's room" {
  var file = known_original()
  Fs.free_bytes = 0
  expect file.save(path, with_d_at(-62)) is :refused(io.Error { reason: :full, .. })
  expect io.read_text(path) == original
  expect Fs.files.keys() == ["line.csv"]
  Fs.free_bytes = 10_000
  expect file.save(path, with_d_at(-62)) == :saved(1) and io.read_text(path) == edited
}

test "wherever the disk fails, what's called unsaved is just what the file lacks" {
  var file = known_original()
  Fs.failing_changes = [each(0..12)]
  outcome = file.save(path, with_d_at(-62))
  is_written = outcome is :saved(_) | :unconfirmed(_)
  expect io.read_text(path) == if is_written { edited } else { original }
  expect file.unsaved(with_d_at(-62)).size == if is_written { 0 } else { 1 }
}

test "a power cut leaves the old file or the new, and the new if it was called saved" {
  var file = known_original()
  Disk.power_loss_after = each(0..12)
  outcome = file.save(path, with_d_at(-62))
  Disk.restart(each(0..10))
  now = io.read_text(path)
  expect now == edited or (now == original and outcome is not :saved(_))
}

test "no crash or fault leaves half a file" {
  always(
    () => Fs.files["line.csv"] == original.bytes or Fs.files["line.csv"] == edited.bytes,
    () => {
      simulate(() => sim.with_crashes(() => {
        var file = known_original()
        _ = file.save(path, with_d_at(-62))
      }))
    },
  )
}

test "of two that save at once, one is told that the file has changed" {
  outcomes = tasks.map([-62, -63], at => {
    var file = known_original()
    file.save(path, with_d_at(at))
  })

  expect outcomes.has(:changed) and outcomes.has(:saved(1))
  expect (io.read_text(path) == edited) == (outcomes[0] is :saved(_))
}

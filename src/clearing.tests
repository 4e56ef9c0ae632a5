import file_details
import io
import sim
import system { FakeDisk, FileTime }

with Fs, Disk, FileInfo, FileControl = FakeDisk.new()

fn write_dated(path: Path, at: FileTime) {
  io.save(path, "")
  file_details.set_times(path, at, at)
}

test "a file goes once it's exactly --keep old, and any date that a disk can hold is understood" {
  sim.set_max_delay(0ms)
  (modified, is_old) = each(
    (FileTime.of(Clock.now() - 1h), true),
    (FileTime.of(Clock.now() - 1h + 1us), false),
    (FileTime.of(Clock.now() + 2h), false),
    (FileTime.from_seconds(Int.min_value()), true),
    (FileTime.from_seconds(Int.max_value()), false),
  )
  store = Store.open("state")
  write_dated("state/done/r1.json", modified)
  look(store, 1h, _ => false)
  expect store.is_finished("r1") == not is_old
}

test "a link or a pipe is left alone, however old it is" {
  store = Store.open("state")
  write_dated("state/done/notes.txt", FileTime.from_seconds(0))
  file_details.make_symlink("notes.txt", "state/done/r1.json")
  file_details.make_pipe("state/done/r2.json", 0o600)
  _ = tasks.sleep(2h)
  look(store, 1h, _ => false)
  expect io.list_names("state/done") == ["notes.txt", "r1.json", "r2.json"]
}

import system { Disks }
import unix { FakeProcess }

with Fs, Disk, Disks, FileInfo, FileControl = disk_with_image(),
  Process, ProcessControl = FakeProcess {}

test "the output is created or replaced, and no other file is changed or left behind" {
  if each(true, false) {
    Fs.files["out"] = copy each("", "new", "an older build").bytes
  }

  file_details.chmod("fw", 0o444)
  save_new_output()
  expect Fs.files.keys().sorted() == ["fw", "out"]
  expect contents("out") == "new" and contents("fw") == "old" and mode_of("fw") == 0o444
}

test "a new output gets the permissions that a new backup does" {
  mode = each(0..=0o777)
  umask = each(0o000, 0o027, 0o277)
  Fs.ignores_modes = true
  file_details.chmod("fw", mode)
  Fs.default_umask = umask
  save_new_output()
  expect mode_of("out") == 0o600 | (mode & ~umask & 0o066)
  expect modes_after_save(mode, umask) == (mode, mode_of("out"))
}

test "an output that exists keeps its permissions as an image does, even if it can't be read" {
  (mode, kept) = each((0o600, 0o600), (0o777, 0o777), (0o200, 0o200), (0o6755, 0o755))
  Fs.files["out"] = copy "older".bytes
  file_details.chmod("out", mode)
  save_new_output()
  expect contents("out") == "new" and mode_of("out") == kept
}

test "an output that's a link stays one, whether or not its file exists yet" {
  io.make_folders("stick")
  if each(true, false) { io.save("stick/fw", "older") }
  file_details.chmod("fw", 0o600)
  mode = mode_of("stick/fw") else 0o600
  file_details.make_symlink("stick/fw", "out")
  save_new_output()
  expect file_details.link_target("out") == "stick/fw".bytes
  expect contents("stick/fw") == "new" and mode_of("stick/fw") == mode
}

test "the output can't be a folder or a named pipe, or a link to one" {
  io.make_folders("folder")
  file_details.make_pipe("pipe", 0o600)
  output: Path = if each(true, false) { "folder" } else { "pipe" }
  file_details.make_symlink(output, "out")
  changes = Fs.changes_tried
  expect save_output("fw", "fix", output, "new") fails :output_is_not_file
  expect save_new_output() fails :output_is_not_file
  expect Fs.changes_tried == changes
}

test "the output can't be the image, by any name" {
  file_details.make_symlink("fw", "soft")
  file_details.make_hard_link("fw", "hard")
  image = system.any_path(each("fw", "soft", "hard"))
  output = system.any_path(each("fw", "./fw", "soft", "hard"))
  expect save_output(image, "fix", output, "new") fails :output_is_image
  expect io.read_text("fw") == "old" and io.read_text("hard") == "old"
}

test "an output that may not be written is left as it is" {
  Fs.files["out"] = copy "older".bytes
  file_details.chmod("out", 0o444)
  expect save_new_output() fails :output_failed(io.Error { reason: :denied, .. })
  expect contents("out") == "older" and mode_of("out") == 0o444
}

test "a full disk leaves the output as it was, or missing" {
  if each(true, false) { Fs.files["out"] = copy "older".bytes }
  before = copy Fs.files
  Fs.free_bytes = 2
  expect save_new_output() fails :output_failed(io.Error { reason: :full, .. })
  expect Fs.files == before
}

test "a power cut at any point leaves the output as it was, or whole" {
  if each(true, false) { io.save("out", "older") }
  before = contents("out")
  changes = each(0..=10)
  Disk.power_loss_after = changes
  var is_saved = true
  save_new_output() catch _ { is_saved = false }
  if changes == 10 { expect is_saved }  // So no change was left out.

  Disk.restart(each(0..10))
  expect contents("out") == "new" or (contents("out") == before and not is_saved)
  expect contents("fw") == "old"
}

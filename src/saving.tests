import system { Disks, FakeDisk }
import unix { FakeProcess }
import ./fixtures { temporary_name_of }

fn disk_with_image() -> FakeDisk {
  var disk = FakeDisk.new()
  disk.files["fw"] = copy "old".bytes
  disk
}

with Fs, Disk, Disks, FileInfo, FileControl = disk_with_image(),
  Process, ProcessControl = FakeProcess {}

fn save_new_image() { back_up_and_replace("fw", "fix", "backup", "old", "new") }

fn contents(name: Str) -> Text? { Fs.files.get(name)?.utf8_lossy() }

test "the backup is written, synced and named before the new image is even begun" {
  save_new_image()
  expect contents("backup") == "old" and contents("fw") == "new"
  expect Disk.draft_in_turn(name: "fw".bytes) called
  expect before Disk.draft_in_turn(_, name) {
    name != "fw".bytes
      or (Disk.write_at(data: "old".bytes) returned :done
        and (after Disk.write_at returned _ { Disk.sync_yielding returned :done })
        and Disk.publish returned :done
        and (after Disk.publish returned _ { Disk.sync_yielding returned :done }))
  }
}

test "if the backup can't be written, the image is left alone" {
  match each(0..3) {
    0 => Fs.free_bytes = 2
    1 => Fs.failing_syncs = 1
    else => Disk.publish.answer_next(:failed(:denied))
  }

  expect save_new_image() fails :backup_failed(_)
  expect Fs.files.keys() == ["fw"] and contents("fw") == "old"
}

test "a power cut at any point leaves a whole image, and a backup if that's the new one" {
  changes = each(0..=20)
  Disk.power_loss_after = changes
  var is_saved = true
  save_new_image() catch _ { is_saved = false }
  if changes == 20 { expect is_saved }  // So no change was left out.

  Disk.restart(each(0..10))
  state = (contents("fw") else "missing", contents("backup") else "missing")
  expect state is ("old", "missing") | ("old", "old") | ("new", "old")
  if is_saved { expect state.0 == "new" }
}

test "another file is never overwritten by the backup" {
  other = each("older", "ol", "")
  Fs.files["backup"] = copy other.bytes
  expect save_new_image() fails :backup_exists
  expect contents("backup") == other and contents("fw") == "old"
}

test "a folder or a named pipe takes up the backup's name too" {
  if each(true, false) {
    io.make_folders("backup")
  } else {
    file_details.make_pipe("backup", 0o600)
  }

  expect save_new_image() fails :backup_exists
  expect contents("fw") == "old"
}

test "the backup from an interrupted run doesn't stop the next" {
  Fs.files["backup"] = copy "old".bytes
  save_new_image()
  expect contents("backup") == "old" and contents("fw") == "new"
}

test "a read-only backup of this image doesn't stop the save" {
  Fs.files["backup"] = copy "old".bytes
  file_details.chmod("backup", 0o444)
  save_new_image()
  expect contents("backup") == "old" and contents("fw") == "new"
}

test "any readable copy of the original will do as the backup, and then outlasts a power cut" {
  // The copy is new, so neither its bytes nor its name have reached the disk.
  io.make_folders("archive")
  io.save("archive/fw", "old", durable: false)
  file_details.make_symlink("archive/fw", "link")
  mode = each(0o400, 0o444, 0o555, 0o600, 0o644)
  file_details.chmod("archive/fw", mode)
  file_details.chmod("archive", each(0o555, 0o755))
  backup: Path = if each(true, false) { "link" } else { "archive/fw" }

  back_up_and_replace("fw", "fix", backup, "old", "new")
  expect mode_of("archive/fw") == mode
  Disk.restart(each(0..3))
  expect contents("archive/fw") == "old" and contents("fw") == "new"
}

test "if a read-only backup can't be synced, the image is left alone" {
  Fs.files["backup"] = copy "old".bytes
  file_details.chmod("backup", 0o444)
  Fs.syncs_before_failure = each(0, 1)
  expect save_new_image() fails :backup_failed(_)
  expect contents("fw") == "old"
}

test "a new backup that may not be written stops the save" {
  io.make_folders("archive")
  file_details.chmod("archive", 0o555)
  expect back_up_and_replace("fw", "fix", "archive/fw", "old", "new") fails :backup_failed(_)
  expect contents("fw") == "old"
}

test "the image can't be its own backup, by any name" {
  file_details.make_symlink("fw", "soft")
  file_details.make_hard_link("fw", "hard")
  expect back_up_and_replace(
    "fw",
    "fix",
    "./{each("fw", "soft", "hard")}",
    "old",
    "new",
  ) fails :backup_is_image
  expect io.read_text("fw") == "old"
}

test "whichever of a save's own names the backup is given, the original is never lost" {
  names: List<Text> = ["fw", "backup", temporary_name_of("fw"), temporary_name_of("backup")]
  name = names[each(0..4)]
  if each(true, false) { Fs.files[name] = copy "old".bytes }
  is_by_link = each(true, false)
  if is_by_link {
    file_details.make_symlink_below(io.Folder.open_to_edit("."), "link", name)
  }

  backup = if is_by_link { "link" } else { name }

  // The path is made as a command line's is, since a save follows no link in one made from data.
  back_up_and_replace("fw", "fix", system.any_path(backup), "old", "new") catch _ {
    expect contents("fw") == "old"
    return
  }

  expect contents("fw") == "new" and contents(name) == "old"
}

test "an image that has changed since it was read is left alone" {
  Fs.files["fw"] = copy "edited".bytes
  expect save_new_image() fails :replace_failed(io.Error { reason: :changed, .. })
  expect contents("fw") == "edited"
}

fn mode_of(name: Path) -> Int? { file_details.metadata(name, follow: true)?.mode }

// Returns the modes of the image and of its backup after a save.
fn modes_after_save(mode: Int, umask: Int) -> (Int?, Int?) {
  Fs.ignores_modes = true  // As for root, so that a read-only image can be patched.
  file_details.chmod("fw", mode)
  Fs.default_umask = umask
  save_new_image()
  (mode_of("fw"), mode_of("backup"))
}

test "permissions, worked by hand" {
  (mode, umask, backup) = each(
    (0o644, 0o022, 0o644),
    (0o666, 0o022, 0o644),
    (0o664, 0o002, 0o664),
    (0o755, 0o000, 0o644),
    (0o444, 0o022, 0o644),
    (0o644, 0o077, 0o600),
    (0o600, 0o022, 0o600),
  )
  expect modes_after_save(mode, umask) == (mode, backup)
}

test "the image keeps any permissions, and its backup gives others no more than it does" {
  mode = each(0..=0o777)
  umask = each(0o000, 0o027)
  (image, some(backup)) = modes_after_save(mode, umask) else panic("there's no backup")
  expect image == mode
  expect backup & 0o700 == 0o600
  expect backup & 0o077 == mode & ~umask & 0o066
}

test "the backup's owner can read and write it, whatever the umask" {
  (umask, backup) = each((0o222, 0o644), (0o477, 0o600), (0o777, 0o600))
  expect modes_after_save(0o644, umask) == (0o644, backup)
}

test "an image that's reached by a link gives the backup its own permissions, and not the link's" {
  file_details.chmod("fw", 0o640)
  file_details.make_symlink("fw", "link")
  back_up_and_replace("link", "fix", "backup", "old", "new")
  expect mode_of("fw") == 0o640 and mode_of("backup") == 0o640
}

test "an image that may not be written is left as it is" {
  file_details.chmod("fw", 0o444)
  expect save_new_image() fails :replace_failed(io.Error { reason: :denied, .. })
  expect contents("fw") == "old" and mode_of("fw") == 0o444
}

test "a patched image isn't set-user-ID or set-group-ID" {
  expect modes_after_save(each(0o4755, 0o2755), 0o022) == (0o755, 0o644)
}

fn save_new_output() { save_output("fw", "fix", "out", "new") }

test "the output is created or replaced, and no other file is changed or left behind" {
  if each(true, false) {
    Fs.files["out"] = copy each("", "new", "an older build").bytes
  }

  file_details.chmod("fw", 0o444)
  save_new_output()
  expect Fs.files.keys().sorted() == ["fw", "out"]
  expect contents("out") == "new" and contents("fw") == "old" and mode_of("fw") == 0o444
}

test "a new output gets the permissions that a new backup does" {
  mode = each(0..=0o777)
  umask = each(0o000, 0o027, 0o277)
  Fs.ignores_modes = true
  file_details.chmod("fw", mode)
  Fs.default_umask = umask
  save_new_output()
  expect mode_of("out") == 0o600 | (mode & ~umask & 0o066)
  expect modes_after_save(mode, umask) == (mode, mode_of("out"))
}

test "an output that exists keeps its permissions as an image does, even if it can't be read" {
  (mode, kept) = each((0o600, 0o600), (0o777, 0o777), (0o200, 0o200), (0o6755, 0o755))
  Fs.files["out"] = copy "older".bytes
  file_details.chmod("out", mode)
  save_new_output()
  expect contents("out") == "new" and mode_of("out") == kept
}

test "an output that's a link stays one, whether or not its file exists yet" {
  io.make_folders("stick")
  if each(true, false) { io.save("stick/fw", "older") }
  file_details.chmod("fw", 0o600)
  mode = mode_of("stick/fw") else 0o600
  file_details.make_symlink("stick/fw", "out")
  save_new_output()
  expect file_details.link_target("out") == "stick/fw".bytes
  expect contents("stick/fw") == "new" and mode_of("stick/fw") == mode
}

test "the output can't be a folder or a named pipe, or a link to one" {
  io.make_folders("folder")
  file_details.make_pipe("pipe", 0o600)
  output: Path = if each(true, false) { "folder" } else { "pipe" }
  file_details.make_symlink(output, "out")
  changes = Fs.changes_tried
  expect save_output("fw", "fix", output, "new") fails :output_is_not_file
  expect save_new_output() fails :output_is_not_file
  expect Fs.changes_tried == changes
}

test "the output can't be the image, by any name" {
  file_details.make_symlink("fw", "soft")
  file_details.make_hard_link("fw", "hard")
  image = system.any_path(each("fw", "soft", "hard"))
  output = system.any_path(each("fw", "./fw", "soft", "hard"))
  expect save_output(image, "fix", output, "new") fails :output_is_image
  expect io.read_text("fw") == "old" and io.read_text("hard") == "old"
}

test "the image isn't removed for having the name that the output is first written under" {
  name = temporary_name_of("out")
  Fs.files[name] = copy "old".bytes
  file_details.make_symlink_below(io.Folder.open_to_edit("."), "link", name)
  image = if each(true, false) { "link" } else { name }
  expect save_output(system.any_path(image), "fix", "out", "new") fails :name_is_temporary(:image)
  expect contents(name) == "old" and contents("out") is none
}

test "a link is refused if it has a temporary name, or names a link that has one" {
  name = temporary_name_of("other")
  folder = io.Folder.open_to_edit(".")
  file_details.make_symlink_below(folder, name, "fw")
  file_details.make_symlink_below(folder, "link", name)
  link = system.any_path(if each(true, false) { "link" } else { name })
  changes = Fs.changes_tried
  expect back_up_and_replace(link, "fix", "backup", "old", "new") fails :name_is_temporary(:image)
  expect back_up_and_replace("fw", link, "backup", "old", "new") fails :name_is_temporary(:script)
  expect back_up_and_replace("fw", "fix", link, "old", "new") fails :name_is_temporary(:destination)
  expect save_output("fw", "fix", link, "new") fails :name_is_temporary(:destination)
  expect Fs.changes_tried == changes
}

test "a link further along the way to the image isn't removed for having a temporary name" {
  name = temporary_name_of("to")
  folder = io.Folder.open_to_edit(".")
  file_details.make_symlink_below(folder, name, "fw")
  file_details.make_symlink_below(folder, "second", name)
  file_details.make_symlink_below(folder, "first", "second")
  expect back_up_and_replace("first", "fix", "to", "old", "new") fails :backup_failed(_)
  expect save_output("first", "fix", "to", "new") fails :output_failed(_)
  expect io.read_text("first") == "old"
}

test "an output that may not be written is left as it is" {
  Fs.files["out"] = copy "older".bytes
  file_details.chmod("out", 0o444)
  expect save_new_output() fails :output_failed(io.Error { reason: :denied, .. })
  expect contents("out") == "older" and mode_of("out") == 0o444
}

test "a full disk leaves the output as it was, or missing" {
  if each(true, false) { Fs.files["out"] = copy "older".bytes }
  before = copy Fs.files
  Fs.free_bytes = 2
  expect save_new_output() fails :output_failed(io.Error { reason: :full, .. })
  expect Fs.files == before
}

test "a power cut at any point leaves the output as it was, or whole" {
  if each(true, false) { io.save("out", "older") }
  before = contents("out")
  changes = each(0..=10)
  Disk.power_loss_after = changes
  var is_saved = true
  save_new_output() catch _ { is_saved = false }
  if changes == 10 { expect is_saved }  // So no change was left out.

  Disk.restart(each(0..10))
  expect contents("out") == "new" or (contents("out") == before and not is_saved)
  expect contents("fw") == "old"
}

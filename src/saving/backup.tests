import system { Disks }
import unix { FakeProcess }

with Fs, Disk, Disks, FileInfo, FileControl = disk_with_image(),
  Process, ProcessControl = FakeProcess {}

test "the backup is written, synced and named before the new image is even begun" {
  save_new_image()
  expect contents("backup") == "old" and contents("fw") == "new"
  expect Disk.draft_in_turn(name: "fw".bytes) called
  expect before Disk.draft_in_turn(_, name) {
    name != "fw".bytes
      or (Disk.write_at(data: "old".bytes) returned :done
        and (after Disk.write_at returned _ { Disk.sync_yielding returned :done })
        and Disk.publish returned :done
        and (after Disk.publish returned _ { Disk.sync_yielding returned :done }))
  }
}

test "if the backup can't be written, the image is left alone" {
  match each(0..3) {
    0 => Fs.free_bytes = 2
    1 => Fs.failing_syncs = 1
    else => Disk.publish.answer_next(:failed(:denied))
  }

  expect save_new_image() fails :backup_failed(_)
  expect Fs.files.keys() == ["fw"] and contents("fw") == "old"
}

test "a power cut at any point leaves a whole image, and a backup if that's the new one" {
  changes = each(0..=20)
  Disk.power_loss_after = changes
  var is_saved = true
  save_new_image() catch _ { is_saved = false }
  if changes == 20 { expect is_saved }  // So no change was left out.

  Disk.restart(each(0..10))
  state = (contents("fw") else "missing", contents("backup") else "missing")
  expect state is ("old", "missing") | ("old", "old") | ("new", "old")
  if is_saved { expect state.0 == "new" }
}

test "another file is never overwritten by the backup" {
  other = each("older", "ol", "")
  Fs.files["backup"] = copy other.bytes
  expect save_new_image() fails :backup_exists
  expect contents("backup") == other and contents("fw") == "old"
}

test "a folder or a named pipe takes up the backup's name too" {
  if each(true, false) {
    io.make_folders("backup")
  } else {
    file_details.make_pipe("backup", 0o600)
  }

  expect save_new_image() fails :backup_exists
  expect contents("fw") == "old"
}

test "the backup from an interrupted run doesn't stop the next" {
  Fs.files["backup"] = copy "old".bytes
  save_new_image()
  expect contents("backup") == "old" and contents("fw") == "new"
}

test "a read-only backup of this image doesn't stop the save" {
  Fs.files["backup"] = copy "old".bytes
  file_details.chmod("backup", 0o444)
  save_new_image()
  expect contents("backup") == "old" and contents("fw") == "new"
}

test "any readable copy of the original will do as the backup, and then outlasts a power cut" {
  // The copy is new, so neither its bytes nor its name have reached the disk.
  io.make_folders("archive")
  io.save("archive/fw", "old", durable: false)
  file_details.make_symlink("archive/fw", "link")
  mode = each(0o400, 0o444, 0o555, 0o600, 0o644)
  file_details.chmod("archive/fw", mode)
  file_details.chmod("archive", each(0o555, 0o755))
  backup: Path = if each(true, false) { "link" } else { "archive/fw" }

  back_up_and_replace("fw", "fix", backup, "old", "new")
  expect mode_of("archive/fw") == mode
  Disk.restart(each(0..3))
  expect contents("archive/fw") == "old" and contents("fw") == "new"
}

test "if a read-only backup can't be synced, the image is left alone" {
  Fs.files["backup"] = copy "old".bytes
  file_details.chmod("backup", 0o444)
  Fs.syncs_before_failure = each(0, 1)
  expect save_new_image() fails :backup_failed(_)
  expect contents("fw") == "old"
}

test "a new backup that may not be written stops the save" {
  io.make_folders("archive")
  file_details.chmod("archive", 0o555)
  expect back_up_and_replace("fw", "fix", "archive/fw", "old", "new") fails :backup_failed(_)
  expect contents("fw") == "old"
}

test "the image can't be its own backup, by any name" {
  file_details.make_symlink("fw", "soft")
  file_details.make_hard_link("fw", "hard")
  expect back_up_and_replace(
    "fw",
    "fix",
    "./{each("fw", "soft", "hard")}",
    "old",
    "new",
  ) fails :backup_is_image
  expect io.read_text("fw") == "old"
}

test "an image that has changed since it was read is left alone" {
  Fs.files["fw"] = copy "edited".bytes
  expect save_new_image() fails :replace_failed(io.Error { reason: :changed, .. })
  expect contents("fw") == "edited"
}

test "permissions, worked by hand" {
  (mode, umask, backup) = each(
    (0o644, 0o022, 0o644),
    (0o666, 0o022, 0o644),
    (0o664, 0o002, 0o664),
    (0o755, 0o000, 0o644),
    (0o444, 0o022, 0o644),
    (0o644, 0o077, 0o600),
    (0o600, 0o022, 0o600),
  )
  expect modes_after_save(mode, umask) == (mode, backup)
}

test "the image keeps any permissions, and its backup gives others no more than it does" {
  mode = each(0..=0o777)
  umask = each(0o000, 0o027)
  (image, some(backup)) = modes_after_save(mode, umask) else panic("there's no backup")
  expect image == mode
  expect backup & 0o700 == 0o600
  expect backup & 0o077 == mode & ~umask & 0o066
}

test "the backup's owner can read and write it, whatever the umask" {
  (umask, backup) = each((0o222, 0o644), (0o477, 0o600), (0o777, 0o600))
  expect modes_after_save(0o644, umask) == (0o644, backup)
}

test "an image that's reached by a link gives the backup its own permissions, and not the link's" {
  file_details.chmod("fw", 0o640)
  file_details.make_symlink("fw", "link")
  back_up_and_replace("link", "fix", "backup", "old", "new")
  expect mode_of("fw") == 0o640 and mode_of("backup") == 0o640
}

test "an image that may not be written is left as it is" {
  file_details.chmod("fw", 0o444)
  expect save_new_image() fails :replace_failed(io.Error { reason: :denied, .. })
  expect contents("fw") == "old" and mode_of("fw") == 0o444
}

test "a patched image isn't set-user-ID or set-group-ID" {
  expect modes_after_save(each(0o4755, 0o2755), 0o022) == (0o755, 0o644)
}

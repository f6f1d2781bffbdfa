import system { FakeDisk }

fn disk_with_image() -> FakeDisk {
  var disk = FakeDisk.new()
  disk.files["fw"] = copy "old".bytes
  disk
}

with Fs, Disk, FileInfo, FileControl = disk_with_image()

fn save_new_image() { save("fw", "backup", "old", "new") }

fn contents(name: Str) -> Text? { Fs.files.get(name)?.utf8_lossy() }

test "the backup is written, synced and named before the new image is even begun" {
  save_new_image()
  expect contents("backup") == "old" and contents("fw") == "new"
  expect Disk.draft_in_turn(name: "fw".bytes) called
  expect before Disk.draft_in_turn(_, name) {
    name != "fw".bytes
      or (Disk.write_at(data: "old".bytes) returned :done
        and (after Disk.write_at returned _ { Disk.sync_yielding returned :done })
        and Disk.publish returned :done
        and (after Disk.publish returned _ { Disk.sync_yielding returned :done }))
  }
}

test "if the backup can't be written, the image is left alone" {
  match each(0..3) {
    0 => Fs.free_bytes = 2
    1 => Fs.failing_syncs = 1
    else => Disk.publish.answer_next(:failed(:denied))
  }

  expect save_new_image() fails :backup_failed(_)
  expect Fs.files.keys() == ["fw"] and contents("fw") == "old"
}

test "a power cut at any point leaves a whole image, and a backup if that's the new one" {
  changes = each(0..=20)
  Disk.power_loss_after = changes
  var is_saved = true
  save_new_image() catch _ { is_saved = false }
  if changes == 20 { expect is_saved }  // So no change was left out.

  Disk.restart(each(0..10))
  state = (contents("fw") else "missing", contents("backup") else "missing")
  expect state is ("old", "missing") | ("old", "old") | ("new", "old")
  if is_saved { expect state.0 == "new" }
}

test "another file is never overwritten by the backup" {
  other = each("older", "ol", "")
  Fs.files["backup"] = copy other.bytes
  expect save_new_image() fails :backup_exists
  expect contents("backup") == other and contents("fw") == "old"
}

test "the backup from an interrupted run doesn't stop the next" {
  Fs.files["backup"] = copy "old".bytes
  save_new_image()
  expect contents("backup") == "old" and contents("fw") == "new"
}

test "the image can't be its own backup, by any name" {
  file_details.make_symlink("fw", "soft")
  file_details.make_hard_link("fw", "hard")
  expect save("fw", "./{each("fw", "soft", "hard")}", "old", "new") fails :backup_is_image
  expect io.read_text("fw") == "old"
}

test "an image that has changed since it was read is left alone" {
  Fs.files["fw"] = copy "edited".bytes
  expect save_new_image() fails :replace_failed(io.Error { reason: :changed, .. })
  expect contents("fw") == "edited"
}

test "a private image stays private, and so is its backup" {
  file_details.chmod("fw", 0o600)
  save_new_image()
  expect file_details.metadata("fw", follow: true)?.mode == 0o600
  expect file_details.metadata("backup", follow: true)?.mode == 0o600
}

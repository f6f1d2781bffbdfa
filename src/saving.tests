// The helpers that the tests in saving/ share, and the tests of temporary names in both saves.
import system { Disks, FakeDisk }
import unix { FakeProcess }
import ./fixtures { temporary_name_of }

fn disk_with_image() -> FakeDisk {
  var disk = FakeDisk.new()
  disk.files["fw"] = copy "old".bytes
  disk
}

with Fs, Disk, Disks, FileInfo, FileControl = disk_with_image(),
  Process, ProcessControl = FakeProcess {}

fn save_new_image() { back_up_and_replace("fw", "fix", "backup", "old", "new") }

fn save_new_output() { save_output("fw", "fix", "out", "new") }

fn mode_of(name: Path) -> Int? { file_details.metadata(name, follow: true)?.mode }

// Returns the modes of the image and of its backup after a save.
fn modes_after_save(mode: Int, umask: Int) -> (Int?, Int?) {
  Fs.ignores_modes = true  // As for root, so that a read-only image can be patched.
  file_details.chmod("fw", mode)
  Fs.default_umask = umask
  save_new_image()
  (mode_of("fw"), mode_of("backup"))
}

fn contents(name: Str) -> Text? { Fs.files.get(name)?.utf8_lossy() }

test "whichever of a save's own names the backup is given, the original is never lost" {
  names: List<Text> = ["fw", "backup", temporary_name_of("fw"), temporary_name_of("backup")]
  name = names[each(0..4)]
  if each(true, false) { Fs.files[name] = copy "old".bytes }
  is_by_link = each(true, false)
  if is_by_link {
    file_details.make_symlink_below(io.Folder.open_to_edit("."), "link", name)
  }

  backup = if is_by_link { "link" } else { name }

  // The path is made as a command line's is, since a save follows no link in one made from data.
  back_up_and_replace("fw", "fix", system.any_path(backup), "old", "new") catch _ {
    expect contents("fw") == "old"
    return
  }

  expect contents("fw") == "new" and contents(name) == "old"
}

test "the image isn't removed for having the name that the output is first written under" {
  name = temporary_name_of("out")
  Fs.files[name] = copy "old".bytes
  file_details.make_symlink_below(io.Folder.open_to_edit("."), "link", name)
  image = if each(true, false) { "link" } else { name }
  expect save_output(system.any_path(image), "fix", "out", "new") fails :name_is_temporary(:image)
  expect contents(name) == "old" and contents("out") is none
}

test "a link is refused if it has a temporary name, or names a link that has one" {
  name = temporary_name_of("other")
  folder = io.Folder.open_to_edit(".")
  file_details.make_symlink_below(folder, name, "fw")
  file_details.make_symlink_below(folder, "link", name)
  link = system.any_path(if each(true, false) { "link" } else { name })
  changes = Fs.changes_tried
  expect back_up_and_replace(link, "fix", "backup", "old", "new") fails :name_is_temporary(:image)
  expect back_up_and_replace("fw", link, "backup", "old", "new") fails :name_is_temporary(:script)
  expect back_up_and_replace("fw", "fix", link, "old", "new") fails :name_is_temporary(:destination)
  expect save_output("fw", "fix", link, "new") fails :name_is_temporary(:destination)
  expect Fs.changes_tried == changes
}

test "a link further along the way to the image isn't removed for having a temporary name" {
  name = temporary_name_of("to")
  folder = io.Folder.open_to_edit(".")
  file_details.make_symlink_below(folder, name, "fw")
  file_details.make_symlink_below(folder, "second", name)
  file_details.make_symlink_below(folder, "first", "second")
  expect back_up_and_replace("first", "fix", "to", "old", "new") fails :backup_failed(_)
  expect save_output("first", "fix", "to", "new") fails :output_failed(_)
  expect io.read_text("first") == "old"
}

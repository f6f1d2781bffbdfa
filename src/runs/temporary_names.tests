// A file is first written under a temporary name. No run may lose a file that has such a name.
import file_details
import io
import sim
import system { FakeDisk }
import server/scenarios { read_file_bytes, run_command, write_file }
import ../fixtures { temporary_name_of }
import ./harness {
  copy_file, expect_refused, expect_run, file_names, is_untouched, original, patched,
  pending_in_original, with_tool,
}

// Returns every name that's ever in the folder during the run, by pausing it at each operation.
fn names_during(command: Str, has_destination: Bool) -> Set<Text> {
  var names = Set<Text>()
  for operation in 1..=100 {
    write_file("fw", original())
    if has_destination { write_file("to", original()) } else { scenarios.remove_file("to") }
    (_, seen) =
      sim.pause_at_file_operation(operation, 1m, () => run_command(command), _ => file_names())
    names.extend(seen else return names)
  }

  panic("the run has more operations than were tried")
}

// Every name that's used in saving a backup or an output as `to`.
fn own_names() -> List<Text> {
  ["fw", "fix", "to", temporary_name_of("fw"), temporary_name_of("to")]
}

// How a command line names a file.
type Way = itself | by_links | by_hard_link

// Returns the name to give for a file, which is `alias` if that's been made to lead to it.
fn name_for(file: Str, way: Way, alias: Str) -> Text {
  if way is :itself or (way is :by_hard_link and read_file_bytes(file) is none) { return file }

  scenarios.main_host().edit_disk(disk => {
    with Fs, Disk, FileInfo, FileControl = edit disk {
      if way is :by_hard_link {
        file_details.make_hard_link("./{file}", "./{alias}")
      } else {
        folder = io.Folder.open_to_edit(".")
        file_details.make_symlink_below(folder, "{alias}-middle", file)
        file_details.make_symlink_below(folder, alias, "{alias}-middle")
      }
    }
  })

  alias
}

// Unlike `read_file_bytes`, this follows links.
fn contents_at(name: Str) -> List<u8>? {
  scenarios.main_host().edit_disk(disk => {
    with Fs, Disk, FileInfo, FileControl = edit disk {
      file = io.open("./{name}") catch io.Error { reason: :missing, .. } { return none }
      file.read_exact(0, file.size())
    }
  })
}

// Runs the tool on files with these names, and checks that none of them is harmed.
fn expect_no_loss(files: (Str, Str, Str), ways: (Way, Way), option: Str, fix: [u8]) {
  write_file(files.0, original())
  write_file(files.1, fix)
  image = name_for(files.0, ways.0, "image")
  script = name_for(files.1, ways.0, "script")
  destination = name_for(files.2, ways.1, "destination")

  exit_code = run_command("{image} {script} {option} {destination}").exit_code
  if files == ("fw", "fix", "to") { expect exit_code == 0 }  // So not everything is refused.
  is_replaced = exit_code == 0 and option == "--backup"
  expect contents_at(script) == fix
  expect contents_at(image) == if is_replaced { patched() } else { original() }
  if exit_code != 0 { return }

  // What it saved outlasts later runs that write other files.
  write_file("later", original())
  write_file("later-fix", fix)
  for other in ["fw", "to"].filter(it => it != files.2) {
    expect run_command("later later-fix --output {other}").exit_code == 0
  }

  expect contents_at(destination) == if is_replaced { original() } else { patched() }
}

test "a run uses no names but its files', and a temporary one for each that it writes"
    with scenarios {
  run_as_written()
  has_destination = each(false, true)
  with_tool(() => {
    expect names_during("fw fix --backup to", has_destination) == Set.of(own_names())
    expect names_during("fw fix --output to", has_destination)
      == Set.of(own_names().filter(name => name != temporary_name_of("fw")))
  })
}

test "a run that writes refuses a file with a temporary name, and a check reads it" with scenarios {
  with_tool(() => {
    image = temporary_name_of("b")
    script = temporary_name_of("o")
    new = temporary_name_of("fw")
    copy_file("fw", image)
    copy_file("fix", script)
    cases = [
      ("{image} fix --backup b", image, "rename the image"),
      ("{image} fix --output b", image, "rename the image"),
      ("fw {script} --backup o", script, "rename the script"),
      ("fw {script} --output o", script, "rename the script"),
      ("fw fix --backup {new}", new, "choose another for the backup"),
      ("fw fix --output {new}", new, "choose another for the output"),
    ]
    for (command, name, advice) in cases {
      expect_refused(command, "{name}: that name is kept for temporary files, so {advice}")
    }

    states = pending_in_original + ["The script can be applied."]
    expect expect_run("{image} {script} --check", 0, states) == ""

    // Names are only looked at if the script fits.
    expect run_command("{image} {script} --undo --output {new}").exit_code == 1
  })
}

test "the backup can't have the name that the new image is first written under" with scenarios {
  with_tool(() => {
    expect run_command("fw fix --backup {temporary_name_of("fw")}").exit_code == 2
    expect is_untouched()
  })
}

test "whichever of a run's own names its files have, none of them is lost" with scenarios {
  run_as_written()
  ways = (each(Way.all), each(Way.all))
  option = each("--backup", "--output")
  with_tool(() => {
    fix = read_file_bytes("fix") else panic("there's no script")
    names = own_names()
    for image in names {
      for script in names.filter(it => it != image) {
        for destination in names {
          scenarios.main_host().edit_disk(disk => { disk = FakeDisk.new() })
          expect_no_loss((image, script, destination), ways, option, fix)
        }
      }
    }
  })
}

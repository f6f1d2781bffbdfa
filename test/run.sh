#!/bin/sh
# Runs the built program, $PROGRAM, on a real disk, with links, pipes and permissions.
#
# Each case stands alone. It starts in a new folder that has just these files:
#   fw       the example image, for the case to use
#   fixes    the example script
#   plain    the example image again, to compare with
#   patched  what the script should make of it
set -eu

examples=$(cd "$(dirname "$0")/../examples" && pwd)

run_case() (
  echo "$1"
  mkdir "$1"
  cd "$1"
  cat "$examples/fixes.patch" > fixes
  for name in fw plain patched; do cat "$examples/controller.img" > $name; done
  printf '\001\364' | dd of=patched bs=1 seek=72 conv=notrunc 2> /dev/null
  printf IO | dd of=patched bs=1 seek=114 conv=notrunc 2> /dev/null
  "$1"
)

# Runs the program, saves what it prints in the files out and err, and checks its exit code.
expect_exit() {
  expected_code=$1
  shift
  code=0
  "$PROGRAM" "$@" > out 2> err || code=$?
  if [ "$code" != "$expected_code" ]; then
    echo "sigpatch $*: expected exit code $expected_code, but got $code: $(cat err)"
    exit 1
  fi
}

expect_mode() {
  test "$(ls -l "$1" | cut -c 2-10)" = "$2"
}

image_by_a_link_and_backup_in_another_folder() {
  mkdir images backups
  mv fw images/fw
  ln -s images/fw current
  expect_exit 0 current fixes --backup backups/fw
  diff - out <<END
longer-timeout: signature found at 0x000044 (code, address 0x00008004)
spelling: signature found at 0x000075 (text, address 0x0000c019)
END
  test -L current
  cmp plain backups/fw
  cmp patched images/fw

  # The script doesn't apply a second time, and neither run leaves a file behind.
  expect_exit 1 current fixes --backup backups/again
  cmp patched images/fw
  test "$(ls -A images)" = fw
  test "$(ls -A backups)" = fw
}

hard_link_to_the_image_is_no_backup() {
  ln fw alias
  ln -s fw current
  expect_exit 2 current fixes --backup alias
  cmp plain fw
}

# Reading it to see what it holds would wait forever.
named_pipe_is_no_backup() {
  mkfifo pipe
  expect_exit 2 fw fixes --backup pipe
  cmp plain fw
}

# The image keeps its permissions. The backup gets them less the umask and the execute bits, but its
# owner can always read and write it.
permissions_of_the_image_and_the_backup() {
  while read -r mode mask of_image of_backup; do
    rm -f fw backup
    cp plain fw
    chmod "$mode" fw
    (umask "$mask" && expect_exit 0 fw fixes --backup backup)
    expect_mode fw "$of_image"
    expect_mode backup "$of_backup"
  done <<END
775 022 rwxrwxr-x rw-r--r--
640 000 rw-r----- rw-r-----
644 277 rw-r--r-- rw-------
END
}

check_recognizes_a_fix_even_in_a_piped_image() {
  expect_exit 0 fw fixes --check
  cat patched | expect_exit 4 /dev/stdin fixes --check
  diff - out <<END
longer-timeout: applied at 0x000048 (code, address 0x00008008)
spelling: applied at 0x000072 (text, address 0x0000c016)
The script is already applied.
END
}

undo_keeps_the_permissions() {
  cp patched fw
  chmod 640 fw
  umask 022
  expect_exit 0 fw fixes --undo --backup backup
  cmp plain fw
  cmp patched backup
  expect_mode fw rw-r-----
  expect_mode backup rw-r-----
}

write_protected_image_to_a_new_output_by_a_link() {
  chmod 440 fw
  mkdir stick
  ln -s stick/fw flash
  umask 022
  expect_exit 0 fw fixes --output flash
  test -L flash
  cmp patched stick/fw
  cmp plain fw
  expect_mode fw r--r-----
  expect_mode stick/fw rw-r-----
  test "$(ls -A stick)" = fw
}

piped_image_to_an_output_that_keeps_its_permissions() {
  mkdir stick
  cp patched stick/fw
  chmod 705 stick/fw
  ln -s stick/fw flash
  cat patched | expect_exit 0 /dev/stdin fixes --undo --output flash
  cmp plain stick/fw
  expect_mode stick/fw rwx---r-x
  test "$(ls -A stick)" = fw
}

# On Linux, zsh names a pipe by a link that can be read, but that a save wouldn't follow.
image_piped_by_way_of_proc() {
  if [ -d /proc/self/fd ]; then
    cat fw | expect_exit 0 /proc/self/fd/0 fixes --output result
    cmp patched result
  fi
}

output_must_be_another_regular_file_in_a_folder_that_exists() {
  chmod 440 fw
  ln -s fw soft
  ln fw hard
  mkdir folder
  mkfifo pipe
  for output in fw soft hard folder pipe /dev/null; do
    expect_exit 2 fw fixes --output $output
  done
  expect_exit 3 fw fixes --output nowhere/fw
  cmp plain fw
  test -z "$(ls -A folder)"
}

output_is_not_the_script_by_any_name() {
  ln -s fixes soft
  ln fixes hard
  for script in fixes soft hard /dev/stdin; do
    for output in ./fixes soft hard; do
      expect_exit 2 fw $script --output $output < fixes
      echo "sigpatch: $output: the output can't be the script" | diff - err
      cmp "$examples/fixes.patch" $output
    done
  done
}

# A save wouldn't follow another user's link in a shared folder, but reading through one is no cause
# for a warning. Only root can give a link away, and some systems won't follow it even to read.
no_warning_for_reading_through_a_link_of_another_user() {
  mkdir -m 1777 shared
  cp fw fixes shared
  ln -s fw shared/image
  ln -s fixes shared/script
  if chown -h 1234 shared/image shared/script 2> err && cmp -s shared/image plain; then
    expect_exit 0 shared/image shared/script --output copy
    echo "sigpatch: applied 2 patches; the result is in copy" | diff - err
    cmp patched copy
    expect_exit 0 copy shared/script --undo --backup copy.old
    echo "sigpatch: undid 2 patches; the patched image is in copy.old" | diff - err
  fi
}

# Takes a file, and then the arguments of a run that saves to o and reads a copy of that file on
# standard input. The copy has o's temporary name, as in temporary_name_of in src/fixtures.tests.
expect_leftover_kept() {
  leftover=.o.af63e24c8601f6be.saving~
  source=$1
  shift
  cp "$source" $leftover
  expect_exit 2 "$@" < $leftover
  grep -q "kept for temporary files" err
  test "$(wc -l < err)" -eq 1
  cmp "$source" $leftover
  test ! -e o
}

leftover_is_kept_if_a_stream_makes_it_the_image_or_the_script() {
  for option in --output --backup; do
    for stream in /dev/stdin /dev/fd/0; do
      expect_leftover_kept fw $stream fixes $option o
      expect_leftover_kept fixes fw $stream $option o
    done
  done
}

run_case image_by_a_link_and_backup_in_another_folder
run_case hard_link_to_the_image_is_no_backup
run_case named_pipe_is_no_backup
run_case permissions_of_the_image_and_the_backup
run_case check_recognizes_a_fix_even_in_a_piped_image
run_case undo_keeps_the_permissions
run_case write_protected_image_to_a_new_output_by_a_link
run_case piped_image_to_an_output_that_keeps_its_permissions
run_case image_piped_by_way_of_proc
run_case output_must_be_another_regular_file_in_a_folder_that_exists
run_case output_is_not_the_script_by_any_name
run_case no_warning_for_reading_through_a_link_of_another_user
run_case leftover_is_kept_if_a_stream_makes_it_the_image_or_the_script

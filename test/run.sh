#!/bin/sh
# Runs the built program, $PROGRAM, on the README's example. It starts in an empty folder.
set -eu

examples=$(dirname "$0")/../examples

# Runs a command, saves what it prints in the files out and err, and checks its exit code.
expect_exit() {
  expected_code=$1
  shift
  code=0
  "$@" > out 2> err || code=$?
  if [ "$code" != "$expected_code" ]; then
    echo "$*: expected exit code $expected_code, but got $code: $(cat err)"
    exit 1
  fi
}

# The image is reached through a link, and the backup is in another folder.
mkdir images backups
cp "$examples/controller.img" images/fw.img
ln -s images/fw.img current
expect_exit 0 "$PROGRAM" current "$examples/fixes.patch" --backup backups/fw.img
diff - out <<END
longer-timeout: signature found at 0x000044 (code, address 0x00008004)
spelling: signature found at 0x000075 (text, address 0x0000c019)
END
test -L current
cmp "$examples/controller.img" backups/fw.img

# cmp lists each byte that differs by its position from 1, with its two values in octal.
cmp -l backups/fw.img images/fw.img | awk '{ print $1, $2, $3 }' > changes
diff - changes <<END
73 0 1
74 144 364
115 117 111
116 111 117
END

# The script doesn't apply a second time, and leaves no file behind.
cp images/fw.img patched
expect_exit 1 "$PROGRAM" current "$examples/fixes.patch" --backup backups/again.img
cmp patched images/fw.img
test "$(ls -A images)" = fw.img
test "$(ls -A backups)" = fw.img

# A hard link to the image is no backup.
cp backups/fw.img images/fw.img
ln images/fw.img alias
expect_exit 2 "$PROGRAM" current "$examples/fixes.patch" --backup alias
cmp backups/fw.img images/fw.img

# The image keeps its permissions. The backup gets them less the umask and the execute bits, but its
# owner can always read and write it.
expect_modes() {
  rm -f fw backup
  cp "$examples/controller.img" fw
  chmod "$1" fw
  (umask "$2" && "$PROGRAM" fw "$examples/fixes.patch" --backup backup) > out 2> err
  test "$(ls -l fw | cut -c 2-10) $(ls -l backup | cut -c 2-10)" = "$3"
}

expect_modes 775 022 "rwxrwxr-x rw-r--r--"
expect_modes 640 000 "rw-r----- rw-r-----"
expect_modes 644 277 "rw-r--r-- rw-------"

# A named pipe can't be the backup. Reading it to see what it holds would wait forever.
cp "$examples/controller.img" fw
mkfifo pipe
expect_exit 2 "$PROGRAM" fw "$examples/fixes.patch" --backup pipe
cmp "$examples/controller.img" fw

# A fix is recognized, even in a piped image, and undoing it keeps the image's permissions.
expect_exit 0 "$PROGRAM" fw "$examples/fixes.patch" --check
cat patched | expect_exit 4 "$PROGRAM" /dev/stdin "$examples/fixes.patch" --check
diff - out <<END
longer-timeout: applied at 0x000048 (code, address 0x00008008)
spelling: applied at 0x000072 (text, address 0x0000c016)
The script is already applied.
END
cp patched fw
chmod 640 fw
(umask 022 && expect_exit 0 "$PROGRAM" fw "$examples/fixes.patch" --undo --backup undone)
cmp "$examples/controller.img" fw
cmp patched undone
test "$(ls -l fw | cut -c 2-10) $(ls -l undone | cut -c 2-10)" = "rw-r----- rw-r-----"

# A write-protected master is patched through a link to another folder, where no file is yet.
mkdir stick
cp "$examples/controller.img" master
chmod 440 master
ln -s stick/fw.img flash
(umask 022 && expect_exit 0 "$PROGRAM" master "$examples/fixes.patch" --output flash)
test -L flash
cmp patched stick/fw.img
test "$(ls -l master | cut -c 2-10) $(ls -l stick/fw.img | cut -c 2-10)" = "r--r----- rw-r-----"

# An output that exists keeps its permissions, and the image may come from a pipe.
chmod 705 stick/fw.img
cat patched | expect_exit 0 "$PROGRAM" /dev/stdin "$examples/fixes.patch" --undo --output flash
cmp master stick/fw.img
test "$(ls -l stick/fw.img | cut -c 2-10)" = rwx---r-x

# On Linux, zsh names a pipe by a link that can be read, but that a save wouldn't follow.
if [ -d /proc/self/fd ]; then
  cat master | expect_exit 0 "$PROGRAM" /proc/self/fd/0 "$examples/fixes.patch" --output piped
  cmp patched piped
fi

# The output can't be the image, or anything but a regular file, and its folder has to exist.
ln -s master soft
ln master hard
for output in master soft hard stick pipe /dev/null; do
  expect_exit 2 "$PROGRAM" master "$examples/fixes.patch" --output "$output"
done
expect_exit 3 "$PROGRAM" master "$examples/fixes.patch" --output nowhere/fw.img
cmp "$examples/controller.img" master
test "$(ls -A stick)" = fw.img

# A save wouldn't follow another user's link in a shared folder, but reading through one is no cause
# for a warning. Only root can give a link away, and some systems won't follow it even to read.
mkdir -m 1777 shared
cp master shared/master
cp "$examples/fixes.patch" shared/fixes
ln -s master shared/image
ln -s fixes shared/script
if chown -h 1234 shared/image shared/script 2> err && cmp -s shared/image master; then
  expect_exit 0 "$PROGRAM" shared/image shared/script --output copy
  echo "sigpatch: applied 2 patches; the result is in copy" | diff - err
  cmp patched copy
  expect_exit 0 "$PROGRAM" copy shared/script --undo --backup copy.old
  echo "sigpatch: undid 2 patches; the patched image is in copy.old" | diff - err
fi

# A killed run's leftover isn't removed if it's the image or the script, even by way of a stream.
leftover=.o.af63e24c8601f6be.saving~
expect_kept() {
  cp "$1" $leftover
  expect_exit 2 "$PROGRAM" "$2" "$3" "$4" o < $leftover
  grep -q "kept for temporary files" err
  test "$(wc -l < err)" -eq 1
  cmp "$1" $leftover
  test ! -e o
}

cp "$examples/fixes.patch" fixes
for option in --output --backup; do
  for stream in /dev/stdin /dev/fd/0; do
    expect_kept master $stream fixes $option
    expect_kept fixes fw $stream $option
  done
done

# The output can't be the script, by any name.
ln -s fixes fixes.soft
ln fixes fixes.hard
for script in fixes fixes.soft fixes.hard /dev/stdin; do
  for output in ./fixes fixes.soft fixes.hard; do
    expect_exit 2 "$PROGRAM" master $script --output $output < fixes
    echo "sigpatch: $output: the output can't be the script" | diff - err
    cmp "$examples/fixes.patch" $output
  done
done

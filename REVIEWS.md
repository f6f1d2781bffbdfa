# Reviews

## 2027-01-07, after `--output` was added
One small bug, in a message. No wrong image, wrong exit code or crash was found. Below, `fw` and `p` are copies of examples/controller.img and examples/fixes.patch.

### Bug
**A run that succeeds says that a write was denied, if the image is another user's link in a shared folder.**

    mkdir -m 1777 shared && cp fw shared/master
    ln -s master shared/current && chown -h 1234 shared/current
    sigpatch shared/current p --output out

- Right: exit code 0, with only `sigpatch: applied 2 patches; the result is in out` on standard error, as the ticket says. The image is only read, and no write is denied.
- Seen: exit code 0 and the right `out`, but that line comes after "A write was denied, because every user can write its folder, and the name there belongs to another user or has a second hard link. Someone may have planted it. Remove it, or write to a folder of your own."
- This was on Linux with `fs.protected_symlinks` off. `--check` on the same link prints no such line.

### For the owner to decide
Each of these was tried. README.md, NOTES.md or the ticket names or allows it, but it could hurt a user.

1. **`--output` replaces an earlier backup or the script,** with exit code 0. After `sigpatch fw p --backup old`, a later `--output old` from an unpatched image overwrites the backup. `sigpatch fw p --output p` loses the script.
2. **A script that's cut between two patches is applied as far as it goes,** with exit code 0. That happens at 75 of the 300 places where `p` can be cut short, since a cut in the comment before a patch counts too.
3. **`--output` can replace the file that the image came from,** with no backup and exit code 0, though rule 5 says that it never changes the image.
   - From a pipe: `cat fw | sigpatch /dev/stdin p --output fw`. With `< fw` it's refused.
   - If the image's name changes during the run: `sigpatch current p --output v1`, where the link `current` leads to `v1` when it's read and is then pointed at `v2`. Renaming the image to the output's name does the same. A named pipe as the script held the run open for this.
4. **A file with a save's hidden name is removed without a word,** in three cases that aren't refused. It takes a name that only a killed run would suggest.
   - The image, through standard input: `sigpatch /dev/stdin p --output o < .o.af63e24c8601f6be.saving~` deletes it.
   - The script: `sigpatch fw .o.af63e24c8601f6be.saving~ --output o` deletes it.
   - The output: `--output .fw.08985107b541c5aa.saving~` succeeds, and the next run that replaces `fw` deletes the result.
5. **Checking a script that blanks its own signatures is slow.** Take 4 MB of code and 60 MB of `ff`, and 256 patches that each overwrite their signature, of 8 to 263 bytes, with `ff`. Applying takes 0.3 s. `--check` on the result takes 64 s, though it prints no counts, and with 40 such patches it takes 10 s. Such a script can't be undone either, and applying it gives no warning of that.
6. **Other hard links keep the old bytes,** with no warning. README.md says so of the image, and it's true of the output too.
7. **A new backup or output doesn't get the image's group,** but does get its group permissions, so another group may be able to read it. The image loses set-user-ID and set-group-ID. An output made from a piped image gets the pipe's mode, 600.
8. **Some failures with exit code 3 may mislead.**
   - If only the last sync fails, the message is "writing the result failed", though the output has been replaced.
   - An output or a backup that's a link into a missing folder gives "access is denied", and advice to remove the link.
   - In a shared folder such as the one above, an output or an image that's writable isn't replaced if it's another user's or has a second hard link. README.md doesn't mention that.
   - A write-protected image with `--backup` is refused only after its backup is written.

### Tried, and found right
- 6,000 random images and scripts, each in all five kinds of run, against a separate model of README.md: the report, the exit code and the files.
- Odd offsets and hex, mixed line endings, UTF-16, a script or an image given twice over, swapped operands, and the example image cut at every byte.
- Outputs that are folders, devices, the standard streams, chained, dangling or looping links, the image by another name, and long or non-UTF-8 names.
- Write-protected images, outputs, backups and folders on a real disk, with root's right to ignore modes dropped, and several umasks.
- Errors and kills at each write, sync and rename of an output. It was always as before or whole, and the next run cleared up.
- 9,000 races of two to four runs on one image, backup or output.
- A 4 GB image (9 s, 8 GB of memory), 65,535 sections, 100,000 patches, a 4 MB patch, and long signatures that nearly match all through the padding.

Not tried: a real FAT memory stick, or a real power cut.

## 2027-01-07, a second look at the same code
One bug, which can lose the image, but only under an unlikely name. This review looked where the one above didn't, mostly at `--backup`. `fw` and `p` are as above.

### Bug
**With `--backup`, an image that has the backup's hidden name is deleted before the backup is written. If the backup then fails, no copy is left, and the message says that the image is unchanged.**

    mv fw .b.af63df4c8601f1a5.saving~
    (ulimit -f 0; sigpatch .b.af63df4c8601f1a5.saving~ p --backup b) 2>&1 | cat

A run with `--backup b` that's killed before its first rename leaves a whole image under that name, so a technician might come to use it. `ulimit -f 0` stands in for a full disk.

- Right: the image is still there, as it was. SPEC.md and rule 5 have the backup complete before the image is replaced, and README.md says that after a failing disk the image is the old one, or the new one with a whole backup. With `--output b`, the same image is refused with 2, and kept.
- Seen: exit code 3 and "the backup failed, so the image is unchanged", but neither the image nor `b` exists. An injected "disk is full" does the same, and a kill at the first write leaves only an empty file.
- With no fault at all, `b` is written, but the image is gone and no patched one is made. The exit code is 3, with "it has changed since it was read". It's the same with `--undo`, or through a link to that name.

### For the owner to decide
Each of these was tried, and none is in the list above.

1. **A second run can patch a second place,** with exit code 0 both times. Take the contents `66 0a 66 0a 4e 71`, and a patch with the signature `66 0a 4e 71` that turns its `66 0a` into `4e 71`. That makes a new match two bytes earlier, so `--check` then says "pending" and "can be applied", and another run changes those bytes too.
2. **`--undo` can change an image that never had the fix.** Take a patch whose signature is just the bytes that it replaces, `66 0a` to `4e 71`. On the unrelated contents `11 22 4e 71 33 44`, `--check` says "already applied", and `--undo` writes `66 0a` there, with 0. Only the new bytes identify such a fix.
3. **A comment can hide the patches after it,** with exit code 0. If the last 150 bytes of `p` are zeros, as a damaged copy's might be, one patch of the two is applied, since the zeros begin in a comment. A comment also runs on past a Unicode line separator, U+2028.
4. **The backup isn't looked at again once it's written.** In each of these cases a run gives 0 and says that the original is in its backup, but it isn't.
   - The backup is removed while the new image is being written.
   - The image is a link, and is pointed at the backup during the run. The backup gets patched.
   - `sigpatch x p --backup y` and `sigpatch y q --backup x` run at once, on equal copies. Both get patched.
5. **Another program's late change to the image is lost,** with 0, though NOTES.md says that a changed image isn't replaced. That takes a write in the instant before the rename, which was held open here by delaying that call. A `chmod 400` while the new image is being written is undone too.
6. **Who may use the files can change, with no warning.** A colleague's writable image or output becomes the user's own. A new backup or output doesn't get the image's access list, so an image that only its owner and one named user could read gives copies that the whole group can. An existing backup of mode 666 keeps that mode, though the image has 600.
7. **The next run doesn't always clear up after a killed one,** as NOTES.md says it does. If the hidden file is another user's and unreadable, as after a run under sudo, the exit code is 3. On a disk with no locks (simulated), the run was still waiting after 25 s. Both say what to remove.
8. **Smaller surprises.**
   - A writable image or output of mode 664 isn't replaced if the user isn't in its group. The exit code is 3.
   - If `--output` or `--backup` is given twice, the first is ignored.
   - A wrong file is read whole before it's refused. One of 6 GB takes 3 s, and one of 1 TB gives 102, and not 2.
   - `--help` to a full disk gives 101, which README.md doesn't list.

### Tried, and found right
- 4,695 runs with an error or Ctrl-C injected at each file call in turn, for new, existing, write-protected and linked backups, undos, leftovers and outputs. No file was partial, no image was replaced without its backup, and a second run finished the job. Failing to open or examine the folder for the last sync gives 3 with the file replaced, as that sync's own failure does.
- 20,000 schedules of two runs, each paused at every file call in turn, that share an image, a backup or an output. No change that was reported as done was lost.
- Disks that refuse modes, attributes, locks or a folder's sync, simulated by injected errors. Limits on memory, open files, file size and threads.
- 200,000 report lines against a separate model, with up to 7,000 signatures that mostly repeat, sizes on both sides of the search's batches, and empty sections.
- Real machine code of 61 MB with up to 12,000 patches, nested and overlapping signatures, patches in padding, and 200,000 patches on one signature. The slowest was a check of 100,000 patches in 64 MB, at 9 s.
- Closed, full, slow and redirected standard streams, a script from a terminal or a slow pipe, odd options, `..` through linked folders, write-only folders and a deleted working folder.

Not tried: a real FAT stick, network disk or power cut.

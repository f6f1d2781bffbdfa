# Reviews

## 2027-01-07, after `--output` was added
One small bug, in a message. No wrong image, wrong exit code or crash was found. Below, `fw` and `p` are copies of examples/controller.img and examples/fixes.patch.

### Bug
**A run that succeeds says that a write was denied, if the image is another user's link in a shared folder.**

    mkdir -m 1777 shared && cp fw shared/master
    ln -s master shared/current && chown -h 1234 shared/current
    sigpatch shared/current p --output out

- Right: exit code 0, with only `sigpatch: applied 2 patches; the result is in out` on standard error, as the ticket says. The image is only read, and no write is denied.
- Seen: exit code 0 and the right `out`, but that line comes after "A write was denied, because every user can write its folder, and the name there belongs to another user or has a second hard link. Someone may have planted it. Remove it, or write to a folder of your own."
- This was on Linux with `fs.protected_symlinks` off. `--check` on the same link prints no such line.

### For the owner to decide
Each of these was tried. README.md, NOTES.md or the ticket names or allows it, but it could hurt a user.

1. **`--output` replaces an earlier backup or the script,** with exit code 0. After `sigpatch fw p --backup old`, a later `--output old` from an unpatched image overwrites the backup. `sigpatch fw p --output p` loses the script.
2. **A script that's cut between two patches is applied as far as it goes,** with exit code 0. That happens at 75 of the 300 places where `p` can be cut short, since a cut in the comment before a patch counts too.
3. **`--output` can replace the file that the image came from,** with no backup and exit code 0, though rule 5 says that it never changes the image.
   - From a pipe: `cat fw | sigpatch /dev/stdin p --output fw`. With `< fw` it's refused.
   - If the image's name changes during the run: `sigpatch current p --output v1`, where the link `current` leads to `v1` when it's read and is then pointed at `v2`. Renaming the image to the output's name does the same. A named pipe as the script held the run open for this.
4. **A file with a save's hidden name is removed without a word,** in three cases that aren't refused. It takes a name that only a killed run would suggest.
   - The image, through standard input: `sigpatch /dev/stdin p --output o < .o.af63e24c8601f6be.saving~` deletes it.
   - The script: `sigpatch fw .o.af63e24c8601f6be.saving~ --output o` deletes it.
   - The output: `--output .fw.08985107b541c5aa.saving~` succeeds, and the next run that replaces `fw` deletes the result.
5. **Checking a script that blanks its own signatures is slow.** Take 4 MB of code and 60 MB of `ff`, and 256 patches that each overwrite their signature, of 8 to 263 bytes, with `ff`. Applying takes 0.3 s. `--check` on the result takes 64 s, though it prints no counts, and with 40 such patches it takes 10 s. Such a script can't be undone either, and applying it gives no warning of that.
6. **Other hard links keep the old bytes,** with no warning. README.md says so of the image, and it's true of the output too.
7. **A new backup or output doesn't get the image's group,** but does get its group permissions, so another group may be able to read it. The image loses set-user-ID and set-group-ID. An output made from a piped image gets the pipe's mode, 600.
8. **Some failures with exit code 3 may mislead.**
   - If only the last sync fails, the message is "writing the result failed", though the output has been replaced.
   - An output or a backup that's a link into a missing folder gives "access is denied", and advice to remove the link.
   - In a shared folder such as the one above, an output or an image that's writable isn't replaced if it's another user's or has a second hard link. README.md doesn't mention that.
   - A write-protected image with `--backup` is refused only after its backup is written.

### Tried, and found right
- 6,000 random images and scripts, each in all five kinds of run, against a separate model of README.md: the report, the exit code and the files.
- Odd offsets and hex, mixed line endings, UTF-16, a script or an image given twice over, swapped operands, and the example image cut at every byte.
- Outputs that are folders, devices, the standard streams, chained, dangling or looping links, the image by another name, and long or non-UTF-8 names.
- Write-protected images, outputs, backups and folders on a real disk, with root's right to ignore modes dropped, and several umasks.
- Errors and kills at each write, sync and rename of an output. It was always as before or whole, and the next run cleared up.
- 9,000 races of two to four runs on one image, backup or output.
- A 4 GB image (9 s, 8 GB of memory), 65,535 sections, 100,000 patches, a 4 MB patch, and long signatures that nearly match all through the padding.

Not tried: a real FAT memory stick, or a real power cut.

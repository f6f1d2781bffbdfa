# sigpatch

sigpatch applies fixes to the firmware images of an old instrument controller. The controller's source is partly lost, so its maintainers ship each fix as a patch script, and a technician runs that script on an image. Each patch finds its place by a signature, which is a short run of bytes that occurs just once in the image.

If the whole script applies cleanly, sigpatch saves a backup of the original and then replaces the image. Otherwise it says what's wrong, and writes nothing. It can also write the result to another file, tell whether a fix is in an image, and take a fix out again.

## Applying a fix

Run `stet build` in this folder, which builds the program as tmp/main. Then give it an image, a script and a name for the backup. This patches a copy of the example image:

    $ cp examples/controller.img tmp/fw.img
    $ tmp/main tmp/fw.img examples/fixes.patch --backup tmp/fw-2.1.img
    longer-timeout: signature found at 0x000044 (code, address 0x00008004)
    spelling: signature found at 0x000075 (text, address 0x0000c019)
    sigpatch: applied 2 patches; the original is in tmp/fw-2.1.img

The report has a line for each patch, which says where its signature was found. Each place is an offset in the file, followed by its section and the address that it's loaded at. The backup needs a name that's free, or that holds this very image already.

Nothing is written if a signature is missing or occurs more than once, if a patch finds other bytes than it expects or would reach outside the sections, or if two patches would touch the same byte. Read "Limits" below before you patch an image that matters.

## Patch scripts

A script has one or more patches, each of five lines in this order. Indentation and blank lines mean nothing, and `#` starts a comment. Lines may end with LF, CR LF or CR, in any mix.

    patch longer-timeout
      signature 4e 71 30 3c
      offset    4
      expect    00 64
      replace   01 f4

- `patch` gives a name that no other patch has, of letters, digits, `-`, `_` and `.`.
- `signature` is bytes that must occur exactly once in the image. Bytes are pairs of hex digits, with or without spaces between them.
- `offset` counts from the signature's first byte to the patch's, as in `4`, `-3` or `0x1c`.
- `expect` is the bytes that must be there, and `replace` is as many bytes to put in their place.

A script with a zero byte anywhere is invalid, since a damaged copy often has them, and the message gives the line of the first.

## Writing to another file

`--output FILE` puts the patched image in FILE, or with `--undo`, the restored one. The image is only read, so it can be write-protected, and no backup is made. It can't go with `--backup` or `--check`.

    $ tmp/main examples/controller.img examples/fixes.patch --output tmp/flash.img
    longer-timeout: signature found at 0x000044 (code, address 0x00008004)
    spelling: signature found at 0x000075 (text, address 0x0000c019)
    sigpatch: applied 2 patches; the result is in tmp/flash.img

- **Any file that's there is replaced, with no backup of it,** even an earlier backup or a copy of the image. It keeps its permissions, and a new file gets those that a new backup would. If FILE is a symbolic link, the result goes where it leads.
- FILE can't be the image or the script, by any name, since that would be lost. That gives 2, as does a folder or anything else that isn't a regular file.
- If FILE is write-protected, its folder is missing or the disk is full, the exit code is 3. The result is written beside FILE and then renamed, so the folder has to be writable, with room for both.
- A run that's refused leaves FILE as it was, or missing.

## Undoing a fix

`--undo` puts back each patch's expected bytes, and leaves any other fixes in. The backup holds the image as it was before the undo.

    $ tmp/main tmp/fw.img examples/fixes.patch --undo --backup tmp/fw-fixed.img
    longer-timeout: patched signature found at 0x000044 (code, address 0x00008004)
    spelling: patched signature found at 0x000075 (text, address 0x0000c019)
    sigpatch: undid 2 patches; the patched image is in tmp/fw-fixed.img

A patch may have changed its own signature, so an undo looks for its *patched signature*. That's the signature, overlaid with the new bytes of every patch in the script that has that same signature. An undo goes through exactly when:

- Each patched signature occurs once.
- Each patch's new bytes are at its offset from there, within the sections, and no two patches share a byte.
- Applying the script to the restored image would succeed, and give exactly the present image.

If a plain run refuses a script that could be undone, it adds that the script is already applied.

## Checking for a fix

`--check` only reads its two files, and can't go with `--undo`, `--backup` or `--output`.

    $ tmp/main tmp/fw-fixed.img examples/fixes.patch --check
    longer-timeout: applied at 0x000048 (code, address 0x00008008)
    spelling: applied at 0x000072 (text, address 0x0000c016)
    The script is already applied.

A patch is `pending` if its signature occurs once, with its expected bytes at the offset, within the sections. Failing that, it's `applied` if the same holds of its patched signature and its new bytes, and otherwise it's `unknown`. If its new bytes equal its expected ones, `unchanged` replaces `pending` or `applied`, and it counts as neither. The place is that of the patch's first byte.

The last line is the first of these that's true:

| Line | When | Exit code |
|-|-|-|
| `The script can be applied.` | It applies cleanly. | 0 |
| `The script is already applied.` | An undo would go through. | 4 |
| `The script is partly applied.` | One patch is pending and another applied. | 1 |
| `The script can be neither applied nor undone.` | Otherwise. | 1 |

## Commands and exit codes

These are all the ways to run it:

    sigpatch IMAGE SCRIPT --backup FILE
    sigpatch IMAGE SCRIPT --undo --backup FILE
    sigpatch IMAGE SCRIPT --output FILE
    sigpatch IMAGE SCRIPT --undo --output FILE
    sigpatch IMAGE SCRIPT --check
    sigpatch --help

`--backup` and `--output` can't be given twice. Repeating `--undo` or `--check` is the same as giving it once.

| Exit code | Meaning |
|-|-|
| 0 | The script was applied or undone, and the backup holds the image as it was, or the output holds the result. For a check, the script can be applied. |
| 1 | The script doesn't apply to this image, or with `--undo`, can't be undone. For a check, neither would work. Nothing was written. |
| 2 | The command line, the image or the script is invalid or unreadable, the backup's name is taken, the output is the image or the script or isn't a regular file, or a file has a temporary name. Nothing was written. |
| 3 | The report couldn't be printed, a write failed, or the image changed during the run. The message says whether the backup was made. The image or the output is never left partly changed, but if only the last sync failed, it's wholly changed. |
| 4 | A check found the script already applied. |
| 102 | Memory ran out. |

## Images

An image has a header and then the contents of its sections, as this table shows. Numbers are big-endian. The header, which is all that comes before the contents, can't be patched.

| Bytes | What |
|-|-|
| 4 | `ICFW` |
| 2 | The format's version, which is 1 |
| 2 | The number of sections |
| 16 for each section | Its name (8 bytes of printable ASCII without spaces, padded with zeros), load address (4) and size (4) |
| The rest | Each section's contents, in the same order, with nothing left over |

## Limits

### Scripts

- A script has no end marker, so **one that's cut off between two patches looks whole.** The patches that are left are applied, undone or checked as usual, so see that the report names all that you expect.
- A comment may hold any byte but zero, so **other damage inside a comment can't be detected,** even if it runs on over the patches after it.
- **A patch can create a new match for its own signature, so that a second run patches a second place.** A check then calls the patch pending, though it has been applied.
- **If a signature is only the bytes that it replaces, `--check` and `--undo` can take an unrelated image for a patched one.** Only the new bytes identify such a fix, so an undo would change an image that happens to have them.
- **A fix can't be recognized or undone if its patched signature repeats, or another patch has altered that signature or the fix's bytes.** That patch may be from a later fix, which you can try undoing first, or be in the same script with another signature. A script is applied even if it couldn't then be undone, so keep the backups.

### Files

- Only the name on the command line gets the new image or output, so **any other hard links to it keep the old bytes,** with no warning.
- Each file is first written under a temporary name, such as `.fw.08985107b541c5aa.saving~`. A killed run can leave that file behind, and a later one removes it if it can. So a run that writes refuses an image, a script, a backup or an output that has such a name or leads to one. A check still reads such files. To use one, rename it first.
- **A file that was piped in, or that a name stopped leading to during the run, isn't protected,** since nothing tells which file that was. It can be replaced as the output, or removed if it has a temporary name.
- A run doesn't notice if its backup is removed once it's written, or if another program writes to the image in the instant before it's replaced. That write is lost.
- On a disk with no journal, such as a FAT memory stick, a power cut during the rename can lose the file that's being replaced. If that's the image, the backup is what's left. If it's the output, the run has to be repeated.

### Memory and time

A run holds the image in memory, and takes about four times its size. The search takes up to 1 KB more for each byte of the signatures, so 10,000 of 256 bytes take 2 GB. On four cores, patching 64 MB takes under a second, with 20 short signatures or with 10,000. A refusal can take longer, since every occurrence is counted: a quarter of a second for each different signature that matches all through 64 MB of padding. An undo searches twice, and a check or a refusal up to three times, since those also work out whether an undo would go through. Each of those searches counts every occurrence too.

## What's proved

These rules are about the image and the script as they were read. "The original" is that image, even for an undo, and "the result" is the patched or restored one.

Applying, undoing and checking:

- A script is only applied if each signature occurs exactly once, counting occurrences that overlap, each patch finds the bytes that it expects past the header, and no two patches touch the same byte. Otherwise no file is written.
- The patched image has each patch's new bytes. Its size and every other byte are the original's.
- A script is only undone if the three conditions under "Undoing a fix" hold. Otherwise no file is written.
- The restored image has each patch's expected bytes. Its size, its header and every other byte are the original's.
- Applying the script to the restored image gives the original back. Every undo checks that in memory before it saves.
- A script with a zero byte is never applied, undone or given a verdict.
- A check never writes a file. It works out each patch's state and place, and the verdict, as "Checking for a fix" describes.
- The search rightly tells whether a signature occurs never, once or several times, and the signature is at each place that it lists.
- No input can crash the program, short of running out of memory.

Saving:

- With `--backup`, the image is only replaced once the original has been saved as the backup, or found there already and synced to the disk. No other file is saved.
- The backup is only saved if it isn't the image, and is missing or already holds the original. The image is only replaced if it still holds the original.
- With `--output`, only the output is saved, and the result is the same as with `--backup`.
- The output is only saved if it's missing or a regular file, and isn't the file that IMAGE or SCRIPT names at that moment.
- Nothing is saved if the image, the script, the backup or the output is given by a temporary name. Following their links to one is only tested.

These rules go by what a run finds when it looks at a file. "Files", under "Limits", says what that can miss.

Exit codes:

- 0 means that the backup and the image were saved, that the output was saved, that a check found that the script can be applied, or that `--help` was given.
- 1 is only given if the script can't be applied or undone as asked, or if a check finds that it can be neither.
- 2 is only given if the command line, the image or the script is invalid or unreadable, the search gives up, or a file's name is refused. A backup's is refused if it's taken or is the image, and an output's if it's the image or the script, or isn't a regular file. So is any file that has a temporary name or leads to one.
- 3 is only given if the report can't be printed or a file operation fails, as it does if the image has changed.
- 4 means that a check found that the script can't be applied, but can be undone.
- After 1, 2 or 4, no save was even begun. Short of a reason for 2 or 3, a script that can be applied or undone always is.

## What's only tested

The proofs trust Stet's libraries, and don't say that a run ends, or how soon. They begin with the patches that the script's text was turned into, and end where the program asks for a file to be saved or synced. So these are only tested:

- Scripts and section tables are read as described above, valid ones are accepted, and no comment or line ending hides a patch. A zero byte is reported by its line. Of the image's format, only the header's size is proved, so it's only tested that an image which was written can be read again.
- A repeated `--backup` or `--output` is refused, and a repeated `--undo` or `--check` is accepted.
- Reading through another user's link prints no warning. That link is only tried when the tests run as root.
- The search doesn't give up on a script of any ordinary size. It gives up, with exit code 2, on a signature of 5 MB.
- A signature that repeats is counted exactly, and the places that are listed are its first four.
- What's printed is right, including a check's lines and "already applied". Whole runs of every kind are compared with a plain model, in the exit code, the report, the reasons for a refusal and the files.
- The backup is synced to the disk before the new image is begun. After a kill, a power cut or a failing disk, the image is the old one, or else the new one with a whole backup.
- The conditions on each save hold on the disk, so the backup never overwrites another file or the image, and two runs that patch one image at once don't lose each other's changes.
- The backup is still there at the end, `--output` leaves the image alone, and no run removes the image or harms the script. The names that a save uses all count as temporary, even at the end of a link.
- An output that exists already is given the result's bytes. For a new output, that's proved.
- After a kill, a power cut or a failing disk, the output is as it was or whole, and the image is untouched. If two runs write one output at once, it holds the whole result of one that succeeded.
- The image, the backup and a new output get the permissions that NOTES.md describes, for all 512 modes. An output that exists keeps its own.

## Working on the code

src/main.stet is the command, and src/saving.stet and its parts in src/saving/ are the only code that writes files. Most modules have their tests beside them. The tests in src/runs/ try whole runs on a simulated machine, and the scripts in test/ try the built program. NOTES.md has the rules that must always hold.

Before a change lands, `stet prove --thorough` and `stet test --thorough --scripts` have to pass.

# sigpatch

Applies byte patches, located by signatures, to an instrument controller's firmware image. It reports where each signature was found. If the whole script applies cleanly, it writes a backup of the original and then replaces the image. Otherwise it says what's wrong, and writes nothing. It can also write the result to another file, tell whether a script's patches are in an image, and take them out again.

    sigpatch IMAGE SCRIPT --backup FILE
    sigpatch IMAGE SCRIPT --undo --backup FILE
    sigpatch IMAGE SCRIPT --output FILE
    sigpatch IMAGE SCRIPT --undo --output FILE
    sigpatch IMAGE SCRIPT --check

`stet build` builds it as tmp/main. To try it on a copy of the example:

    $ cp examples/controller.img tmp/fw.img
    $ tmp/main tmp/fw.img examples/fixes.patch --backup tmp/fw-2.1.img
    longer-timeout: signature found at 0x000044 (code, address 0x00008004)
    spelling: signature found at 0x000075 (text, address 0x0000c019)
    sigpatch: applied 2 patches; the original is in tmp/fw-2.1.img

Each place is an offset in the file, followed by its section and the address that it's loaded at. The backup needs a name that's free, or that holds this very image already. Only the name on the command line gets the new image, so **any other hard links to it keep the old bytes,** with no warning.

| Exit code | Meaning |
|-|-|
| 0 | The script was applied or undone, and the backup holds the image as it was, or the output holds the result. For a check, the script can be applied. |
| 1 | The script doesn't apply to this image, or with `--undo`, can't be undone. For a check, neither would work. Nothing was written. |
| 2 | The command line, the image or the script is invalid or unreadable, the backup's name is taken, or the output is the image or isn't a regular file. Nothing was written. |
| 3 | The report couldn't be printed, a write failed, or the image changed during the run. The message says whether the backup was made. The image or the output is never left partly changed, but if only the last sync failed, it's wholly changed. |
| 4 | A check found the script already applied. |
| 102 | Memory ran out. |

## Writing to another file

`--output FILE` puts the patched image in FILE, or with `--undo`, the restored one. The image is only read, so it can be write-protected, and no backup is made. It can't go with `--backup` or `--check`.

    $ tmp/main examples/controller.img examples/fixes.patch --output tmp/flash.img
    longer-timeout: signature found at 0x000044 (code, address 0x00008004)
    spelling: signature found at 0x000075 (text, address 0x0000c019)
    sigpatch: applied 2 patches; the result is in tmp/flash.img

- **Any file that's there is replaced, with no backup of it,** even the script or an earlier backup. It keeps its permissions, and a new file gets those that a new backup would. If FILE is a symbolic link, the result goes where it leads.
- FILE can't be the image itself, by any name, since the original would be lost. That gives 2, as does a folder or anything else that isn't a regular file.
- If FILE is write-protected, its folder is missing or the disk is full, the exit code is 3. The result is written beside FILE and then renamed, so the folder has to be writable, with room for both.
- A run that's refused leaves FILE as it was, or missing.

## Undoing a fix

`--undo` puts back each patch's expected bytes, and leaves any other fixes in. The backup holds the image as it was before the undo.

    $ tmp/main tmp/fw.img examples/fixes.patch --undo --backup tmp/fw-fixed.img
    longer-timeout: patched signature found at 0x000044 (code, address 0x00008004)
    spelling: patched signature found at 0x000075 (text, address 0x0000c019)
    sigpatch: undid 2 patches; the patched image is in tmp/fw-fixed.img

A patch may have changed its own signature, so an undo looks for its *patched signature*. That's the signature, overlaid with the new bytes of every patch in the script that has that same signature. An undo goes through exactly when:

- Each patched signature occurs once.
- Each patch's new bytes are at its offset from there, within the sections, and no two patches share a byte.
- Applying the script to the restored image would succeed, and give exactly the present image.

If a plain run refuses a script that could be undone, it adds that the script is already applied.

**A fix can't be recognized or undone if its patched signature repeats, or another patch has altered that signature or the fix's bytes.** That patch may be from a later fix, which you can try undoing first, or be in the same script with another signature. A script is applied even if it couldn't then be undone, so keep the backups.

## Checking for a fix

`--check` only reads its two files, and can't go with `--undo`, `--backup` or `--output`.

    $ tmp/main tmp/fw-fixed.img examples/fixes.patch --check
    longer-timeout: applied at 0x000048 (code, address 0x00008008)
    spelling: applied at 0x000072 (text, address 0x0000c016)
    The script is already applied.

A patch is `pending` if its signature occurs once, with its expected bytes at the offset, within the sections. Failing that, it's `applied` if the same holds of its patched signature and its new bytes, and otherwise it's `unknown`. If its new bytes equal its expected ones, `unchanged` replaces `pending` or `applied`, and it counts as neither. The place is that of the patch's first byte.

The last line is the first of these that's true:

| Line | When | Exit code |
|-|-|-|
| `The script can be applied.` | It applies cleanly. | 0 |
| `The script is already applied.` | An undo would go through. | 4 |
| `The script is partly applied.` | One patch is pending and another applied. | 1 |
| `The script can be neither applied nor undone.` | Otherwise. | 1 |

## Patch scripts

A script has one or more patches, each of five lines in this order. Indentation and blank lines mean nothing, and `#` starts a comment. Lines may end with LF, CR LF or CR, in any mix.

    patch longer-timeout
      signature 4e 71 30 3c
      offset    4
      expect    00 64
      replace   01 f4

- `patch` gives a name that no other patch has, of letters, digits, `-`, `_` and `.`.
- `signature` is bytes that must occur exactly once in the image. Bytes are pairs of hex digits, with or without spaces between them.
- `offset` counts from the signature's first byte to the patch's, as in `4`, `-3` or `0x1c`.
- `expect` is the bytes that must be there, and `replace` is as many bytes to put in their place.

A script has no end marker, so **one that's cut off between two patches looks whole.** The patches that are left are applied, undone or checked as usual, so see that the report names all that you expect.

## Images

Numbers are big-endian. All that comes before the contents is the header, which can't be patched.

| Bytes | What |
|-|-|
| 4 | `ICFW` |
| 2 | The format's version, which is 1 |
| 2 | The number of sections |
| 16 for each section | Its name (8 bytes of printable ASCII without spaces, padded with zeros), load address (4) and size (4) |
| The rest | Each section's contents, in the same order, with nothing left over |

A run holds the image in memory, and takes about four times its size. The search takes up to 1 KB more for each byte of the signatures, so 10,000 of 256 bytes take 2 GB. On four cores, patching 64 MB takes under a second, with 20 short signatures or with 10,000. A refusal can take longer, since every occurrence is counted: a quarter of a second for each different signature that matches all through 64 MB of padding. An undo searches twice, and a check or a refusal up to three times, since those also work out whether an undo would go through. Each of those searches counts every occurrence too.

## What's proved

Here the image and the script are what was read from the two files that the command line names, and the patches are what the parser made of that script. The original is the image as it was read, even for an undo.

- A plain run writes no file unless each signature's bytes occur exactly once in the image, counting occurrences that overlap, each patch finds the bytes that it expects past the header, and no two patches touch the same byte.
- What it saves as the image or the output has each patch's new bytes, and is the same as the original in size and in every other byte.
- An undo writes no file unless the three conditions above hold. What it saves has each patch's expected bytes, and is the same as before in size, in the header and in every other byte.
- The script applies to what an undo saves, and gives back the image that the undo was given. That's checked on every call, by applying it in memory.
- A check never writes a file. It works out each patch's state, its place and the verdict as described above, by the same conditions as for applying and undoing.
- With `--backup`, the image is only replaced once the original has been saved to the file that `--backup` names, or found there already and synced to the disk. Nothing else is ever saved.
- The backup is only saved on condition that its file is missing or already holds the original, and isn't the image. The image is only replaced on condition that it still holds the original.
- With `--output`, only the file that it names is saved, and only after it has been found not to be the image. It's saved on condition that it's missing, or after it has been found to be a regular file. The result meets the same conditions as with `--backup`, which leave only one possible image.
- A script that can be applied or undone as asked is saved, unless the command line or the image is invalid, the search gives up, the backup's name is taken or is a temporary file's, the output is the image or isn't a regular file, the image has a temporary file's name in a run with `--output`, the report can't be printed or a file operation fails.
- Exit code 0 means that the original was backed up in that way and the image was saved, that the output was saved, that a check found that the script applies, or that `--help` was given. 4 means that a check found that it doesn't apply, but can be undone. After 1, 2 or 4, no save was even begun. 1 is only given if what was asked can't be done, or if a check finds that neither can, and 3 only if the report or a file operation failed.
- The search rightly says whether each signature occurs never, once or several times, and its bytes are at each place that the search lists. For a signature that repeats, that's done by checking a quick count on every call, and searching again if the check fails.
- No input can crash any part of the program, short of running out of memory.

The proofs take the claims of Stet's libraries as given. They stop at the call that saves or syncs a file, so what that does on the disk is only tested, as is that the backup is still there at the end. For an output that exists already, they stop one line sooner, so it's only tested that the result's bytes are handed to that call. They don't say that a run ends, or how soon.

## What's only tested

- Scripts and section tables are read as described above, valid ones are accepted, and no comment or line ending hides a patch. Of the image's format, only the header's size is proved, so it's only tested that an image which was written can be read again.
- The search doesn't give up on a script of any ordinary size. It gives up, with exit code 2, on a signature of 5 MB.
- A signature that repeats is counted exactly, and the places that are listed are its first four.
- What's printed is right, including a check's lines and "already applied". Whole runs of every kind are compared with a plain model, in the exit code, the report, the reasons for a refusal and the files.
- The backup is synced to the disk before the new image is begun. After a kill, a power cut or a failing disk, the image is the old one, or else the new one with a whole backup. On a disk with no journal, such as a FAT memory stick, a power cut during the rename can lose the image, and then the backup is what's left.
- The conditions on each save hold on the disk, so the backup never overwrites another file or the image, and two runs at once don't lose each other's changes.
- After a kill, a power cut or a failing disk, the output is as it was or whole, and the image is untouched. On a disk with no journal, a power cut during the rename can lose the output, and then the run has to be repeated. If two runs write one output at once, it holds the whole result of one that succeeded.
- The image, the backup and a new output get the permissions that NOTES.md describes, for all 512 modes. An output that exists keeps its own.

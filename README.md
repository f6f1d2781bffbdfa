# sigpatch

Applies byte patches, located by signatures, to an instrument controller's firmware image. It reports where each signature was found. If the whole script applies cleanly, it writes a backup of the original and then replaces the image. Otherwise it says what's wrong, and writes nothing.

    sigpatch IMAGE SCRIPT --backup FILE

`stet build` builds it as tmp/main. To try it on a copy of the example:

    $ cp examples/controller.img tmp/fw.img
    $ tmp/main tmp/fw.img examples/fixes.patch --backup tmp/fw-2.1.img
    longer-timeout: signature found at 0x000044 (code, address 0x00008004)
    spelling: signature found at 0x000075 (text, address 0x0000c019)
    sigpatch: applied 2 patches; the original is in tmp/fw-2.1.img

Each place is an offset in the file, followed by its section and the address that it's loaded at. The backup needs a name that's free. To undo the patches, copy it over the image.

| Exit code | Meaning |
|-|-|
| 0 | The image was patched. |
| 1 | The script doesn't apply to this image. Nothing was written. |
| 2 | The command line, the image or the script is invalid or unreadable, or the backup's name is taken. Nothing was written. |
| 3 | A write failed, or the image changed during the run. The message says whether the backup was made. The image is never left partly patched. |

## Patch scripts

A script has one or more patches, each of five lines in this order. Indentation and blank lines mean nothing, and `#` starts a comment.

    patch longer-timeout
      signature 4e 71 30 3c
      offset    4
      expect    00 64
      replace   01 f4

- `patch` gives a name that no other patch has, of letters, digits, `-`, `_` and `.`.
- `signature` is bytes that must occur exactly once in the image. Bytes are pairs of hex digits, with or without spaces between them.
- `offset` counts from the signature's first byte to the patch's, as in `4`, `-3` or `0x1c`.
- `expect` is the bytes that must be there, and `replace` is as many bytes to put in their place.

## Images

Numbers are big-endian. All that comes before the contents is the header, which can't be patched.

| Bytes | What |
|-|-|
| 4 | `ICFW` |
| 2 | The format's version, which is 1 |
| 2 | The number of sections |
| 16 for each section | Its name (8 bytes of printable ASCII without spaces, padded with zeros), load address (4) and size (4) |
| The rest | Each section's contents, in the same order, with nothing left over |

A run holds the image in memory, and takes about four times its size. Patching 64 MB takes about a second with 20 patches, and not much more with 10,000.

## What's proved

These take the search's count and position for each signature as given. The search itself is only tested.

- No file is written unless every signature was found exactly once, every patch finds the bytes that it expects past the header, and no two patches touch the same byte. A script that meets those conditions passes the check.
- What's saved as the image has each patch's new bytes, and is the same as the original in size and in every other byte.
- The image is only replaced after saving the original to the backup has succeeded, and nothing else is ever saved.
- No input can crash the code that reads images and scripts, or that checks and applies patches, short of running out of memory.

## What's only tested

- The search finds every occurrence, even those that overlap. It's compared with a plain search, and whole runs are compared with a plain model.
- Scripts and section tables are read as described above, and the report is right.
- The backup is synced to the disk before the new image is begun. After a kill, a power cut or a failing disk, the image is the old one, or else the new one with a whole backup.
- The backup never overwrites another file or the image, and two runs at once don't undo each other's patches.

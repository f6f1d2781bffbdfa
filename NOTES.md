# Notes

## Open questions
None.

## Rules that must always hold
"The original" is the image as the run read it, even for an undo.

1. A plain run applies a script exactly when each signature occurs once in the image, counting occurrences that overlap, each patch finds the bytes that it expects, past the header, and no two patches would touch the same byte. Otherwise nothing is written.
2. The patched image has each patch's new bytes, and is the same as the original everywhere else.
3. An undo goes through exactly when each patched signature occurs once, each patch's new bytes are at its offset from there, within the sections, no two patches share a byte, and applying the script to the restored image would give back the original, byte for byte. Otherwise nothing is written.
4. The restored image has each patch's expected bytes, and is the same as the original everywhere else.
5. A check never writes, and its verdict agrees with what applying or undoing would do.
6. A script with a zero byte is never applied, undone or given a verdict.
7. Only a run with `--backup` changes the image, and only once the backup is completely written, so no crash can lose the original. No run removes the image or the script that it's given, or changes the script.
8. A backup never overwrites something else, such as an earlier backup.
9. After a run with `--output` succeeds, the output holds exactly what the same run with `--backup` would have left in the image. It's never left partly written, and a run that's refused leaves it as it was, or missing.

Rule 7 has these limits:
- Nothing tells which file was piped in, or which one a name stopped leading to during the run. Such a file can be replaced as the output, or removed if it has a temporary name.
- The backup isn't looked at again once it's written. If it's removed or changed during the run, that isn't noticed, and the image is still replaced.
- The image is compared with the original just before it's replaced. If another program writes to it in the instant between that and the rename, that write is lost.

## Other rules
Scripts:
- A signature, patched or not, is searched for in the whole file, so an occurrence in the header, or one that runs from one section into the next, counts too.
- Every patch is located and checked in the original image. None sees what another wrote, so their order in the script doesn't matter.
- A patch may touch any section's contents, even two neighbors' at once.
- Two patches can't share a byte even if they'd write the same value there, or leave it as it is.
- Where two patches with one signature overlap inside it, the patched signature has the later one's bytes. Such a script can't be applied or undone, but a check still gives a line for each patch.
- If only the patched signatures are too large to search for, a script that applies is applied, and a check says that it can be. Where it doesn't apply, a plain run gives 1, without "already applied", and a check gives 2. An undo always gives 2.
- No checksum is kept, so if an image has one in a section, the script has to patch it too.

The order of refusals:
- A zero byte in a script is reported ahead of any other mistake in it.
- If the report can't be printed, nothing is written.
- The files' names are only looked at once the report is printed and the script is known to fit. A temporary name is then reported ahead of any other objection to them.

Saving:
- A file that already holds the original will do as the backup even if it's write-protected. If it's another user's or has a second hard link in a folder such as /tmp, the run goes on with a warning that a write was denied, since that file may have been planted. Anything but a regular file is refused, and so is the image by another name.
- If `--backup` or `--output` names a symbolic link, it's followed even if no file is there yet.
- If the image is found to have changed since it was read, is write-protected or is a pipe, it isn't replaced. The backup has been written by then, and stays.
- An output that exists is replaced without being read. If another run is creating it or patching it at that moment, this one may give 3 and leave it to that run.
- In a chain of links, only the first two names and the last are checked for being temporary. The links between are in no danger, since no save removes a link.
- A killed run's leftover isn't cleared up if it's another user's and unreadable. A run that would write the image, the backup or a new output under that name gives 3, and says what to remove.

Permissions:
- The image keeps its permissions to read, write and execute, and so does an output that exists. Set-user-ID and set-group-ID are dropped, as when a user edits a file.
- A new backup or output gets the image's permissions, less the umask and execute bits, and its owner can always read and write it. It gets the group of any new file, and not the image's.

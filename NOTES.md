# Notes

## Open questions
None.

## Rules that must always hold
1. A script isn't applied unless every signature occurs exactly once in the image, counting occurrences that overlap.
2. A script isn't applied if any patch finds other bytes than it expects.
3. Nothing is written if two patches would touch the same byte.
4. The patched image has each patch's new bytes, and is the same as the original everywhere else.
5. The backup is completely written before the image is replaced, so no crash can lose the original. For an undo, here and below, the original is the image as it was before the undo. A run with `--output` makes no backup, so it never changes or removes the image.
6. A backup never overwrites something else, such as an earlier backup.
7. A plain run applies any script that breaks none of these rules, and leaves the image's header alone.
8. An undo goes through exactly when each patched signature occurs once, each patch's new bytes are at its offset from there, within the sections, no two patches share a byte, and rule 9 would hold.
9. Applying the script to an image that an undo wrote gives back, byte for byte, the image that the undo was given.
10. An undo is all or nothing. It puts back each patch's expected bytes, and changes no others.
11. A check never writes, and its verdict agrees with what applying or undoing would do.
12. After a run with `--output` succeeds, the output holds exactly what the same run with `--backup` would have left in the image.
13. The output is never left partly written, and a run that's refused leaves it as it was, or missing.
14. No run removes the image or the script that it's given, or changes the script. Only a run with `--backup` changes the image, once the backup is whole.
15. A script with a zero byte is never applied, undone or given a verdict.

Rules 5 and 14 have a limit. Nothing tells which file was piped in, or which one a name stopped leading to during the run, so such a file can be replaced as the output, or removed if it has a hidden name.

## Other rules
- A signature, patched or not, is searched for in the whole file, so an occurrence in the header, or one that runs from one section into the next, counts too.
- The report gives the exact number of a signature's occurrences, and the places of the first four.
- Every patch is located and checked in the original image. None sees what another wrote, so their order in the script doesn't matter.
- A patch may touch any section's contents, even two neighbors' at once, but never the header.
- Two patches can't share a byte even if they'd write the same value there, or leave it as it is.
- Where two patches with one signature overlap inside it, the patched signature has the later one's bytes. Such a script can't be applied or undone, but a check still gives a line for each patch.
- A script that could be both applied and undone, such as one that changes nothing, is applied by a plain run and undone by `--undo`. A check says that it can be applied.
- If only the patched signatures are too large to search for, the script is still applied, and a check still says that it can be. Where it doesn't apply, a plain run gives 1, without "already applied", and a check gives 2. An undo always gives 2.
- No checksum is kept, so if an image has one in a section, the script has to patch it too.
- If the backup's name already holds exactly the original, as after an interrupted run, the run goes on, even if that file is write-protected. If it holds anything else, isn't a regular file, or is the image by another name, nothing is written. If it holds the original, but is another user's or has a second hard link in a folder such as /tmp, the run goes on with a warning that a write was denied, since that file may have been planted.
- Each file is first written under a hidden name, such as `.fw.08985107b541c5aa.saving~`, which a killed run may leave behind and the next one removes. So a run that writes refuses an image, a script, a backup or an output that has such a name or leads to one, ahead of any other objection to its files' names. In a chain of links, it looks at the first two names and the last. The links between are in no danger, since no save removes a link.
- A zero byte in a script is reported ahead of any other mistake in it.
- If the image changes between being read and being replaced, it isn't replaced. The backup that was written by then stays.
- If `--backup` names a symbolic link, the backup goes where it leads, even if no file is there yet.
- The image keeps its permissions to read, write and execute. Set-user-ID and set-group-ID are dropped, as when a user edits a file. A new backup gets the image's, less the umask and execute bits, and its owner can always read and write it. It gets the group of any new file, and not the image's.
- An image that the user may not write, or that's a pipe, isn't replaced. Its backup has been written by then, and stays.
- If the report can't be printed, nothing is written.
- If the output isn't a regular file, or is the image or the script by any name, even a hard link, nothing is written and the exit code is 2. As with the backup's name and hidden names, that's only looked at once the report is printed and the script is known to fit.
- A new output gets the permissions that a new backup would, and one that exists keeps its own, as the image does. If it's a symbolic link, the result goes where it leads, even if no file is there yet.
- An output that exists is replaced without being read. If another run is creating it or patching it at that moment, this one may give 3 and leave it to that run.

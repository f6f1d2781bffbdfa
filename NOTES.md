# Notes

## Open questions
- **What is the container format?** The spec says that it's invented, and doesn't give it, so this project defines one. It has no checksum, because updating one would change bytes outside the patches. If the real images have a checksum, a script has to patch it too.
- **Where does the backup go?** The spec doesn't say. The technician names it with `--backup`, so that each fix in a series keeps its own backup, and the program can be held to the three files on its command line.
- **Should a script mark its end?** One that's cut short exactly between two patches looks whole, so its first patches are applied and the exit code is 0. Only the count in "applied N patches" shows it. A required last line would catch that, but every script would need one.
- **Should an image with other hard links be refused?** Only the name on the command line gets the patched image, and the others keep the original, with no warning. Patching in place would reach them all, but a crash could then leave it half done.
- **Should the backup get the image's group?** It gets the group of any new file, as with `cp`. So if only one group may read the image, the technician's own group may read the backup.
- **Should the image keep set-user-ID and set-group-ID?** They're dropped, since a firmware image isn't run on this machine.
- **Should a read-only image be refused before its backup is written?** Today the backup is written first, and stays. The same goes for an image that's a pipe.
- **Should a signature's size, or the count of its occurrences, have a limit?** The spec calls signatures short, and there's none. 8 MB of signatures take 8 GB of memory, and 256 different runs of `ff` in 64 MB of erased flash take over a minute to refuse. Limits would bound both, but would refuse some scripts, and make large counts inexact.

## Rules that must always hold
1. Nothing is written unless every signature occurs exactly once in the image, counting occurrences that overlap.
2. Nothing is written if any patch finds other bytes than it expects.
3. Nothing is written if two patches would touch the same byte.
4. The patched image has each patch's new bytes, and is the same as the original everywhere else.
5. The backup is completely written before the image is replaced, so no crash can lose the original.
6. A backup never overwrites something else, such as an earlier backup.
7. A script that breaks none of these rules, and leaves the image's header alone, is applied.

## Other rules
- A signature is searched for in the whole file, so an occurrence in the header, or one that runs from one section into the next, counts too.
- The report gives the exact number of a signature's occurrences, and the places of the first four.
- Every patch is located and checked in the original image. None sees what another wrote, so their order in the script doesn't matter.
- A patch may touch any section's contents, even two neighbors' at once, but never the header.
- Two patches can't share a byte even if they'd write the same value there, or leave it as it is.
- If the backup's name already holds exactly the original, as after an interrupted run, the run goes on, even if that file is write-protected. If it holds anything else, isn't a regular file, or is the image by another name, nothing is written.
- Each file is first written under a hidden name, such as `.fw.08985107b541c5aa.saving~`, which a killed run may leave behind and the next one removes. So the backup can't have such a name, or be a link to one.
- If the image changes between being read and being replaced, it isn't replaced. The backup that was written by then stays.
- If `--backup` names a symbolic link, the backup goes where it leads, even if no file is there yet.
- The image keeps its permissions to read, write and execute. Set-user-ID and set-group-ID are dropped, as when a user edits a file. A new backup gets the image's, less the umask and execute bits, and its owner can always read and write it.
- An image that the user may not write isn't replaced. Its backup has been written by then, and stays.
- If the report can't be printed, nothing is written.

# Notes

## Open questions
- **What is the container format?** The spec says that it's invented, and doesn't give it, so this project defines one. It has no checksum, because updating one would change bytes outside the patches. If the real images have a checksum, a script has to patch it too.
- **Where does the backup go?** The spec doesn't say. The technician names it with `--backup`, so that each fix in a series keeps its own backup, and the program can be held to the three files on its command line.

## Rules that must always hold
1. Nothing is written unless every signature occurs exactly once in the image, counting occurrences that overlap.
2. Nothing is written if any patch finds other bytes than it expects.
3. Nothing is written if two patches would touch the same byte.
4. The patched image has each patch's new bytes, and is the same as the original everywhere else.
5. The backup is completely written before the image is replaced, so no crash can lose the original.
6. A backup never overwrites something else, such as an earlier backup.
7. A script that breaks none of these rules, and leaves the image's header alone, is applied.

## Other rules
- A signature is searched for in the whole file, so an occurrence in the header, or one that runs from one section into the next, counts too.
- The report gives the exact number of a signature's occurrences, and the places of the first four.
- Every patch is located and checked in the original image. None sees what another wrote, so their order in the script doesn't matter.
- A patch may touch any section's contents, even two neighbors' at once, but never the header.
- Two patches can't share a byte even if they'd write the same value there, or leave it as it is.
- If the backup's name already holds exactly the original, as after an interrupted run, the run goes on, even if that file is write-protected. If it holds anything else, isn't a regular file, or is the image by another name, nothing is written.
- Each file is first written under a hidden name, such as `.fw.08985107b541c5aa.saving~`, which a killed run may leave behind and the next one removes. So the backup can't have such a name, or be a link to one.
- If the image changes between being read and being replaced, it isn't replaced. The backup that was written by then stays.
- The image keeps its permissions to read, write and execute. Set-user-ID and set-group-ID are dropped, as when a user edits a file. A new backup gets the image's, less the umask and execute bits, and its owner can always read and write it.
- An image that the user may not write isn't replaced. Its backup has been written by then, and stays.
- If the report can't be printed, nothing is written.

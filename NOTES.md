# Notes

## Open questions about the spec
- **Should a startup file's blocks be read back once they're written?** Here they aren't, as the ticket says not to check a file that's written whole. So a block that garbles what's written to it can still damage a startup file that's written there, or copied there to join its pieces. The loader reports that.
- **Should the copies of the map be read back after every switch too?** Here only a mended copy is. So a block that goes bad during an update is found at the next one, and until then a cut that tears the other copy leaves no map. `format` doesn't find one on a blank disk either, as there's nothing to mend.

## Rules that must always hold
1. Whenever the power is cut, even with one dead map block, the computer starts with one complete set of startup files: the old one or the new one. Once an update has returned, it's the new one.
2. No block that a usable list names is ever written over.
3. The list never has more runs than the loader can follow.
4. An update that's refused leaves every file and every mark as it was.
5. The loader gets exactly the files that the file system shows at the marked paths, in the order they were marked.
6. Joining pieces and defragmenting never change what's in a file, and never lose space.
7. The loader needs only one sector of buffer, never writes, and reports a damaged disk instead of crashing or accepting it.
8. No update brings a file that's damaged on the disk into the startup set.

## Other rules
- The loader's limit is chosen when the disk is formatted, from 1 to the 36 runs that fit in a 512-byte sector beside 16 files.
- The old set isn't kept. Once an update has finished, both copies of the map name the new set, and the blocks of the files that it replaced are free.
- `mount` doesn't flush the device, so that it works on one that's read-only. After `:device_failed` it can show an update that a cut then undoes, unless another update has succeeded since.
- Reading doesn't notice that a `Volume` is stale. If the blocks have been reused, `read` reports a damaged file, and `read_unchecked` returns another file's bytes.
- A path starts with `/`, and has no empty, `.` or `..` part. Names are compared byte for byte.
- A folder has to be empty to be removed, and only a file can be moved onto something that exists.
- A marked file can't be moved onto another marked path, and no path can be marked twice.
- A mark that a batch moves away and back again hasn't left its path. A path that ends up with a folder holds no file.
- A batch that brings in a damaged file and also lacks room is refused with `:damaged_file`.
- Enough blocks are kept free to rewrite the catalog, so on a full disk an unmarked file can still be removed, and all the marks cleared. Unmarking just some files may split a run, and can be refused like any update.
- An update that's refused may have moved files to other blocks while it looked for room. If that split them up, the catalog is larger until the disk is defragmented.
- `defragment` fails with `:no_space` if it can't finish, and keeps what it has done. Moving the startup set needs room for a second copy of it, and for a third if the list has no runs to spare.
- A `Volume` whose disk has been changed by another, or by an update of its own that failed, refuses updates with `:stale`, and writes nothing. It does the same if a cut left the copies different and it can't read the newer one. Two volumes mustn't update one device at the same time.
- Either copy of the map is enough to start and to mount. One that's damaged or can't be read is written again at the next update, which goes ahead only if it then reads back. One failed read is enough to refuse it, and each later update tries again.
- If one copy can't be read and the other isn't usable, `mount` and `format` fail with `:device_failed`, as the disk may still hold a volume.

# Notes

## Open questions about the spec
None.

## Rules that must always hold
1. Whenever the power is cut, even with one dead map block, the computer starts with one complete set of startup files: the old one or the new one. Once an update has returned, it's the new one.
2. No block that a usable list names, the fallback's included, is ever written over.
3. Neither list ever has more runs than the loader can follow.
4. An update that's refused leaves every file, every mark and the fallback as they were.
5. The loader gets exactly the files that the file system shows at the marked paths, in the order they were marked.
6. Joining pieces and defragmenting never change what's in a file, and never lose space.
7. The loader needs only one sector of buffer, never writes, and reports a damaged disk instead of crashing or accepting it.
8. No update brings a file that's damaged on the disk into the startup set or the fallback.
9. With two sound sets, damage to any one block of the disk leaves the computer starting with one complete set, never a mix.
10. Only keeping, dropping and formatting change what the fallback holds. It may be moved, but is never dropped to make room. A cut at any write leaves it whole, as it was before the call or after.
11. A loader that shipped before there were fallbacks still gets the startup set from a disk that has one.

## Other rules
- The loader's limit is chosen when the disk is formatted, from 1 to the 36 runs that fit in a 512-byte sector beside 16 files.
- An update doesn't keep the old set by itself. Once it has finished, both copies of the map name the new set, and the blocks of the files that it replaced are free.
- Blocks that an update writes aren't read back. One that garbles what's written to it can damage a file of either set that's written or copied there, or the fallback's list. The loader reports that.
- A switched map isn't read back, and only a mended copy is. So a block that goes bad during an update is found at the next one, and until then a cut that tears the other copy leaves no map. `format` doesn't find one on a blank disk.
- The fallback has the same limits as the startup set, counted apart. Without a fallback, nothing is slower or takes more blocks.
- Keeping is refused if nothing is marked, or if a startup file is damaged. Going back is refused if there's no fallback, if one of its files is damaged, or where writing them would be. Dropping works on a full disk, and with no fallback.
- Loading whichever works turns to the fallback only for an unreadable block or a wrong checksum, and an empty set counts as working. If the fallback is missing or fails too, it reports the startup set's error.
- Defragmenting leaves the fallback in one run, and the free space in one stretch at the end.
- `mount` doesn't flush the device, so that it works on one that's read-only. After `:device_failed` it can show an update that a cut then undoes, unless another update has succeeded since.
- Reading doesn't notice that a `Volume` is stale. If the blocks have been reused, `read` reports a damaged file, and `read_unchecked` returns another file's bytes.
- A path starts with `/`, and has no empty, `.` or `..` part. Names are compared byte for byte.
- A folder has to be empty to be removed, and only a file can be moved onto something that exists.
- A marked file can't be moved onto another marked path, and no path can be marked twice.
- A mark that a batch moves away and back again hasn't left its path. A path that ends up with a folder holds no file.
- A batch that brings in a damaged file and also lacks room is refused with `:damaged_file`.
- Enough blocks are kept free to rewrite the catalog, so on a full disk an unmarked file can still be removed, and all the marks cleared. Unmarking just some files may split a run, and can be refused like any update.
- An update that's refused may have moved files to other blocks while it looked for room. If that split them up, the catalog is larger until the disk is defragmented.
- `defragment` fails with `:no_space` if it can't finish, and keeps what it has done. Moving the startup set needs room for a second copy of it, and for a third if the list has no runs to spare.
- A `Volume` whose disk has been changed by another, or by an update of its own that failed, refuses updates with `:stale`, and writes nothing. It does the same if a cut left the copies different and it can't read the newer one. Two volumes mustn't update one device at the same time.
- Either copy of the map is enough to start and to mount. One that's damaged or can't be read is written again at the next update, which goes ahead only if it then reads back. One failed read is enough to refuse it, and each later update tries again.
- If one copy can't be read and the other isn't usable, `mount` and `format` fail with `:device_failed`, as the disk may still hold a volume.

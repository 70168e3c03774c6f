# Notes

## Open questions about the spec
None.

## Rules that must always hold
1. Whenever the power is cut, even with one dead map block, the computer starts with one complete set of startup files: the old one or the new one. Once an update has returned, it's the new one. The fallback is left whole too, as it was before the call or after.
2. No block that a usable list names, the fallback's included, is ever written over, even if a map block is frozen.
3. Neither list ever has more runs than the loader can follow.
4. An update that's refused leaves every file, every mark and the fallback as they were.
5. The loader gets exactly the files that the file system shows at the marked paths, in the order they were marked. So does one that shipped before there were fallbacks, from a disk that has one.
6. Joining pieces and defragmenting never change what's in a file, and never lose space.
7. The loader needs only one sector of buffer, never writes, and reports a damaged disk instead of crashing or accepting it.
8. No update brings a file that's damaged on the disk into the startup set or the fallback.
9. With two sound sets, damage to any one block leaves the computer starting with one complete set, never a mix.
10. No single block that garbles or drops writes can make a call damage a set, a file or the catalog, or succeed without taking effect.
11. Only keeping, dropping and formatting change what the fallback holds. It may be moved, but is never dropped to make room.
12. Keeping and going back always copy a file that has changed, even if its size and checksum haven't. With nothing to change, they write nothing, and are never refused for room. A copy of the map or a list that needs mending is something to change.

## Other rules
**Paths and marks**
- A path starts with `/`, and has no empty, `.` or `..` part. Names are compared byte for byte.
- A folder has to be empty to be removed, and only a file can be moved onto something that exists.
- A marked file can't be moved onto another marked path, and no path can be marked twice.
- A mark that a batch moves away and back again hasn't left its path. A path that ends up with a folder holds no file.

**Which problem is reported**
- `:damaged_file` comes before a lack of room, and in going back, before a path that's in the way. Keeping and going back check the whole set that they copy from, including the files that they don't have to copy.
- A block of that set that can't be read gives `:device_failed`, not `:damaged_file`. An unreadable startup file only stops going back if the startup set has to be moved to find room, which it never does with the free space that README.md gives.
- If keeping or going back has room for the changed files, but not for the unchanged ones that would have to move to fit the list, it's refused with `:list_overflow`, as a write is.
- Once a way of fitting the list has left too little room, only ways that write fewer blocks are tried, and if none works the call is refused with `:no_space`.
- If block 1 doesn't take in a step that only moves blocks, the call is refused with `:bad_map_block(1)`, even if it would have been refused for room.
- If a moved block's old place reads differently each time, it's the new block that's reported as bad.

**Room and copying**
- Once an update has finished, the blocks of the files that it replaced are free.
- Enough blocks are kept free to rewrite the catalog, so on a full disk an unmarked file can still be removed, and all the marks cleared. Unmarking just some files may split a run, and can be refused like any update.
- An update that's refused may have moved files to other blocks while it looked for room. If that split them up, the catalog is larger until the disk is defragmented.
- In deciding whether to move other files so that an unchanged one can stay, keeping and going back count the files' blocks, and the whole catalog if that's in the way. They don't count the 3 or so blocks of the extra step. A tie moves no other file, and nor does a choice whose blocks can't be read.
- Defragmenting puts the fallback right behind the startup set, unless it's in one run that the other files can be packed around. The catalog and the fallback's list go in the disk's last blocks, behind the free space. Without a fallback, or with too little room to write them twice, a few free blocks may lie among them.
- `defragment` fails with `:no_space` if it can't finish, and keeps what it has done. Moving the startup set or the fallback needs room for a second copy of it, and for a third if its list has no runs to spare.

**The map and the fallback's list**
- Either copy of the map is enough to start and to mount. If one can't be read and the other isn't usable, `mount` and `format` fail with `:device_failed`, as the disk may still hold a volume.
- One failed read of a copy that has just been mended is enough to refuse an update, and each later update tries again.
- Only the loader and keeping read the fallback's list. If that block is damaged or unreadable, the disk still mounts and can go back. Keeping writes the list again, and so does defragmenting with a block to spare.
- `load_working` delivers `:discard` before it looks for the fallback, so also if there turns out to be none, or if nothing had been delivered. A failure of the caller's own always ends it.
- A version of this package from before there were fallbacks refuses to mount a disk that has one, with `:damaged_catalog`, so its updates can't write over it.

**Flushing and stale volumes**
- `mount` doesn't flush the device, so that it works on one that's read-only. Every update does, even a keep or going back with nothing to change.
- A `Volume` whose disk has been changed by another, or by an update of its own that failed, refuses every update with `:stale`, even one with nothing to change, and writes nothing. It does the same if a cut left the copies different and it can't read the newer one.
- Reading doesn't notice that a `Volume` is stale. If the blocks have been reused, `read` reports a damaged file, and `read_unchecked` returns another file's bytes.

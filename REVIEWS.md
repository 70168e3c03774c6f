# Reviews

## 2027-01-09, at 260ff41
There are three bugs, all about room or wear. On a sound device I found no lost data, mixed set or panic.

**What I tried,** through callers that aren't committed:
- 9.6 million random calls on disks of 60 to 500 blocks, with limits of 1 to 6 and 36, nested folders, scattered free space and power cuts. After each one I compared the files and both sets with the tests' model, mounted again, and accounted for every block. No call was refused with the free space that README.md gives, and no keep or going back with nothing to change was refused.
- The same calls on disks that differ only in size, and the same files in another load order.
- Up to 800,000 files, and a startup file in 62,000 pieces. Marking, keeping, going back, mounting and defragmenting took time in proportion, 2 s at most.
- The gaps that README.md and NOTES.md name, README.md's two programs from an importing project, a `Device` that wraps another, both demos, and an image that was cut short.

### Bugs
**1. A call is refused with `:no_space`, though it succeeds on a smaller disk.** Format with a limit of 1 run. In one batch, write /kernel (51,200 bytes) and /config (300), and mark them. Then, in separate calls, write /initrd (1,000), keep, write /log (300), mark /kernel, /config and /initrd, and keep again.

| Blocks in the disk | Free before the last keep | What it does |
|-|-|-|
| 256 | 46 | Succeeds, and writes 10 blocks |
| 316 or 317 | 103 or 104 | Fails with `:no_space` |
| 318 or 512 | 105 or 299 | Succeeds, and writes 107 blocks (see bug 2) |

It should succeed, since the ticket says that "each call needs room only for what it writes", and 46 free blocks are enough for that. Other calls do the same, also with a limit of 1:
- **Going back.** After that first batch, keep, mark just /kernel, remove /config, write /log (300) and go back. It succeeds on 256, 310 and 312 blocks, and fails on 311.
- **A batch.** Write and mark /kernel (51,200), and then write /log (300). In one batch, write /config (300) and /data (25,600), and mark /kernel and /config. It succeeds with 65, 100 or 152 blocks free, and fails with 101, 125 or 151.

**2. An unchanged kernel is written again when it could have stayed.** The ticket and README.md say that such a file "stays in its blocks, unless it has to be moved to fit the list or to make room".
- Take bug 1's first steps with a 2 MiB kernel. On 9,000 blocks the last keep writes 10 blocks, and on 16,000 it writes 4,103. The smaller disk shows that the kernel doesn't have to move. Likewise, bug 1's going back writes 8 blocks on a disk of 256, and 104 on one of 512. README.md warns that a limit of one run usually moves the set, but not that it does so needlessly.
- Format 2,000 blocks with a limit of 4. In one batch, write /a (100 blocks), /kernel (100) and /c (150), and mark them in that order. Keep, replace /a and /c in one batch with other bytes of the same sizes, and defragment. Write files of 160, 1, 70, 1, 70, 1 and 70 blocks, and one of `free_blocks() - 5`. Remove the 160 and the three 70s, and keep. It moves the kernel, and writes 354 blocks. It should write 254, since /a fits in two of the small holes and /c in the large one, which makes 4 runs. It does just that if the order is /c, /kernel, /a.

**3. On a nearly full disk, every keep of a changed config writes the whole catalog.** Format 119,000 blocks with a limit of 4. Write, mark and keep a 2 MiB kernel and a 300-byte config. Write /file-0 to /file-99999 with one byte each, fill the disk until a write is refused, and remove 8 of those files. Then replace the config and keep, six times over. Each keep writes 4,549 blocks, which is more than the 4,101 that the ticket complains of. With 2,000 files on 11,200 blocks, each writes 86. README.md says that besides files, a keep writes "the catalog's changes", the two maps and the list. That's 5 blocks here, and it's what most keeps write once 100 files have been removed.

### For the owner to decide
These look deliberate, and README.md or NOTES.md names most of them, but each could hurt a user. I saw them all. The first five start from the ticket's kernel and config, kept on 256 blocks unless they say otherwise.
1. **One bad catalog block loses every file.** Flip a bit in block 253. The computer starts, but `mount` fails with `:damaged_catalog`, so no file can be read, there's no going back, and only `format` is left. If block 252 garbles what's written to it, writing a small file succeeds and leaves the disk in that same state. NOTES.md says that such a block can damage a set or the fallback's list, and doesn't mention the catalog.
2. **A bad block is used again.** On 1,024 blocks, make block 10 unreadable for good. The fallback starts, and going back mends the startup set. But the next `defragment`, or the next kernel of that size, puts the kernel on block 10 again and succeeds, and the startup set no longer loads.
3. **A keep can replace a sound fallback with one that won't load, and succeed.** Replace the config, have block 102 garble what's written to it, and keep. Nothing says so until the fallback is loaded or gone back to.
4. **A map block that goes bad during an update, and a cut in that update, leave no map.** Have block 0 start to garble writes, write a file, and tear the write to block 1. Nothing starts, and `mount` says `:no_volume`, on which demo/image formats the disk. Rule 1 of NOTES.md has no such exception, though a later line there gives it.
5. **A dead map block stops going back.** With block 1 unreadable and a damaged kernel, the fallback starts, but `go_back` fails with `:bad_map_block`.
6. **Defragmenting a nearly full disk wears it heavily.** On a 446 MiB disk with 100,000 files, filled and then with 5 files of 9 blocks removed, it took 90 s in memory and wrote 61 million blocks, or 67 times the disk. `free_blocks()` was about 4,800, so a caller can't easily see it coming. README.md gives the time but not the writes.
7. **So does appending when only small holes are free.** 5,000 appends of 4 KiB, which are 40,000 blocks, wrote 572,000.
8. **A stale `Volume` can read another file's bytes.** Remove a file and write another of its size through a second `Volume`. The first one's `read_unchecked` returns the new file's bytes, with no error.
9. **A rotation that's made as two calls starts the old kernel.** Both moves succeed, and the mark is left on kernel.old.
10. **A refusal for room isn't always final.** With less free space than README.md gives, 14 keeps or goings back in 4.8 million random calls moved files and were refused, and then succeeded when they were simply called again.

# Reviews

## 2027-01-09, at 260ff41
There are three bugs, all about room or wear. On a sound device I found no lost data, mixed set or panic.

**What I tried,** through callers that aren't committed:
- 9.6 million random calls on disks of 60 to 500 blocks, with limits of 1 to 6 and 36, nested folders, scattered free space and power cuts. After each one I compared the files and both sets with the tests' model, mounted again, and accounted for every block. No call was refused with the free space that README.md gives, and no keep or going back with nothing to change was refused.
- The same calls on disks that differ only in size, and the same files in another load order.
- Up to 800,000 files, and a startup file in 62,000 pieces. Marking, keeping, going back, mounting and defragmenting took time in proportion, 2 s at most.
- The gaps that README.md and NOTES.md name, README.md's two programs from an importing project, a `Device` that wraps another, both demos, and an image that was cut short.

### Bugs
**1. A call is refused with `:no_space`, though it succeeds on a smaller disk.** Format with a limit of 1 run. In one batch, write /kernel (51,200 bytes) and /config (300), and mark them. Then, in separate calls, write /initrd (1,000), keep, write /log (300), mark /kernel, /config and /initrd, and keep again.

| Blocks in the disk | Free before the last keep | What it does |
|-|-|-|
| 256 | 46 | Succeeds, and writes 10 blocks |
| 316 or 317 | 103 or 104 | Fails with `:no_space` |
| 318 or 512 | 105 or 299 | Succeeds, and writes 107 blocks (see bug 2) |

It should succeed, since the ticket says that "each call needs room only for what it writes", and 46 free blocks are enough for that. Other calls do the same, also with a limit of 1:
- **Going back.** After that first batch, keep, mark just /kernel, remove /config, write /log (300) and go back. It succeeds on 256, 310 and 312 blocks, and fails on 311.
- **A batch.** Write and mark /kernel (51,200), and then write /log (300). In one batch, write /config (300) and /data (25,600), and mark /kernel and /config. It succeeds with 65, 100 or 152 blocks free, and fails with 101, 125 or 151.

**2. An unchanged kernel is written again when it could have stayed.** The ticket and README.md say that such a file "stays in its blocks, unless it has to be moved to fit the list or to make room".
- Take bug 1's first steps with a 2 MiB kernel. On 9,000 blocks the last keep writes 10 blocks, and on 16,000 it writes 4,103. The smaller disk shows that the kernel doesn't have to move. Likewise, bug 1's going back writes 8 blocks on a disk of 256, and 104 on one of 512. README.md warns that a limit of one run usually moves the set, but not that it does so needlessly.
- Format 2,000 blocks with a limit of 4. In one batch, write /a (100 blocks), /kernel (100) and /c (150), and mark them in that order. Keep, replace /a and /c in one batch with other bytes of the same sizes, and defragment. Write files of 160, 1, 70, 1, 70, 1 and 70 blocks, and one of `free_blocks() - 5`. Remove the 160 and the three 70s, and keep. It moves the kernel, and writes 354 blocks. It should write 254, since /a fits in two of the small holes and /c in the large one, which makes 4 runs. It does just that if the order is /c, /kernel, /a.

**3. On a nearly full disk, every keep of a changed config writes the whole catalog.** Format 119,000 blocks with a limit of 4. Write, mark and keep a 2 MiB kernel and a 300-byte config. Write /file-0 to /file-99999 with one byte each, fill the disk until a write is refused, and remove 8 of those files. Then replace the config and keep, six times over. Each keep writes 4,549 blocks, which is more than the 4,101 that the ticket complains of. With 2,000 files on 11,200 blocks, each writes 86. README.md says that besides files, a keep writes "the catalog's changes", the two maps and the list. That's 5 blocks here, and it's what most keeps write once 100 files have been removed.

### For the owner to decide
These look deliberate, and README.md or NOTES.md names most of them, but each could hurt a user. I saw them all. The first five start from the ticket's kernel and config, kept on 256 blocks unless they say otherwise.
1. **One bad catalog block loses every file.** Flip a bit in block 253. The computer starts, but `mount` fails with `:damaged_catalog`, so no file can be read, there's no going back, and only `format` is left. If block 252 garbles what's written to it, writing a small file succeeds and leaves the disk in that same state. NOTES.md says that such a block can damage a set or the fallback's list, and doesn't mention the catalog.
2. **A bad block is used again.** On 1,024 blocks, make block 10 unreadable for good. The fallback starts, and going back mends the startup set. But the next `defragment`, or the next kernel of that size, puts the kernel on block 10 again and succeeds, and the startup set no longer loads.
3. **A keep can replace a sound fallback with one that won't load, and succeed.** Replace the config, have block 102 garble what's written to it, and keep. Nothing says so until the fallback is loaded or gone back to.
4. **A map block that goes bad during an update, and a cut in that update, leave no map.** Have block 0 start to garble writes, write a file, and tear the write to block 1. Nothing starts, and `mount` says `:no_volume`, on which demo/image formats the disk. Rule 1 of NOTES.md has no such exception, though a later line there gives it.
5. **A dead map block stops going back.** With block 1 unreadable and a damaged kernel, the fallback starts, but `go_back` fails with `:bad_map_block`.
6. **Defragmenting a nearly full disk wears it heavily.** On a 446 MiB disk with 100,000 files, filled and then with 5 files of 9 blocks removed, it took 90 s in memory and wrote 61 million blocks, or 67 times the disk. `free_blocks()` was about 4,800, so a caller can't easily see it coming. README.md gives the time but not the writes.
7. **So does appending when only small holes are free.** 5,000 appends of 4 KiB, which are 40,000 blocks, wrote 572,000.
8. **A stale `Volume` can read another file's bytes.** Remove a file and write another of its size through a second `Volume`. The first one's `read_unchecked` returns the new file's bytes, with no error.
9. **A rotation that's made as two calls starts the old kernel.** Both moves succeed, and the mark is left on kernel.old.
10. **A refusal for room isn't always final.** With less free space than README.md gives, 14 keeps or goings back in 4.8 million random calls moved files and were refused, and then succeeded when they were simply called again.

## 2027-01-09, a second review, at 537f644
The code is as it was for the first review, so its bugs still stand. That one mostly used a sound device, so I looked at failing ones. There are two more bugs, and each needs one bad block. I found none on a sound device, or on one whose failures are passing and reported.

**What I tried,** from an importing project that isn't committed:
- 6 million random calls through two `Volume`s that took turns, with power cuts, and with reads, writes and flushes that failed while the power stayed on. They had up to 16 marked files, and names with NULs, newlines, combining marks or 700 bytes. The files and both sets always matched the tests' model.
- 3.6 million calls that began with two sound sets, each with one block that garbled, dropped or refused writes, or couldn't be read once it was written. I tried such faults in the maps' and the catalog's blocks by hand.
- Disks of 0 to 11 blocks, and a 5 GiB startup file on a 2 TiB disk, which I marked, kept, went back to, defragmented and loaded.
- Defragmenting 1,500 aged disks of 5,000 to 60,000 blocks. None was refused with the free space that README.md gives.
- 100,000 appends to 1, 3 or 100 files in turn, appends to marked files with limits of 2 to 36, and reading a file of 87,000 pieces a block at a time. None took over 4 s.

Below, "the kept disk" has a limit of 4 runs, and the ticket's /boot/kernel (51,200 bytes) and /boot/config (300), written and marked in one batch and then kept.

### Bugs
**1. If block 0 stops taking writes, every update is lost and still succeeds.** Use the device `FrozenCopy` from tests/dead_map_blocks.tests, but for block 0: it answers `:done` and keeps its old contents.
- On the kept disk of 256 blocks, mount and replace the config, four times over. Every write succeeds, and the loader and `mount` still get the first config. A second update through the same `Volume` fails with `:stale`, which says to mount again, and then the next one is lost too. `format` also succeeds, and leaves the old volume there.
- On 1,024 blocks, replace the kernel with 60,000 bytes, freeze block 0, and defragment. It succeeds, and then neither set loads and `mount` fails with `:damaged_catalog`. It has written over the blocks that block 0's list names. Flipping a bit in block 0 brings back both sets and the catalog.

The disk should become read-only with `:bad_map_block(0)`, by the second update at the latest, and still start. That's what happens with block 1 frozen. NOTES.md says that a map block that goes bad "is found at the next" update, and this one never is. It also breaks rule 1 (once an update has returned, it's the new set, even with one dead map block) and rules 2 and 9.

**2. One bad block can ruin both sets in one call, which succeeds.** On the kept disk of 1,024 blocks, have block 121 flip a bit of whatever is written to it from now on. Replace the kernel with 60,000 bytes, and see that both sets load. Then defragment. It succeeds, but `load_working` fails with `:damaged_file(1)`, `load_fallback` with `:damaged_file(0)`, and `go_back` with `:damaged_file("/boot/kernel")`. So the computer doesn't start.

One set should still load, since rule 9 and the fallback's ticket say that with two sound sets, damage to any one block leaves the computer starting. The owner has accepted that written blocks aren't read back, and NOTES.md says that such a block can damage "a file of either set", but not both sets at once. In the random calls, blocks that garbled or dropped writes left nothing to start after 1,312 of 288,000 defragmentings, and after 8 goings back, 5 keeps and 4 batches.

### For the owner to decide
I saw each of these, and none is on the first review's list.
1. **One free block that refuses writes can stop every update.** On the kept disk of 100,000 blocks, have writes to block 99,996 answer `:failed`. With 99,793 blocks free, replacing the config or the kernel, making a folder, clearing the marks, dropping the fallback, defragmenting and going back from a damaged kernel all fail with `:device_failed`. On 256 blocks, with block 252, mounting again didn't help, and only `format` succeeded.
2. **An unreadable file that's in neither set can stop going back.** On the kept disk of 2,048 blocks, replace the kernel with 3,000 bytes, write one-block files /0, /1 and so on until one is refused, and remove the even ones. Make /1's block unreadable. With 965 blocks free, going back, writing a 51,200-byte kernel and defragmenting fail with `:device_failed`, and nothing says which file is in the way. Any of 47 of the 908 files stops going back like that. Once /1 is removed, going back succeeds but the startup set doesn't load, as in the first review's second gap.
3. **Two volumes that update at once lose updates that succeeded.** NOTES.md forbids it, but README.md and device.stet don't say so, and demo/image takes no lock. Of 40 runs of that demo at once, 28 to 39 succeeded, and only 2 to 8 of their lines were in the file. Some of the others said that block 1 was bad.
4. **demo/image formats any disk.img that isn't a volume,** without asking. It wrote over a 1 MiB file of other data, including its first sector.

# bootmap
bootmap is a file system for a computer whose first-stage loader is too small to understand folders. You mark some paths for startup, and it keeps a one-sector map of their blocks, as a list that's short enough for the loader to follow. Whenever the power is cut, the loader gets one complete set of startup files, the old one or the new. A set that has started well can be kept as a fallback, for the day that a newer one doesn't start.

## The routine
You install a set of startup files, keep it once it has started well, and then update it. If the update doesn't load, the computer starts from the fallback, and you go back to that.

Add the package to your program with `stet add DIR acme/bootmap`, where DIR is this folder. This program then goes through the whole routine on a disk in memory.

```stet
import acme/bootmap
import acme/bootmap/device { Device, block_size }
import acme/bootmap/loader
import acme/bootmap/memory_disk { MemoryDisk }

// Does what the firmware does. If that saw the last start hang, it would call `load_fallback`.
fn start() -> loader.BootSet {
  var buffer = [u8(0); block_size], memory = List<u8>()
  loaded = loader.load_working(edit buffer, delivery => match delivery {
    :bytes(_, bytes) => memory.extend(bytes)
    :discard => memory.clear()
  })

  Console.print("{loaded.set}: {memory.utf8_lossy()}")
  loaded.set
}

fn main() {
  var disk = MemoryDisk.new(2048)
  kernel_block = with Device = edit disk {
    var volume = bootmap.format(8)  // The loader can follow 8 runs of blocks.
    volume.apply([
      :make_folder("/boot"),
      :write("/boot/kernel", "kernel 1, "),
      :write("/boot/config", "config 1"),
      :set_startup(["/boot/kernel", "/boot/config"]),
    ])

    if start() is :startup { volume.keep_fallback() }

    // Files that belong together are replaced in one batch, so no cut can part them.
    volume.apply([:write("/boot/kernel", "kernel 2, "), :write("/boot/config", "config 2")])
    _ = start()
    volume.startup_runs()[0].start
  }

  disk.damage(kernel_block * block_size)  // A bit of the new kernel rots.

  with Device = edit disk {
    if start() is :fallback {
      var volume = bootmap.mount()
      volume.go_back()
    }

    _ = start()
  }
}
```

It prints this:

```text
startup: kernel 1, config 1
startup: kernel 2, config 2
fallback: kernel 1, config 1
startup: kernel 1, config 1
```

For a real disk, you provide a `Device` of 512-byte blocks, and device.stet says what it has to promise. demo/image/main.stet has one that keeps a volume in a file, which it formats only if that's missing or empty. demo/main.stet draws a small disk as it's updated, and cuts the power at every write. Build either with `stet build FILE -o tmp/demo`.

## The calls
| Call | What it does |
|-|-|
| `format(run_limit)`, `mount()` | These make or open a `Volume`. Mounting writes nothing, and needs no repair after a cut. |
| `write`, `append`, `make_folder`, `remove`, `move` | Each makes one change, which is atomic and is safe on the disk when it returns. |
| `set_startup(paths)` | This marks just these files, in the order that they're loaded. |
| `apply(changes)` | This makes any number of those changes, all or none. |
| `keep_fallback()`, `go_back()`, `drop_fallback()` | These keep a copy of the startup set, make it the startup set again, or free it. Each is atomic too. |
| `defragment()` | This puts each file and the fallback in one piece, with the startup set first. |
| `read`, `read_unchecked` | The first reads a whole file and tests its checksum. The second reads any part of one without that test. |
| `list`, `pieces`, `startup_paths`, `startup_runs`, `fallback_paths`, `fallback_runs`, `free_blocks` | These say what's there. |
| `loader.load`, `loader.load_all` | These read the startup files as the loader would, through one sector of buffer. |
| `loader.load_fallback`, `loader.load_working` | These read the fallback, or whichever set works, in the same way. |

A call that fails with `:device_failed` may or may not have taken effect, so mount again and look. What you see may still be in the device's cache, so make an update before you rely on it: `apply([])` will do. After any other failure, every file is as it was.

## What's proved and what's only tested
It's proved that an update writes, flushes and switches the two copies of the map in a safe order, and that a call which fails leaves the `Volume`'s record of its files as it was. It's also proved that the loader and the file system choose the same copy of the map, and that no contents of a disk can make the loader panic or write.

Two rules are checked on every call: no write lands on a block that a current list names, and no map is written that the loader would refuse.

The proofs don't model a disk or a power cut, and they'd still hold if a call were refused for no good reason. So these are only tested:
- A power cut leaves one complete set.
- The disk holds what the `Volume` records, which is each file's bytes, the catalog, the map's list, and the fallback's list and the link to it.
- A call is accepted when it should be, and then makes the change that you asked for.

[The last section](#the-proofs-and-tests-in-detail) says just what each proof and test covers.

## Limits
**Sizes and sharing**
- Each of the two sets can have 16 files and 36 runs, and a volume can have 2^32 - 1 blocks. You choose the loader's own limit, from 1 to 36 runs, when you format.
- The catalog of all the folders and files is held in memory.
- Only one volume may update a device at a time. Nothing enforces that, and the image demo takes no lock.

**Damage**
- The catalog has one copy. If a block of it is damaged, the computer starts, but the volume doesn't mount.
- A dead map block makes the disk read-only, which stops going back too.
- The volume doesn't remember or avoid a bad block. So a free block that refuses or garbles writes can stop every update, until the device replaces it.
- An unreadable file that's in neither set can stop a call that has to move it.

**Wear**
- On a nearly full disk, each update can write the whole catalog, which is 4,565 blocks with 100,000 files.
- Defragmenting a nearly full disk can write it many times over. It goes in steps of half the spare space, so with only tens of blocks to spare, a 1 GiB disk takes minutes.
- Each append saves the list of its file's pieces. If only small holes are free, that list keeps growing, so defragment before you build a large file from small appends.
- Keeping and going back move other files if that lets an unchanged one stay and copies fewer blocks. That counts files' blocks, as NOTES.md sets out, so it can write a few more blocks in all. Among several small holes the choice is a guess, as it is for a set in more than 52 pieces.

**Room**

To work out how much free space is always enough, take the largest of the startup set, the fallback, and the set that a call would make. With a fallback, or to keep one, no call is refused for room while `free_blocks()` covers all of these:
- three times that set's blocks
- any other files that the call writes
- twice the catalog, which takes about 20 bytes and a name for each file, and 6 more for each extra piece
- 10 more blocks

Far less is usually enough. Keeping and going back need room only for what they write, including any file that has to be moved, while what it replaces is still there.

Below the free space that's always enough, more free space can still, rarely, get a call refused. That happens where the call fits to within the few blocks that its steps add to the catalog, or where a larger hole changes the guess at which pieces to join.

## Marks and batches
A mark goes with a file that's moved, and stays on a path whose file is replaced. A marked file can't be removed. A file that's too large for memory can be appended to under another name, and then moved onto the marked path.

To replace the kernel and keep the old one, make both moves in one batch. Separate calls are separate batches, and would leave the mark on kernel.old.

```stet
volume.write("/boot/kernel.new", kernel)
volume.apply([:move("/boot/kernel", "/boot/kernel.old"), :move("/boot/kernel.new", "/boot/kernel")])
```

That works because the end of a batch looks at the marks that have left the paths that they had at its start, or at its last `set_startup`. The load order never changes.
- If each of those paths holds a file again, the marks go back to them.
- If none does, the marks stay where they went.
- If only some do, that would mix two sets. The batch is refused with `:marked_for_startup`, which names the first of them, in load order, that holds no file.

A file that joins the startup set is first read from the disk, 128 KiB at a time, and has to match its checksum. Otherwise the batch is refused with `:damaged_file`, which names the first such file in load order, by the path that it had before the batch. If it can't be read, the batch fails with `:device_failed` and changes no file. A file that the batch writes whole isn't checked, and nor is one that was already in the set under any name, so a damaged startup file can be replaced and holds nothing up.

## The fallback
- **`keep_fallback`** copies the startup set's bytes, paths and order, in place of any earlier fallback. It's refused with `:nothing_marked`, or with `:damaged_file` for the first damaged file in load order. The copy is in no folder, and nothing that you do to its old paths touches it.
- **`go_back`** writes the fallback's files to those paths, making missing folders and replacing files there, and marks just those. Other files stay, and so does the fallback. It's refused with `:no_fallback`, with `:damaged_file` and the kept path of the first damaged one, or as such a write would be.
- **`drop_fallback`** frees its blocks, even on a full disk, and succeeds if there's none. `format` drops it too.
- **`load_fallback`** fails with `:no_fallback` if there's none, and with `:damaged_fallback_list` if the sector that lists it is damaged.
- **`load_working`** tries the startup set. If a block is unreadable or a checksum is wrong, it delivers `:discard` and then the fallback. Any other failure ends it, and an empty set counts as working. If the fallback is missing or fails too, the error is the startup set's.

Keeping and going back write only what isn't already in place, so you can keep after every good start without wearing the disk.
- Keeping copies a startup file unless the fallback has the same contents, kept from the same path. Going back writes a file unless its path holds the same contents.
- Files are compared byte for byte, so both sets are read. A file hasn't changed just because it was written again, reordered or unmarked for a while. One that would be replaced counts as changed if it's damaged or can't be read.
- A file that isn't copied stays in its blocks, unless it has to be moved to fit the list or to make room. With a limit of one run, a change to one file usually moves the whole set.
- Besides files, a call writes the catalog's changes and the two copies of the map, and keeping writes one block for the fallback's list.
- With nothing to change, a call succeeds and writes nothing, even on a full disk. A copy of the map that needs mending is still mended, and keeping still writes the fallback's list again if that's damaged.

A disk from before there were fallbacks can be given one, and a loader from then still gets the startup set.

## Bad blocks
Every update, `defragment` and `format` first *mends* a copy of the map that's damaged, unreadable or out of date, by writing it again from the other. If that copy doesn't read back as it was written, the call writes nothing else, and fails with `:bad_map_block` and the block's number. The disk is read-only until the block works again, but it still starts, mounts and can be read.

A call may take several *steps*, such as one to move other files aside and one to write yours. Each step ends with a *switch*, which replaces both copies of the map. Every block that a step writes is flushed, and has to read back the same.

| If this doesn't read back the same | Then |
|-|-|
| A block other than the map's | The step doesn't take effect, and the call is refused with `:bad_block` and the block's number. |
| Block 0, the first copy of the map | The call is refused with `:bad_map_block(0)`, and block 1 is left alone. |
| Block 1, the second copy | The step stands. The call succeeds if it has no more to write, and otherwise is refused with `:bad_map_block(1)`. |

If one of those reads fails, the call fails with `:device_failed` and writes no more. A file that was already damaged can still be moved.

## How it works
Blocks 0 and 1 each hold a copy of the map (layout/boot_map.stet). An update writes only to free blocks and reads them back. It then replaces one copy after the other, with a flush before and after each, and reads each one back. The map also links to the catalog, so the folders and the list switch together. Old blocks are used again only once neither copy names them.

The fallback's list is one more sector with the map's layout. The map links to it in bytes that older loaders ignore, so it switches along with the rest. Its files are entries of the catalog that no path leads to.

When a list would overflow, these are tried in turn:
1. Join pieces in the free space, or beside the pieces that stay, choosing the ones that leave the least to copy.
2. Move other files aside, to make holes that are large enough.
3. Move the fallback aside too.
4. Move the old startup set and the fallback to the front of the disk, if they're what is in the way.

Keeping and going back start with the second way if that lets an unchanged file stay, and copies fewer blocks in all. If one of the ways fits the list but leaves too little room for the rest of the call, the next is tried. If none of them works, the update is refused with `:list_overflow`, or with `:no_space` if the blocks run out.

To read the code, start with the calls in bootmap.stet. updating.stet stages and commits a step, and finding_room.stet makes the tries above. layout/ has the formats on the disk, and storage/ has the catalog, the free space, the planner that joins pieces, and every write to the device. The tests are in tests/ and beside their modules, and what they share is in tests/support/.

## Speed
bench/main.stet uses a 1 GiB disk in memory, so these times leave out a real device's. An update makes four flushes, and reads back all that it writes, with a moved block read again from its old place too.

| With 100,000 to 200,000 files | Time |
|-|-:|
| Replace a small file | 4 µs |
| Replace a 64 MiB kernel when only small holes are free | 60 ms |
| Check and mark a 64 MiB file that's in 12,000 pieces | 30 ms |
| Keep a 128 MiB set when only small holes are free | 110 ms |
| Go back to it, when half of it has changed | 30 ms |
| Mount | 25 ms |
| Defragment, with a third of the disk free | 0.6 s |
| Defragment, with 0.3% free | 5 s |

Keeping that set again with nothing to change takes about a sixth as long as the first time, all of it in reading.

## The proofs and tests in detail
The proofs cover the order of the writes, and the `Volume`'s record of its files and free space in memory. They don't model a disk or a power cut.

### Proved
**The map**
- A sector is accepted as a map just when it has the documented layout and checksum, and its runs are within its limit, lie inside the volume and just cover its files. Every such map reads back as it was written.
- The loader and the file system choose the same way: the first copy if it's readable and usable, or else the second. A disk counts as blank only if both copies were read and neither is a map.
- An update or a format starts by making sure of both copies, unless the disk is blank. Until both have been read as the same map, it writes nothing but a mended copy, which it flushes and reads back.
- Mending never overwrites the copy that was just chosen. An update mends only with its own `Volume`'s map, so a failed read can't make it bring back an older one.
- A copy is replaced only once all earlier writes have been flushed, including the other copy's. The second is replaced only once the first has read back as the new map. A switch that succeeds has written and flushed both, and a call writes nothing more after one that fails, or whose second copy didn't read back. In the second case an update is refused with `:bad_map_block(1)`, unless that was its last step.

**Updates**
- Each write is checked against the current map's list, and against the `Volume`'s record of the fallback's runs, which only a switch changes.
- A step reads its blocks back only once they're flushed, and doesn't switch if that fails. That it reads back every one of them, and compares them properly, is only tested.
- The blocks that an update gives up aren't free until it has switched, and only free blocks are allocated. That no file is still using a free block, and that an update writes only to the blocks that it was allocated, are only tested.
- A call that completes no switch leaves the `Volume`'s catalog and free space just as they were.
- A call that fails leaves the `Volume` with the same folders and marks, and files of the same sizes and checksums, the fallback's included. That holds even if it moved files to look for room, and for `defragment` whether or not it fails.
- Only `keep_fallback` and `drop_fallback` change a `Volume`'s record of the fallback's paths, order, sizes and checksums.
- If keeping or going back finds nothing to change, it succeeds and writes nothing but a mended copy of the map. Finding that out, by comparing the sets and checking the fallback's list, is only tested.
- At the end of a batch, the marks that it moved either all go back to their paths or all stay where they went. A mark goes back just when its path is found to hold a file. Keeping track of those paths, finding their files, and refusing only a mix of two sets are only tested.
- A plan for joining pieces fits the loader's limit, and has a place for every block of the set: either where it is now, or in the space that the planner was offered. No block of that space is taken twice. That a plan is found, copies little, lists no block twice and is carried out properly is only tested.

**The loader**
- No contents of a disk can make `load`, `load_fallback` or `load_working` panic. They never write, and read one block at a time. The compiler checks that they allocate nothing, apart from what your device and your `deliver` do.
- Mounting never writes either.

### Checked on every call
These panic before they write, and it's proved that no write gets round them.
- Apart from the maps themselves, no write touches a map, a block on the current list, the block of the fallback's list, or one of the `Volume`'s runs for the fallback.
- No map is written that the loader would refuse.

### Only tested
- A cut leaves the old set or the new one, and the fallback and the folders to match. Each kind of update is cut at every write and flush, with unflushed blocks kept, lost or torn, on a disk that watches for writes to any block that a usable list names, the fallback's included. Some start from a damaged copy of the map, or from an earlier cut. With a map block that never reads back, a write, `defragment`, `format` and the fallback's calls are each cut too.
- One block which garbles or drops writes damages nothing, and gets a call refused by its number unless the call took effect. Each kind of call is tried on random crowded disks, with the block going bad as it's written, with or without a cache in front of it.
- The map lists the marked files, and the loader follows the list and reads into the buffer that it's given.
- With two sound sets, the computer starts with one of them whichever block is damaged or unreadable, and a damaged set is neither kept nor gone back to.
- Keeping and going back copy each file that has changed, even one with the same checksum, and need no room for the others, which stay in their blocks. Random edits are tried on nearly full disks, and the blocks that are written are counted. That's done only where the list has a spare run for each block that's copied. With a fuller list and one large hole, what's copied is compared with trying every way to move other files.
- More free space doesn't get a call refused, where a file joins the end of a set in one run. Each size of disk is tried, from one with 5 blocks to spare.
- The loaders which have shipped still get the startup set. The tests have their own model of one, and a disk from before there were fallbacks.
- No damaged file joins the set, and no other is refused as damaged. Random batches are tried on files with flipped bits.
- The loader has no second buffer on its stack. Built as a C library over a device in memory, its own frames may take at most 1,200 bytes, besides the caller's buffer and `deliver`. That covers all three ways of loading. The deepest takes 1,168 on x86-64, so another sector doesn't fit. test/loader_stack.sh checks that, and `stet test --scripts` runs it.
- Files keep their contents and no space is lost, through joining, defragmenting, refusals and failed reads. Long random runs with failures are compared with a plain model.
- The catalog reads back from the disk as it was saved.
- Joining copies the least it could when there's one large hole away from the pieces, compared with trying every choice, and it uses the holes beside the pieces that stay. With small holes, or ones that lie between two pieces, it's a good guess.
- Without a fallback, an update isn't refused while the free space holds what it writes, a copy of the new set and the catalog, and is three times the size of the old set. Far less is usually enough. That's tested on small disks. Where a large file has to be moved aside into thousands of small holes, the catalog grows too, and one such update needed 2% more.
- The free space given under Limits is enough with a fallback, on small disks with both sets scattered, and in long random runs. Defragmenting then leaves the fallback in one run, and the free space in one stretch.
- Files which grow by appends stay in few pieces on a roomy disk, and a second copy's worth of room is enough to defragment when the list has runs to spare.
- Damage to a map, the catalog or a file is noticed. That rests on CRC-32C checksums.

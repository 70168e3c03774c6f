// Saves the catalog as a chain of blocks, which the map links to by its newest. An update usually
// adds just the records that it changed. Once the chain is twice as long as it needs to be, it's
// replaced by a snapshot, which has one record for each entry.
//
// A block holds the link to the one before it (8 bytes), how many bytes of records it has (2), and
// those bytes. Each link has the checksum of the whole block that it names.

import crc
import cursor
import ../device { block_size }
import ../layout/boot_map { Link }
import ../layout/records
import ../layout/runs { Run }
import ../problem { Problem }
import ./catalog { Catalog }
import ./disk
import ./space { Space }
import ./run_lists

const header_size = 10
const payload_size = block_size - header_size

// Keeps a small catalog from being rewritten at almost every update.
const spare_chain_blocks = 8

pub type Journal {
  head: Link = Link {},
  pub readonly runs: List<Run> = [],
  length: Size = 0,
  snapshot_size: Size = 0,
}

// Blocks that are ready to be written to `runs`.
pub data Addition {
  bytes: List<u8>,
  runs: List<Run>,
  head: Link,
  is_snapshot: Bool,
  snapshot_size: Size,
}

pub fn Journal.new() -> Journal { Journal {} }

fn blocks_to_hold(size: Size) -> Size { (size + payload_size - 1) / payload_size }

// Returns how many blocks are kept free for a snapshot.
pub fn Journal.reserve(self) -> Size { blocks_to_hold(@snapshot_size) }

// Finds room for the catalog's changes, and lays them out. It refuses an update that wouldn't leave
// room for a snapshot, so that however full the volume gets, files can still be removed.
pub fn Journal.prepare(
  self,
  catalog: Catalog,
  edit space: Space,
  force_snapshot: Bool = false,
) -> Addition {
  var bytes = List<u8>(), replaced = List<u8>(), snapshot_size: Int = @snapshot_size
  for key, previous in catalog.changed {
    start = bytes.size
    node = catalog.entries.get(key)
    records.put_entry(edit bytes, key, node)
    if node is not none { snapshot_size += bytes.size - start }
    if previous is not none { records.put_entry(edit replaced, key, previous) }
  }

  if catalog.startup != catalog.committed_startup {
    start = bytes.size
    records.put_startup(edit bytes, catalog.startup)
    if not catalog.startup.is_empty() { snapshot_size += bytes.size - start }
    if not catalog.committed_startup.is_empty() {
      records.put_startup(edit replaced, catalog.committed_startup)
    }
  }

  snapshot_size -= replaced.size
  reserve = blocks_to_hold(snapshot_size)
  added = blocks_to_hold(bytes.size)

  // As the volume fills, the chain gives up its slack, so that it isn't why an update is refused.
  slack = min(reserve + spare_chain_blocks, (space.free_after_commit() - reserve) / 16)
  is_too_long = @length + added > reserve + slack
  is_snapshot = force_snapshot
    or (is_too_long and reserve <= space.free.size)
    or added > space.free.size
    or space.free_after_commit() - added < reserve

  if is_snapshot {
    bytes = snapshot(catalog)
    space.release(@runs)
  }

  new_runs = space.allocate_from_end(blocks_to_hold(bytes.size))
  if space.free_after_commit() < reserve { fail Problem.no_space }
  var head = if is_snapshot { Link {} } else { @head }
  blocks = chain(bytes, new_runs, edit head)
  Addition { bytes: blocks, runs: new_runs, head, is_snapshot, snapshot_size }
}

pub fn Journal.commit(edit self, addition: Addition) {
  if addition.is_snapshot { self = Journal {} }
  @head = addition.head
  @runs.extend(addition.runs)
  @length += run_lists.total(addition.runs)
  @snapshot_size = addition.snapshot_size
}

fn snapshot(catalog: Catalog) -> List<u8> {
  var bytes = List<u8>()
  for entry in catalog.entries.iter() { records.put_entry(edit bytes, entry.key, entry.value) }
  if not catalog.startup.is_empty() { records.put_startup(edit bytes, catalog.startup) }
  bytes
}

// Cuts records into blocks that will go in these runs, and moves `head` on to the last of them.
fn chain(bytes: [u8], block_runs: [Run], edit head: Link) -> List<u8> {
  var blocks = List<u8>(), rest = bytes
  for run in block_runs {
    for block in run.start..run.end() {
      start = blocks.size
      payload = rest.first_items(payload_size)
      blocks.put_le32(u32(head.block))
      blocks.put_le32(head.checksum)
      blocks.put_le16(u16(payload.size))
      blocks.extend(payload)
      blocks.grow_to(start + block_size, 0)
      head = Link { block, checksum: crc.crc32c(0, blocks[start..]) }
      rest = rest[payload.size..]
    }
  }

  blocks
}

// Reads the chain that ends at `head`, and takes its blocks and those of its files out of `space`.
pub fn load(head: Link, edit space: Space) -> (Journal, Catalog) {
  claim if succeeds { result.1.is_at_rest() and space.is_at_rest() }

  var journal = Journal { head }, payloads = List<List<u8>>(), link = head
  var block = [u8(0); block_size]
  while link.block != 0 {
    // This also stops a chain that goes round in a circle.
    run = Run { start: link.block, count: 1 }
    if not space.take_exactly(run) { fail Problem.damaged_catalog }
    disk.read(link.block, edit block)
    if crc.crc32c(0, block) != link.checksum { fail Problem.damaged_catalog }
    payload = block.slice(header_size, header_size + Int(block.load_le16(8)))
      else fail Problem.damaged_catalog
    payloads.push(payload)
    journal.runs.push(run)
    journal.length += 1
    link = Link { block: block.load_le32(0), checksum: block.load_le32(4) }
  }

  var bytes = List<u8>()
  for payload in reverse payloads { bytes.extend(payload) }
  catalog = replay(bytes)
  for entry in catalog.entries.iter() {
    :file(file) = entry.value else continue
    for run in file.runs {
      if not space.take_exactly(run) { fail Problem.damaged_catalog }
    }
  }

  space.commit()
  journal.snapshot_size = snapshot(catalog).size
  (journal, catalog)
}

fn replay(bytes: [u8]) -> Catalog {
  var catalog = Catalog.new(), input = cursor.new(bytes), startup = List<Text>()
  while not input.is_at_end() {
    match take records.read(edit input) {
      :entry(key, node) => catalog.restore(key, node)
      :startup(paths) => startup = paths
    }
  }

  if not catalog.is_sound() { fail Problem.damaged_catalog }
  catalog.set_startup(startup.map(path => path[..])) catch _ { fail Problem.damaged_catalog }
  catalog.commit()
  catalog
}

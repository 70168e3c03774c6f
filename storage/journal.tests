import ../device { Device }
import ../memory_disk { MemoryDisk }
import ./catalog { File, Key, Node }

type Saved { journal: Journal, catalog: Catalog, space: Space }

fn Saved.new() -> Saved {
  Saved { journal: Journal.new(), catalog: Catalog.new(), space: Space.new(64) }
}

fn Saved.save(edit self) {
  addition = @journal.prepare(@catalog, edit @space)
  var at = 0
  for run in addition.runs {
    expect Device.write(run.start, addition.bytes[at..][..run.count * block_size]) is :done
    at += run.count * block_size
  }

  @journal.commit(addition)
  @catalog.commit()
  @space.commit()
}

fn Saved.reloaded(self) -> Saved {
  var space = Space.new(64)
  (journal, catalog) = load(@journal.head, edit space)
  Saved { journal, catalog, space }
}

test "the catalog reads back after each change, and its chain stays short"
    with Device = MemoryDisk.new(64) {
  var saved = Saved.new()
  for round in 0..40 {
    long_name = "/{round}{"x".repeat(600)}"
    saved.catalog.make_folder(long_name)
    if round >= 3 { _ = saved.catalog.remove("/{round - 3}{"x".repeat(600)}") }
    saved.save()
    again = saved.reloaded()
    expect again.catalog.entries.keys() == saved.catalog.entries.keys()
    expect again.space.free.runs() == saved.space.free.runs()
    expect again.journal.snapshot_size == saved.journal.snapshot_size
    expect saved.journal.length <= 16
  }
}

test "a small change to a large catalog takes one block" with Device = MemoryDisk.new(64) {
  var saved = Saved.new()
  for number in 0..500 { saved.catalog.make_folder("/folder{number}") }
  saved.save()
  length = saved.journal.length
  saved.catalog.make_folder("/one more")
  saved.save()
  expect length > 10 and saved.journal.length == length + 1
}

test "a damaged block is noticed" {
  var device = MemoryDisk.new(64), saved = Saved.new()
  saved.catalog.make_folder("/boot")
  with Device = edit device { saved.save() }
  device.damage(63 * block_size + each(0, 8, 13, 511))
  with Device = edit device { expect saved.reloaded() fails :damaged_catalog }
}

test "files that share a block, or lie outside the volume, are damage"
    with Device = MemoryDisk.new(64) {
  var saved = Saved.new()
  for path, start in Map.of_pairs([("/a", 5), ("/b", each(5, 1, 63, 64))]) {
    _ = saved.catalog.put_file(path, File { size: 1, checksum: 0, runs: [Run { start, count: 1 }] })
  }

  saved.save()
  expect saved.reloaded() fails :damaged_catalog
}

test "an entry that no path could name is damage" {
  (folder, name, number) = each((7, "lost", 1), (0, "a/b", 1), (0, "", 1), (0, "root again", 0))
  var bytes = List<u8>()
  records.put_entry(edit bytes, Key { folder, name }, Node.folder(number))
  expect replay(bytes) fails :damaged_catalog
}

test "an update has to leave room for a snapshot" with Device = MemoryDisk.new(64) {
  var saved = Saved.new()
  saved.catalog.make_folder("/{"x".repeat(31 * payload_size)}")
  expect saved.save() fails :no_space
}

test "a folder whose number leaves no room for the next is damage" {
  var bytes = List<u8>()
  records.put_entry(edit bytes, Key { folder: 0, name: "last" }, Node.folder(1 << 56))
  expect replay(bytes) fails :damaged_catalog
}

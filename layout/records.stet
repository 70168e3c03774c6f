// The catalog's records. Each starts with a tag byte, and its numbers are LEB128 unless they say
// otherwise. A key is a folder's number and a name, and text starts with its length.
//
//   0  key                                          the entry was removed
//   1  key, number                                  a folder
//   2  key, size, CRC-32C (4 bytes), count, runs    a file, and each run's first block and count
//   3  count, paths                                 all the paths that are marked for startup

import cursor { Cursor }
import leb128
import ../problem { Problem }
import ../storage/catalog { File, Key, Node, fallback_folder }
import ./boot_map { FileSize }
import ./runs { Blocks, Run, blocks_for }

const removed_tag = 0
const folder_tag = 1
const file_tag = 2
const startup_tag = 3

// No volume lives long enough to make this many folders, so a larger number is damage, unless it's
// the fallback's in a key.
const max_folder = 1 << 54

pub type Record = entry(Key, Node?) | startup(List<Text>)

pub fn put_entry(edit out: List<u8>, key: Key, node: read Node?) {
  out.push(match node {
    none => removed_tag
    some(:folder(_)) => folder_tag
    some(:file(_)) => file_tag
  })

  leb128.put(edit out, u64(key.folder))
  cursor.put_length_prefixed(edit out, key.name)
  match node {
    none => {}
    some(:folder(number)) => leb128.put(edit out, u64(number))
    some(:file(file)) => {
      leb128.put(edit out, u64(file.size))
      out.put_le32(file.checksum)
      leb128.put(edit out, u64(file.runs.size))
      for run in file.runs {
        leb128.put(edit out, u64(run.start))
        leb128.put(edit out, u64(run.count))
      }
    }
  }
}

pub fn put_startup(edit out: List<u8>, paths: [Text]) {
  out.push(startup_tag)
  leb128.put(edit out, u64(paths.size))
  for path in paths { cursor.put_length_prefixed(edit out, path) }
}

pub fn read(edit input: Cursor) -> Record fails Problem {
  read_record(edit input) catch cursor.Error(_) { fail Problem.damaged_catalog }
}

fn read_record(edit input: Cursor) -> Record {
  match input.u8() {
    records.removed_tag => :entry(read_key(edit input), none)
    records.folder_tag => :entry(read_key(edit input), :folder(read_folder(edit input)))
    records.file_tag => :entry(read_key(edit input), :file(read_file(edit input)))
    records.startup_tag => {
      var paths = List<Text>()
      for _ in 0..input.varint_size() { paths.push(read_text(edit input)) }
      :startup(paths)
    }
    else => fail Problem.damaged_catalog
  }
}

fn read_key(edit input: Cursor) -> Key {
  folder = input.varint_size()
  if folder > max_folder and folder != fallback_folder { fail Problem.damaged_catalog }
  Key { folder, name: read_text(edit input) }
}

fn read_folder(edit input: Cursor) -> Size {
  number = input.varint_size()
  if number > max_folder { fail Problem.damaged_catalog }
  number
}

fn read_text(edit input: Cursor) -> Text {
  input.length_prefixed().utf8() else fail Problem.damaged_catalog
}

fn read_file(edit input: Cursor) -> File {
  size = FileSize.of(input.varint_size()) else fail Problem.damaged_catalog
  var file = File { size, checksum: input.le32(), runs: [] }, missing = blocks_for(size)
  for _ in 0..input.varint_size() {
    start = Blocks.of(input.varint_size()) else fail Problem.damaged_catalog
    count = Blocks.of(input.varint_size()) else fail Problem.damaged_catalog
    if count == 0 or count > missing { fail Problem.damaged_catalog }
    file.runs.push(Run { start, count })
    missing -= count
  }

  if missing > 0 { fail Problem.damaged_catalog }
  file
}

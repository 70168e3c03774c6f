import ../storage/run_lists

fn decoded(bytes: [u8]) -> Record {
  var input = cursor.new(bytes)
  record = read(edit input)
  expect input.is_at_end()
  record
}

test "an entry reads back" (folder: u32, name: Text, checksum: u32, pieces: List<(u32, u8)>) {
  file_runs = pieces.map(((start, fewer)) => Run { start, count: Int(fewer) + 1 })
  file = File { size: run_lists.total(file_runs) * 512, checksum, runs: file_runs }
  key = Key { folder, name }
  nodes: List<Node?> = [none, :folder(checksum), :file(file)]
  for node in nodes {
    var bytes = List<u8>()
    put_entry(edit bytes, key, node)
    expect decoded(bytes) == :entry(key, node)
  }
}

test "a record that makes no sense is damage" {
  bytes = each<List<u8>>(
    [9],                                     // There's no such tag.
    [0, 0, 5, 'a'],                          // It's cut short.
    [0, 0, 1, 0xff],                         // The name isn't text.
    [2, 0, 1, 'a', 1, 0, 0, 0, 0, 0],        // The file has too few blocks.
    [2, 0, 1, 'a', 1, 0, 0, 0, 0, 1, 7, 2],  // It has too many.
  )

  expect decoded(bytes) fails :damaged_catalog
}

test "no bytes make the reader panic" (tag: u8, rest: List<u8>) {
  bytes = [tag % 4] + rest
  var input = cursor.new(bytes)
  _ = read(edit input) catch problem {
    expect problem is :damaged_catalog
    return
  }
}

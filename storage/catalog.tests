fn file_at(start: u8) -> File {
  File { size: 1, checksum: 0, runs: [Run { start, count: 1 }] }
}

fn sample() -> Catalog {
  var catalog = Catalog.new()
  for path in ["/boot", "/boot/old", "/home"] { catalog.make_folder(path) }
  _ = catalog.put_file("/boot/kernel", file_at(2))
  _ = catalog.put_file("/boot/config", file_at(3))
  catalog.commit()
  catalog
}

fn Catalog.names(self, path: Str) -> List<Text> { @children(path).map((key, _) => key.name) }

test "a folder lists what's directly in it, by name" {
  expect sample().names("/") == ["boot", "home"] and sample().names("/home") == []
  expect sample().names("/boot") == ["config", "kernel", "old"]
}

test "a path has only one spelling" {
  path = each("", "/", "boot", "/boot/", "//boot", "/boot/./kernel", "/home/../boot")
  expect sample().key_of(path) fails :invalid_path(_)
}

test "a failure names the part of the path that's wrong" {
  catalog = sample()
  expect catalog.file("/usr/bin/sh") fails :not_found("/usr")
  expect catalog.file("/boot/kernel/x") fails :not_a_folder("/boot/kernel")
  expect catalog.file("/boot") fails :not_a_file("/boot")
  expect catalog.names("/boot/kernel") fails :not_a_folder("/boot/kernel")
}

test "a folder moves with its contents, but not into itself or onto something else" {
  var catalog = sample()
  expect catalog.move("/boot", "/boot/old/boot") fails :moved_into_itself("/boot")
  expect catalog.move("/boot", "/home") fails :already_exists("/home")
  expect catalog.move("/boot/kernel", "/home") fails :already_exists("/home")
  expect catalog.move("/boot", "/boot") == [] and catalog.move("/boot", "/boots") == []
  expect catalog.file("/boots/kernel") == file_at(2) and catalog.names("/") == ["boots", "home"]
}

test "replacing or removing a file gives up its blocks" {
  var catalog = sample()
  expect catalog.put_file("/boot/kernel", file_at(4)) == file_at(2).runs
  expect catalog.move("/boot/kernel", "/boot/config") == file_at(3).runs
  expect catalog.remove("/boot/config") == file_at(4).runs
  expect catalog.remove("/boot") fails :not_empty("/boot")
}

test "rolling back undoes everything since the last commit" {
  var catalog = sample()
  _ = catalog.move("/boot/kernel", "/home/kernel")
  _ = catalog.put_file("/home/kernel", file_at(9))
  _ = catalog.remove("/boot/old")
  catalog.roll_back()
  expect catalog.entries.keys() == sample().entries.keys()
  expect catalog.entries.values() == sample().entries.values()
}

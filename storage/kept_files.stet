// The fallback's files are entries like any other, so they're saved, moved and rolled back in the
// same way. They're in a folder that no path leads to, and each is named by its position in the set
// and the path that it was kept from, as in "00/boot/kernel".

part of catalog

pub const fallback_folder = 1 << 55
const position_digits = 2

pub fn Key.is_kept(self) -> Bool { @folder == fallback_folder }

// Whether both have a fallback with the same paths in the same order, and files of the same sizes
// and checksums, wherever those lie.
pub spec fn has_same_fallback(one: Entries, other: Entries) -> Bool {
  every key: Key {
    if key.folder == 1 << 55 { is_alike(one.value_of(key), other.value_of(key)) }
  }
}

fn kept_key(position: Size, path: Str) -> Key {
  Key { folder: fallback_folder, name: "{position.zero_pad(position_digits)}{path}" }
}

pub fn Catalog.fallback_paths(self) -> List<Text> {
  @inside(fallback_folder).map((key, _) => copy key.name[position_digits..])
}

// Returns the fallback's file that was kept from this path.
pub fn Catalog.key_kept_from(self, path: Str) -> Key? {
  kept_key(try @fallback_paths().find_where(kept => kept == path), path)
}

pub fn Catalog.is_fallback_changed(self) -> Bool { @changed.any((key, _) => key.is_kept()) }

// Makes the fallback just these files, which may be ones that it has already, and returns the runs
// that are no longer needed.
pub fn Catalog.set_fallback(edit self, files: [(Text, File)]) -> List<Run> {
  var unused = List<Run>()
  for key in @keys_in(:fallback) { unused.append(runs_of(@set(key, none))) }
  for position, (path, file) in files { _ = @set(kept_key(position, path), :file(file)) }
  unused.filter(run => not files.any(((_, file)) => file.runs.has(run)))
}

fn Catalog.is_fallback_sound(self) -> Bool {
  keys = @keys_in(:fallback)
  for position, key in keys {
    path = key.name.strip_prefix(position.zero_pad(position_digits)) else return false
    if not is_valid_path(path) or @entries.get(key) is not some(:file(_)) { return false }
  }

  keys.size <= max_files
}

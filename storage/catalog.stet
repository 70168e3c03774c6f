// The folders and files of a volume, in memory. Changes are made in place, and can be rolled back
// until they're committed.

part kept_files

import sorted { SortedMap }
import ../layout/boot_map { BootSet, FileSize, max_files }
import ../layout/runs { Run }
import ../problem { Problem }

const root = 0

// An entry is found by its folder's number, so moving a folder doesn't touch what's inside it.
pub data Key { folder: Size, name: Text }

Key is Ordered

pub data File { size: FileSize, checksum: u32, runs: List<Run> }
pub type Folder = Size where it != fallback_folder
pub type Node = folder(Folder) | file(File)
pub type Entries = SortedMap<Key, Node>

pub type Catalog {
  pub readonly entries: Entries = SortedMap(),
  pub readonly startup: List<Text> = [],  // The marked paths, in the order that they're loaded.
  last_folder: Size = root,

  // What each key that has changed held at the last commit.
  pub readonly changed: Map<Key, Node?> = Map(),
  pub readonly committed_startup: List<Text> = [],
  pub readonly committed: ProofOnly<Entries> = proof_only(SortedMap()),
}
  claim @entries.is_valid()

  // `changed` is all that it takes to get back to the last commit.
  claim every key: Key {
    @committed.value_of(key)
      == if @changed.get(key) is some(node) { node } else { @entries.value_of(key) }
  }

  claim every method except [commit, restore] {
    identical(@committed, old @committed) and @committed_startup == old @committed_startup
  }

  // No path leads to the fallback's files.
  claim every pub method except [set_fallback, roll_back, restore] {
    has_same_fallback(@entries, old @entries)
  }

// Whether nothing has changed since the last commit.
pub spec fn Catalog.is_at_rest(self) -> Bool {
  @changed.is_empty() and @startup == @committed_startup
}

// Whether both have the same folders, and files of the same sizes and checksums, wherever those
// lie.
pub spec fn has_same_files(one: Entries, other: Entries) -> Bool {
  every key: Key { is_alike(one.value_of(key), other.value_of(key)) }
}

spec fn is_alike(one: Node?, other: Node?) -> Bool {
  if one is some(:file(file)) and other is some(:file(twin)) {
    file.size == twin.size and file.checksum == twin.checksum
  } else {
    one == other
  }
}

// Whether both what's staged and what's committed here are the files and marks that `was` had
// committed, wherever their blocks now lie.
pub spec fn Catalog.has_files_committed_in(self, was: Catalog) -> Bool {
  opaque
  has_same_files(@entries, was.committed)
    and has_same_files(@committed, was.committed)
    and @startup == was.committed_startup
    and @committed_startup == was.committed_startup
}

// Whether getting here from `earlier` did no more than move blocks, commit or roll back. It's
// worded so that steps chain: if `earlier` had the files of some commit, so has this. It says
// nothing of an `earlier` that had other changes staged, since committing those would change its
// files.
pub spec fn Catalog.is_rearrangement_of(self, earlier: Catalog) -> Bool {
  every was: Catalog {
    if earlier.has_files_committed_in(was) { @has_files_committed_in(was) }
  }
}

pub fn Catalog.new() -> Catalog {
  claim result.is_at_rest()

  Catalog {}
}

// Returns the key for a path, which needn't exist as long as its folder does. Each file has just
// one spelling, so paths can be compared as text.
pub fn Catalog.key_of(self, path: Str) -> Key {
  claim if succeeds { not result.is_kept() }

  if not is_valid_path(path) { fail Problem.invalid_path(path) }
  var folder: Folder = root, start = 1
  while path[start..].find('/') is some(length) {
    end = start + length
    node =
      @entries.get(Key { folder, name: path[start..end] }) else fail Problem.not_found(path[..end])
    :folder(inner) = node else fail Problem.not_a_folder(path[..end])
    (folder, start) = (inner, end + 1)
  }

  Key { folder, name: path[start..] }
}

fn is_valid_path(path: Str) -> Bool {
  names = path.strip_prefix("/") else return false
  names.split('/').all(is_valid_name)
}

fn is_valid_name(name: Str) -> Bool {
  name != "" and name != "." and name != ".." and not name.has('/')
}

pub fn Catalog.node(self, path: Str) -> read Node {
  from self

  @entries.get(@key_of(path)) else fail Problem.not_found(path)
}

pub fn Catalog.file(self, path: Str) -> read File {
  from self

  :file(file) = @node(path) else fail Problem.not_a_file(path)
  file
}

pub fn Catalog.file_at(self, key: Key) -> read File {
  from self

  some(:file(file)) = @entries.get(key) else panic("the key was taken from a file")
  file
}

// Returns what's directly inside a folder, in order of name.
pub fn Catalog.children(self, path: Str) -> sorted.Iter<Key, Node> {
  from self

  if path == "/" { return @inside(root) }
  :folder(folder) = @node(path) else fail Problem.not_a_folder(path)
  @inside(folder)
}

fn Catalog.inside(self, folder: Size) -> sorted.Iter<Key, Node> {
  @entries.iter().at_least(Key { folder, name: "" }).less_than(Key { folder: folder + 1, name: "" })
}

pub fn Catalog.make_folder(edit self, path: Str) {
  key = @key_of(path)
  if @entries.has(key) { fail Problem.already_exists(path) }
  @last_folder += 1
  _ = @set(key, :folder(@last_folder))
}

// Makes the folders on the way to a path, where there's nothing yet.
pub fn Catalog.make_missing_folders(edit self, path: Str) {
  for end in 1..path.size {
    if path[end] == '/' and not @entries.has(@key_of(path[..end])) { @make_folder(path[..end]) }
  }
}

pub fn Catalog.set_runs(edit self, key: Key, take runs: List<Run>) {
  claim @is_rearrangement_of(old self)

  file = @file_at(key)
  _ = @set(key, :file(File { size: file.size, checksum: file.checksum, runs }))
}

// Creates or replaces a file. Like the next two, it returns the runs that are no longer needed.
pub fn Catalog.put_file(edit self, path: Str, take file: File) -> List<Run> {
  key = @key_of(path)
  if @entries.get(key) is some(:folder(_)) { fail Problem.not_a_file(path) }
  runs_of(@set(key, :file(file)))
}

pub fn Catalog.remove(edit self, path: Str) -> List<Run> {
  if @is_marked(path) { fail Problem.marked_for_startup(path) }
  if @node(path) is :folder(folder) and @inside(folder).any((_, _) => true) {
    fail Problem.not_empty(path)
  }

  runs_of(@set(@key_of(path), none))
}

// A file may replace another file, but nothing else can be moved onto something that exists. A mark
// goes with the file that's moved, and stays on a path whose file is replaced.
pub fn Catalog.move(edit self, source: Str, target: Str) -> List<Run> {
  is_folder = @node(source) is :folder(_)
  key = @key_of(target)
  if source == target { return [] }
  if is_inside(target, source) { fail Problem.moved_into_itself(source) }
  if @entries.get(key) is some(existing) and (is_folder or existing is :folder(_)) {
    fail Problem.already_exists(target)
  }

  // The loader would be left with one file where it had two.
  if @is_marked(source) and @is_marked(target) { fail Problem.marked_for_startup(target) }
  for edit path in @startup { follow_move(edit path, source, target) }

  node = @set(@key_of(source), none)
  runs_of(@set(key, node))
}

pub fn Catalog.set_startup(edit self, paths: [Str]) {
  if paths.size > max_files { fail Problem.too_many_startup_files }
  for position, path in paths {
    _ = @file(path)
    if paths[..position].has(path) { fail Problem.marked_for_startup(path) }
  }

  @startup = paths.map(path => copy path)
}

// Ends a batch, in which moves may have taken marks from the `chosen` paths. If all the paths that
// they left hold files again, the marks go back, and if none does, they stay where they went.
pub fn Catalog.return_marks(edit self, chosen: [Text]) {
  require chosen.size == @startup.size

  // Two sets are never mixed, and a mark goes back just when there's a file for it.
  claim @startup == chosen or @startup == old @startup
  claim if succeeds {
    every position, path in chosen {
      @startup[position] == if (old self).has_file(path) { path } else { (old @startup)[position] }
    }
  }

  var is_refilled = false, first_empty: Size? = none
  for position, path in chosen {
    if @startup[position] == path { continue }
    if @has_file(path) { is_refilled = true } else if first_empty is none { first_empty = position }
  }

  if not is_refilled { return }
  if first_empty is some(position) { fail Problem.marked_for_startup(chosen[position]) }
  @startup = chosen
}

fn Catalog.has_file(self, path: Str) -> Bool {
  _ = @file(path) catch _ { return false }
  true
}

fn Catalog.is_marked(self, path: Str) -> Bool { @startup.any(marked => marked == path) }

// Returns a set's files, in the order that they're loaded.
pub fn Catalog.keys_in(self, set: BootSet) -> List<Key> {
  if set is :fallback { return @inside(fallback_folder).map((key, _) => copy key) }
  @startup.map(path => @key_of(path) catch _ { panic("a marked path always has a file") })
}

// Changes a path to where it would be if `source` were moved to `target`.
pub fn follow_move(edit path: Text, source: Str, target: Str) {
  if path == source or is_inside(path, source) { path = "{target}{path[source.size..]}" }
}

fn is_inside(path: Str, folder: Str) -> Bool {
  path.strip_prefix(folder) is some(rest) and rest.starts_with("/")
}

fn runs_of(take node: Node?) -> List<Run> {
  if node is some(:file(file)) { file.runs } else { [] }
}

// Sets or removes an entry, and returns what was there.
fn Catalog.set(edit self, key: Key, take node: Node?) -> Node? {
  claim every other: Key {
    @entries.value_of(other) == if other == key { node } else { (old @entries).value_of(other) }
  }

  previous = store(edit @entries, key, node)
  if not @changed.has(key) { @changed[key] = previous }
  previous
}

fn store(edit entries: Entries, key: Key, take node: Node?) -> Node? {
  proved require entries.is_valid()
  claim entries.is_valid() and result == (old entries).value_of(key)
  claim every other: Key {
    entries.value_of(other) == if other == key { node } else { (old entries).value_of(other) }
  }

  match take node {
    some(value) => entries.put(key, value)
    none => entries.remove(key)
  }
}

pub fn Catalog.commit(edit self) {
  claim @is_at_rest() and identical(@committed, @entries)
  claim @is_rearrangement_of(old self)

  @changed = Map()
  @committed = proof_only(@entries)
  @committed_startup = @startup
}

pub fn Catalog.roll_back(edit self) {
  claim @is_at_rest()
  claim @is_rearrangement_of(old self) and @has_files_committed_in(old self)

  @startup = @committed_startup
  changed = replace(edit @changed, Map())
  for key, node in changed {
    invariant every other: Key {
      @committed.value_of(other)
        == if _rest.get(other) is some(was) { was } else { @entries.value_of(other) }
    }

    _ = store(edit @entries, key, node)
  }
}

// Puts back an entry that was read from the disk, as already committed.
pub fn Catalog.restore(edit self, key: Key, take node: Node?) {
  proved require @changed.is_empty()

  if node is some(:folder(number)) { @last_folder = max(@last_folder, number) }
  _ = store(edit @entries, key, node)
  @committed = proof_only(@entries)
}

// Whether each folder has its own number, and each entry is one of the fallback's files, or has a
// valid name in a folder that exists.
pub fn Catalog.is_sound(self) -> Bool {
  var folders = Set<Size>.of([root])
  for entry in @entries.iter() {
    if entry.value is :folder(number) and not folders.add(number) { return false }
  }

  @is_fallback_sound()
    and @entries.iter()
      .all((key, _) => key.is_kept() or (folders.has(key.folder) and is_valid_name(key.name)))
}

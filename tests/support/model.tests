// What a volume should hold, with no blocks or maps, written from the README's words.

import ../../bootmap { Change, Problem, Volume }
import ../../loader
import ./helpers { fallback_files }
import ./shipped_loader { load_as_shipped }

pub data Model {
  files: Map<Text, List<u8>> = Map(),
  folders: Set<Text> = Set(),
  startup: List<Text> = [],
  fallback: List<(Text, List<u8>)> = [],
}

// Reads everything on a volume, and expects the loader to get the files at its marked paths.
// The fallback is read by the loader too.
pub fn observe(volume: Volume) -> Model {
  var seen = Model { startup: volume.startup_paths() }, to_visit: List<Text> = [""]
  while to_visit.pop() is some(folder) {
    for entry in volume.list(if folder == "" { "/" } else { folder }) {
      match entry {
        :file(name, _) => seen.files["{folder}/{name}"] = volume.read("{folder}/{name}")
        :folder(name) => {
          seen.folders.add("{folder}/{name}")
          to_visit.push("{folder}/{name}")
        }
      }
    }
  }

  marked = seen.startup.map(path => seen.file(path))
  expect loader.load_all() == marked and load_as_shipped() == marked

  paths = volume.fallback_paths()
  kept = fallback_files() catch :no_fallback { [] }
  expect kept.size == paths.size
  seen.fallback = List.filled_by(paths.size, position => (paths[position], kept[position]))
  seen
}

pub fn Model.file(self, path: Str) -> List<u8> {
  @files.get(path) else panic("{path} is marked but missing")
}

// Returns the result of a batch, or none if it should be refused however much room there is.
pub fn Model.after(self, changes: [Change]) -> Model? {
  batch = try @begin(changes)
  batch.end() catch :marked_for_startup(_) { none }
}

// Returns the result of keeping the startup set, or none if that should be refused.
pub fn Model.after_keep(self) -> Model? {
  if @startup.is_empty() { return none }
  Model { ..self, fallback: @startup.map(path => (path, @file(path))) }
}

// Returns the result of going back, or none if that should be refused however much room there is.
pub fn Model.after_going_back(self) -> Model? {
  if @fallback.is_empty() { return none }
  var after = Model { ..self, startup: @fallback.map(((path, _)) => path) }
  for (path, bytes) in @fallback {
    var folder = ""
    for name in path.cut_last('/').0.split('/').list()[1..] {
      folder.add("/{name}")
      if after.files.has(folder) { return none }
      after.folders.add(folder)
    }

    if not after.make(:write(path, bytes)) { return none }
  }

  after
}

pub fn Model.after_drop(self) -> Model { Model { ..self, fallback: [] } }

// A batch that hasn't ended, with the paths that were marked at its start or its last
// `set_startup`.
pub type Batch { model: Model, chosen: List<Text> }

// Returns none if one of the changes should be refused.
pub fn Model.begin(self, changes: [Change]) -> Batch? {
  var batch = Batch { model: self, chosen: @startup }
  for change in changes {
    if not batch.model.make(change) { return none }
    if change is :set_startup(_) { batch.chosen = batch.model.startup }
  }

  batch
}

pub fn Batch.end(self) -> Model fails Problem {
  var ended = copy @model, refilled = List<Text>(), empty = List<Text>()
  for position, path in @chosen {
    if @model.startup[position] == path { continue }
    if @model.files.has(path) {
      ended.startup[position] = path
      refilled.push(path)
    } else {
      empty.push(path)
    }
  }

  if not refilled.is_empty() and not empty.is_empty() { fail Problem.marked_for_startup(empty[0]) }
  ended
}

fn Model.make(edit self, change: Change) -> Bool {
  match change {
    :write(path, bytes) => {
      if not @has_folder_for(path) or @folders.has(path) { return false }
      @files[path] = bytes
    }
    :append(path, bytes) => {
      edit file = @files.get(path) else return false
      file.extend(bytes)
    }
    :make_folder(path) => {
      if not @has_folder_for(path) or @has(path) { return false }
      @folders.add(path)
    }
    :remove(path) => {
      is_parent = (@files.keys() + @folders.keys()).any(other => other.starts_with("{path}/"))
      if not @has(path) or @startup.has(path) or is_parent { return false }
      _ = @files.swap_remove(path)
      _ = @folders.swap_remove(path)
    }
    :move(source, target) => return @move(source, target)
    :set_startup(paths) => {
      @startup = paths.map(path => copy path)
      return @startup.all(path => @files.has(path)) and Set.of(@startup).size == paths.size
    }
  }

  true
}

fn Model.move(edit self, source: Str, target: Str) -> Bool {
  if source == target { return @has(source) }
  if not @has(source) or not @has_folder_for(target) or target.starts_with("{source}/") {
    return false
  }

  if @has(target) and not (@files.has(source) and @files.has(target)) { return false }
  if @startup.has(source) and @startup.has(target) { return false }
  _ = @files.swap_remove(target)
  @files = Map.of_pairs(@files.map((path, bytes) => (moved(path, source, target), bytes)))
  @folders = Set.of(@folders.map(path => moved(path, source, target)))
  @startup = @startup.map(path => moved(path, source, target))
  true
}

fn moved(path: Str, source: Str, target: Str) -> Text {
  if "{path}/".starts_with("{source}/") { "{target}{path[source.size..]}" } else { path }
}

fn Model.has(self, path: Str) -> Bool { @files.has(path) or @folders.has(path) }

fn Model.has_folder_for(self, path: Str) -> Bool {
  (folder, _) = path.cut_last('/')
  folder == "" or @folders.has(folder)
}

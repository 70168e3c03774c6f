// Keeps the startup files in few enough runs for the loader's list.

part of bootmap

fn startup_files(entries: Catalog) -> List<StartupFile> {
  entries.startup_keys().map(key => {
    file = entries.file_at(key)
    StartupFile { size: file.size, checksum: file.checksum }
  })
}

fn startup_runs(entries: Catalog) -> List<Run> {
  var list = List<Run>()
  for key in entries.startup_keys() {
    for run in entries.file_at(key).runs { runs.extend(edit list, run) }
  }

  list
}

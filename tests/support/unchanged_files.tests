// Which files keeping and going back needn't copy, written from the README's words. Each call here
// is one of those two.

import ../../bootmap { Run, Volume }
import ../../storage/run_lists
import ./calls { Call }
import ./model { Model }

pub type SetFile = (Text, List<u8>)

pub fn block_count(files: [SetFile]) -> Int { files.sum(((_, bytes)) => bytes.size.ceil_div(512)) }

// Whether a file is already where the call would put it.
pub fn leaves_alone(call: Call, model: Model, file: SetFile) -> Bool {
  if call is :keep { model.fallback.has(file) } else { model.files.get(file.0) == file.1 }
}

// Returns the blocks of the file that's where the call would put the one from this path.
pub fn target_blocks(call: Call, volume: Volume, model: Model, path: Str) -> List<Run> {
  if call is :go_back { return volume.pieces(path) }
  position = model.fallback.find_where(((kept, _)) => kept == path) else panic("it was kept")
  start = block_count(model.fallback[..position])
  run_lists.slice(volume.fallback_runs(), start, block_count(model.fallback[position..][..1]))
}

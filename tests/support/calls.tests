// A call that updates a volume, as a value, so that one test can try several kinds.

import ../../bootmap { Change, Problem, RunLimit, Volume, format }
import ./model { Model }

pub type Call =
  | apply([Change])
  | write(Text, List<u8>)
  | append(Text, List<u8>)
  | defragment
  | format(RunLimit)
  | keep
  | go_back
  | drop

pub fn Call.run(self, edit volume: Volume) {
  match self {
    :apply(changes) => volume.apply(changes)
    :write(path, bytes) => volume.write(path, bytes)
    :append(path, bytes) => volume.append(path, bytes)
    :defragment => volume.defragment()
    :format(run_limit) => volume = format(run_limit)
    :keep => volume.keep_fallback()
    :go_back => volume.go_back()
    :drop => volume.drop_fallback()
  }
}

// Makes the call, and returns its problem if it fails.
pub fn Call.attempt(self, edit volume: Volume) -> Problem? {
  @run(edit volume) catch problem { return problem }
  none
}

// Returns what the model says that the call leaves, or none if it should be refused however much
// room there is.
pub fn Call.expected_after(self, before: Model) -> Model? {
  match self {
    :apply(changes) => before.after(changes)
    :write(path, bytes) => before.after([:write(path, bytes)])
    :append(path, bytes) => before.after([:append(path, bytes)])
    :defragment => before
    :format(_) => Model {}
    :keep => before.after_keep()
    :go_back => before.after_going_back()
    :drop => before.after_drop()
  }
}

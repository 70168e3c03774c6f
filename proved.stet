// This file is only here for its proofs. It imports every public module, so that bootmap.stet's
// rule about who may write to the device is checked against all of them.

import ./bootmap
import ./device { Device }
import ./loader { Buffer, LoadError, Loaded }
import ./memory_disk

// The loader takes nothing from the heap. A claim on `load` itself would count what `deliver` takes
// too, so it's made of a call that delivers to nowhere. The compiler warns that it can't check
// `Device.read`, which is the importer's code, but any allocation in the loader is an error.
pub fn load_and_discard(edit buffer: Buffer) -> Size fails LoadError uses Device {
  claim never allocates

  loader.load(edit buffer, (_, _) => {})
}

pub fn load_fallback_and_discard(edit buffer: Buffer) -> Size fails LoadError uses Device {
  claim never allocates

  loader.load_fallback(edit buffer, (_, _) => {})
}

pub fn load_working_and_discard(edit buffer: Buffer) -> Loaded fails LoadError uses Device {
  claim never allocates

  loader.load_working(edit buffer, _ => {})
}

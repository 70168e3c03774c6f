// This file is only here for its proofs. It imports every public module, so that bootmap.stet's
// rule about who may write to the device is checked against all of them.

import ./bootmap
import ./loader
import ./memory_disk

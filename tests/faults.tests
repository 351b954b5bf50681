// Faults that the tests give a memory.

import wearheap { Problem }
import ../memory { Memory, PowerLost }

pub fn flip(address: Int, bit: Int = 0) {
  Memory.write(address, Memory.read(address) ^ (u8(1) << bit))
}

// Returns false if the power was cut.
pub fn finishes(call: fn() fails PowerLost | Problem) -> Bool {
  call() catch PowerLost(_) { return false }
  true
}

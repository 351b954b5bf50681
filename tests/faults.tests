// Faults that the tests give a memory.

import wearheap { Problem }
import ../memory { Memory, PowerLost }

pub fn flip(address: Int, bit: Int = 0) {
  Memory.write(address, Memory.read(address) ^ (u8(1) << bit))
}

// Returns false if the power was cut.
pub fn finishes(call: fn() fails PowerLost | Problem) -> Bool {
  call() catch PowerLost(_) { return false }
  true
}

// A memory in which the test chooses what a power cut leaves. The interrupted byte keeps its value
// until `tear` gives it another. A test can also let a call finish, and then go through its writes
// on a copy, to try a cut at each.
pub data CutMemory {
  bytes: List<u8>,
  stuck: Set<Int> = Set(),
  writes_left: Int? = none,      // At 0 the power fails, and stays off.
  writes: List<(Int, u8)> = [],  // The address and value of each one that finished.
  interrupted: Int? = none,
}

pub CutMemory is Memory {
  fn size(self) -> Size { @bytes.size }

  fn read(self, address: Int) -> u8 { @bytes[address] }

  fn write(edit self, address: Int, value: u8) fails PowerLost {
    if @writes_left == 0 {
      @interrupted = address
      fail PowerLost {}
    }

    @writes_left = @writes_left.map(left => left - 1)
    @writes.push((address, value))
    @set(address, value)
  }
}

pub fn CutMemory.tear(edit self, value: u8) {
  @set(@interrupted else panic("the power wasn't cut"), value)
}

pub fn CutMemory.set(edit self, address: Int, value: u8) {
  if not @stuck.has(address) { @bytes[address] = value }
}

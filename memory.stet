// The byte-writable memory that a heap lives in, and a simulation of one that wears out.

pub module

// The power failed during a write. The byte that was being written may hold anything.
pub data PowerLost {}

pub PowerLost is Shown {
  fn text(self) -> Text { "the power failed during a write" }
}

// Addresses run from 0 up to the size. Every write wears its byte, even if the value is the same. A
// byte that has worn out keeps its old value and reports nothing, so a writer has to read it back.
pub port Memory {
  size() readonly -> Size
  read(address: Int) readonly -> u8
  write(address: Int, value: u8) fails PowerLost
}

// A provider of Memory that counts each byte's writes, and can be given faults.
pub type SimulatedMemory {
  pub readonly bytes: List<u8>,
  pub readonly wear: List<Int>,  // How many writes each byte has been given.
  endurance: List<u32>,
  power: Power = :on,
} where wear.size == bytes.size and endurance.size == bytes.size

type Power = on | fails_after(Size) | off

// Makes a memory of zeros, in which each byte takes `endurance` writes and then sticks.
pub fn SimulatedMemory.new(size: Size, endurance: u32) -> SimulatedMemory {
  SimulatedMemory {
    bytes: List.filled(size, u8(0)),
    wear: List.filled(size, 0),
    endurance: List.filled(size, endurance),
  }
}

// Gives one byte an endurance of its own, as a manufacturing fault would.
pub fn SimulatedMemory.weaken(edit self, address: Int, endurance: u32) {
  require 0 <= address < @bytes.size

  @endurance[address] = endurance
}

// Lets this many more writes finish. The next one garbles its byte and fails, and the ones after
// that just fail.
pub fn SimulatedMemory.cut_power_after(edit self, writes: Size) { @power = :fails_after(writes) }

pub fn SimulatedMemory.restore_power(edit self) { @power = :on }

pub SimulatedMemory is Memory {
  fn size(self) -> Size { @bytes.size }

  fn read(self, address: Int) -> u8 { @bytes.get(address) else outside(address) }

  fn write(edit self, address: Int, value: u8) fails PowerLost {
    match @power {
      :on => {}
      :fails_after(0) => {
        @power = :off
        @program(address, value | 0xaa)  // The byte was erased, and only half its bits were set.
        fail PowerLost {}
      }
      :fails_after(writes) => @power = :fails_after(writes - 1)
      :off => fail PowerLost {}
    }

    @program(address, value)
  }
}

fn SimulatedMemory.program(edit self, address: Int, value: u8) {
  if not 0 <= address < @bytes.size { outside(address) }
  if @wear[address] < @endurance[address] { @bytes[address] = value }
  @wear[address] += 1
}

fn outside(address: Int) -> never { panic("address {address} is outside the memory") }

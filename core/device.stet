// Reads and writes runs of bytes. All of the package's writes go through `store`.

import ../memory { Memory }

pub fn load(address: Size, size: Size) -> List<u8> {
  claim result.size == size

  List.filled_by(size, index => Memory.read(address + index))
}

pub fn load_into(address: Size, edit out: [u8]) {
  for index in 0..out.size { out[index] = Memory.read(address + index) }
}

// One of the bytes from `address` on has been read, and it wasn't what `bytes` has there.
pub spec fn found_a_difference(address: Int, bytes: [u8]) -> Bool {
  any Memory.read(at) returned found {
    0 <= at - address < bytes.size and found != bytes[at - address]
  }
}

// Each of the bytes from `address` on has been read, and it was what `bytes` has there.
spec fn found_all(address: Int, bytes: [u8]) -> Bool {
  every index, byte in bytes { Memory.read(address + index) returned byte }
}

pub fn holds(address: Size, bytes: [u8]) -> Bool {
  claim result or found_a_difference(address, bytes)
  claim if result { found_all(address, bytes) }

  first_difference(address, bytes) is none
}

// The index of the first of `bytes` that the memory doesn't hold.
pub fn first_difference(address: Size, bytes: [u8]) -> Size? {
  claim if result is some(index) {
    index < bytes.size and found_a_difference(address, bytes)
  } else {
    found_all(address, bytes)
  }

  for index, byte in bytes {
    if Memory.read(address + index) != byte { return index }
  }

  none
}

// Returns the addresses of the bytes in a run that aren't zero.
pub fn find_nonzero(address: Size, size: Size) -> List<Size> {
  proved require address + size <= 1 << 56

  claim every at in result {
    address <= at < address + size and found_a_difference(at, [0])
  }

  claim every at in address..address + size { result.has(at) or Memory.read(at) returned 0 }

  var found = List<Size>()
  for at in address..address + size {
    if Memory.read(at) != 0 { found.push(at) }
  }

  found
}

// `stuck` has the index of a byte that didn't take its value. The bytes after it weren't written.
pub type StoreOutcome = stored | stuck(Size)

// Writes the bytes that differ from what's there, and reads each one back.
pub fn store(address: Size, bytes: [u8]) -> StoreOutcome {
  // No byte is ever given the value that it already has.
  claim before Memory.write(at, value) { last Memory.read(at) returned found and found != value }
  claim if succeeds and result is :stuck(index) { index < bytes.size }
  claim if succeeds and result is :stored { found_all(address, bytes) }

  for index, byte in bytes {
    if Memory.read(address + index) == byte { continue }
    Memory.write(address + index, byte)
    if Memory.read(address + index) != byte { return :stuck(index) }
  }

  :stored
}

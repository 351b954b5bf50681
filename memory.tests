with Memory = SimulatedMemory.new(4, endurance: 2)

test "every write wears its byte, even one of the same value" {
  Memory.write(1, 7)
  Memory.write(1, 7)
  expect Memory.bytes == [0, 7, 0, 0] and Memory.wear == [0, 2, 0, 0]
}

test "a byte sticks once its endurance is used up" {
  Memory.weaken(1, endurance: 1)
  for value in 1..=3 {
    for address in 0..2 { Memory.write(address, u8(value)) }
  }

  expect Memory.bytes == [2, 1, 0, 0]
}

test "a power cut garbles one byte, and stops the writes after it" {
  Memory.cut_power_after(1)
  Memory.write(0, 1)
  expect Memory.write(1, 1) fails PowerLost {}
  expect Memory.write(2, 1) fails PowerLost {}
  Memory.restore_power()
  Memory.write(3, 1)
  expect Memory.bytes == [1, 0xab, 0, 1]
}

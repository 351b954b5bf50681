import ../memory { SimulatedMemory }

// These functions leave ranges to their callers, so there is room for much longer, damaged inputs.
with Memory = SimulatedMemory.new(1 << 16, endurance: 9)

test "only the bytes that change are written" {
  expect store(1, [5, 0, 6]) == :stored
  expect store(1, [5, 0, 7]) == :stored
  expect Memory.wear[..4] == [0, 1, 0, 2]
  expect load(1, 3) == [5, 0, 7] and holds(2, [0, 7]) and not holds(2, [0, 6])
}

test "a store stops at a byte that's stuck" {
  Memory.weaken(2, endurance: 0)
  expect store(1, [5, 6, 7]) == :stuck(1)
  expect Memory.bytes[..4] == [0, 5, 0, 0]
}

import ./memory { PowerLost, SimulatedMemory }

// These give eight lines of four bytes.
const small = Options { endurance: 160, line_size: 4, wear_step: 4 }

with Memory = SimulatedMemory.new(400, endurance: 160)

fn WearHeap.line_of(self, id: BlockId) -> Int { @block(id).first_line }

test "a block outlives a restart, until it's freed" {
  var heap = WearHeap.format(small)
  heap.allocate(1, "lawn at six", :rarely)
  heap = WearHeap.open()
  var part = [u8(0); 3]
  heap.read_into(1, edit part, offset: 8)
  expect heap.read(1) == "lawn at six" and part == "six"

  heap.free(1)
  expect not heap.has(1) and not WearHeap.open().has(1)
}

test "a bad request is refused, and writes nothing" {
  var heap = WearHeap.format(small), part = [u8(0); 2]
  heap.allocate(1, "lawn", :often)
  before = Memory.wear
  expect heap.allocate(1, "beds", :often) fails :id_in_use
  expect heap.allocate(2, "", :often) fails :empty_block
  expect heap.allocate(2, [1; 29], :often) fails :no_space
  expect heap.free(2) fails :unknown_block
  expect heap.read(2) fails :unknown_block
  expect heap.read_into(1, edit part, each(-1, 3, Int.max_value())) fails :out_of_range
  expect Memory.wear == before
}

test "freed space rests, even if it's the freshest" {
  var heap = WearHeap.format(small)
  heap.allocate(1, [0], :often)
  heap.free(1)
  heap.allocate(2, [0], :often)
  expect heap.line_of(2) == 1
}

test "resting space is released before a request is refused" {
  var heap = WearHeap.format(small)
  heap.allocate(1, [1; 12], :often)
  heap.free(1)
  heap.allocate(2, [2; 32], each(Rewrites.all))
  expect heap.read(2) == [2; 32]
  expect heap.allocate(3, [3], :often) fails :no_space
}

test "an allocation goes past a faulty line, which is never tried again" {
  var heap = WearHeap.format(small)
  Memory.weaken(5, endurance: 0)
  heap.allocate(1, "orchard", :often)
  expect heap.line_of(1) == 2 and heap.read(1) == "orchard"
  heap.free(1)
  heap = WearHeap.open()
  expect heap.allocate(2, [0; 25], :rarely) fails :no_space
}

test "a heap has to be opened again if the power failed during bookkeeping" {
  var heap = WearHeap.format(small)
  heap.allocate(1, "lawn", :often)
  Memory.cut_power_after(1)
  expect heap.free(1) fails PowerLost {}
  Memory.restore_power()
  expect heap.read(1) fails :needs_reopening
  expect heap.allocate(2, "beds", :often) fails :needs_reopening
  expect WearHeap.open().read(1) == "lawn"
}

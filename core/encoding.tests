const small = Options { endurance: 1000, line_size: 4, rest: 3 }

fn encoded(change: Change) -> List<u8> {
  var out = List<u8>()
  put_change(edit out, change)
  out
}

test "a change reads back" (change: Change) { expect decode_change(encoded(change)) == change }

// Memories in use hold these bytes, so they mustn't change.
test encoded {
  :place(300, Block { first_line: 2, size: 5, rewrites: :often }) => [0, 0xac, 2, 2, 5]
  :place(1, Block { first_line: 2, size: 5, rewrites: :rarely }) => [1, 1, 2, 5]
  :place(1, Block { first_line: 2, size: 5, rewrites: :rolling }) => [6, 1, 2, 5]
  :free(7)   => [2, 7]
  :charge(Charge { first_line: 1, count: 2, writes: 64 }) => [3, 1, 2, 64]
  :retire(9) => [4, 9]
  :release   => [5]
}

test "a malformed change is refused" {
  samples: List<List<u8>> = [[], [6], [7], [2], [2, 7, 0], [2, 0x80, 0x80, 4]]
  for bytes in samples { expect decode_change(bytes) fails :damaged }
}

test "a snapshot keeps wear, blocks, rests and retired lines" {
  var before = Ledger.new(small, 5)
  before.apply(:place(7, Block { first_line: 0, size: 5, rewrites: :often }))
  before.apply(:place(8, Block { first_line: 2, size: 1, rewrites: :rarely }))
  before.apply(:charge(Charge { first_line: 1, count: 1, writes: 3 }))
  before.apply(:place(8, Block { first_line: 3, size: 1, rewrites: :rarely }))
  before.apply(:retire(4))
  bytes = encode_snapshot(before)
  expect bytes == [4, 2, 7, 0, 5, 24, 1, 2, 0, 3, 8, 0, 1, 4]

  after = decode_snapshot(bytes, small, 5)
  expect after.blocks == before.blocks and encode_snapshot(after) == bytes
  expect after.lines.map(line => line.usage) == [:held(7), :held(7), :resting(2), :held(8), :free]
}

test "a snapshot tells a rolling block from a resting line" {
  var before = Ledger.new(small, 5)
  before.apply(:place(7, Block { first_line: 0, size: 2, rewrites: :rolling }))
  before.apply(:place(8, Block { first_line: 2, size: 1, rewrites: :rarely }))
  before.apply(:place(8, Block { first_line: 3, size: 1, rewrites: :rarely }))
  bytes = encode_snapshot(before)
  expect bytes == [10, 1, 5, 7, 0, 0, 1, 6, 3, 8, 0, 1, 0]

  after = decode_snapshot(bytes, small, 5)
  expect after.blocks == before.blocks and after.next_rare_line == 4
  expect after.lines.map(line => line.usage) == [:held(7), :held(7), :resting(3), :held(8), :free]
}

test "a snapshot that makes no sense is refused" {
  samples: List<List<u8>> = [
    [0, 0],                       // A line is missing.
    [0, 0, 0, 0],                 // There's a line too many.
    [3, 0, 0],                    // The first word is past the end.
    [6, 0, 1, 3, 7, 0],           // The first word is past the end, even with a rolling block.
    [3, 0, 1, 1, 7, 0],           // A rolling block is empty.
    [3, 0, 1, 5, 7, 0],           // A rolling block's copies run past the end.
    [0, 0, 0xc8, 0x3e],           // The wear is past the endurance.
    [0, 0, 1, 4, 0],              // The rest is too long.
    [0, 0, 2, 7, 0, 0],           // A block is empty.
    [0, 0, 2, 7, 0, 5],           // A block runs past the end.
    [0, 2, 7, 0, 5, 2, 8, 0, 1],  // Two blocks overlap.
    [0, 2, 7, 0, 1, 2, 7, 0, 1],  // Two blocks have one id.
  ]

  for bytes in samples { expect decode_snapshot(bytes, small, 2) fails :damaged }
}

test "the fullest snapshot is within its limit" (settings: Options) {
  size = each(1, 2, 40) * Int(settings.line_size)
  var blocks = Map<BlockId, Block>()
  for id in 0..40 / settings.lines_for(size) {
    blocks[u16(id)] = Block { first_line: id * settings.lines_for(size), size, rewrites: :rarely }
  }

  lines = List.filled_by(40, index => Line {
    wear: settings.endurance,
    is_retired: true,
    usage: :held(u16(index / settings.lines_for(size))),
  })

  bytes = encode_snapshot(Ledger.of(settings, lines, blocks, next_rare_line: 40))
  expect bytes.size <= max_snapshot_size(settings, 40)
  expect decode_snapshot(bytes, settings, 40).lines == lines
}

// The line sizes are on both sides of where a varint grows by a byte.
test "a rolling block or a rest beside one takes no more of a snapshot than a line may" {
  line_size = each(u16(4), 32, 127, 128, 16_383, 16_384, 0xffff)
  settings = Options { endurance: 0xffff_fffe, line_size, rest: 0xffff }
  count = each(1, 40)
  block = Block { first_line: 0, size: line_size / 2 - 1, rewrites: :rolling }
  blocks =
    Map.of(List.filled_by(count, id => id), id => (u16(id), Block { ..block, first_line: id }))
  lines = List.filled_by(40, index => Line {
    wear: settings.endurance,
    is_retired: true,
    usage: if index < count { :held(u16(index)) } else { :resting(0xffff) },
  })

  bytes = encode_snapshot(Ledger.of(settings, lines, blocks, next_rare_line: 40))
  expect bytes.size <= max_snapshot_size(settings, 40)
  expect decode_snapshot(bytes, settings, 40).lines == lines
}

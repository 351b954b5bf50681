import ../memory { SimulatedMemory }
import ../tests/faults { flip }

with Memory = SimulatedMemory.new(32, endurance: 999)

test "the parts fill the memory, and no other line would fit" (settings: Options, size: Size) {
  layout = Layout.of(settings, size)
  one_more = (layout?.line_count else 0) + 1
  expect one_more * settings.line_size + ring_size_for(settings, one_more) + label_size > size
  if layout is some(Layout { line_count, ring }) {
    expect ring.start == line_count * settings.line_size
    expect ring.size >= ring_size_for(settings, line_count)
    expect ring.start + ring.size + label_size == size
  }
}

// The layout is worked out again when a heap is opened, so it mustn't change.
expect Layout.of(Options { endurance: 100_000 }, 4096)
  == Layout { line_count: 69, ring: Ring { start: 2208, size: 1870, max_laps: 100_000 } }

test "a label reads back" (settings: Options) {
  expect read_label() fails :not_formatted
  write_label(settings)
  expect read_label() == settings
}

test "a label reads back with any one bit flipped" (settings: Options) {
  write_label(settings)
  for address in label_address()..Memory.size() {
    for bit in 0..8 {
      flip(address, bit)
      expect has_label() and read_label() == settings
      flip(address, bit)
    }
  }
}

test "two flipped bits in the options or their checksum are noticed" {
  write_label(Options { endurance: 9 })
  first = each(0..8 * (label_size - mark.size))
  flip(label_address() + first / 8, bit: first % 8)
  for second in 0..first {
    flip(label_address() + second / 8, bit: second % 8)
    expect read_label() fails :damaged
    flip(label_address() + second / 8, bit: second % 8)
  }
}

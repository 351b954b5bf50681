// How a memory is divided. The lines begin at address 0, then comes the journal's ring, and at the
// end there's a label with the options, which is only written once.

import crc { crc32c }
import ../memory { Memory }
import ./checksum { bits_apart, checksum_size }
import ./device
import ./encoding
import ./journal { Ring }
import ./options { Endurance, LineSize, Options, WearStep }
import ./problem { Problem }

// The label is the options, their CRC-32C and this mark. The mark is written last, so formatting
// that was cut short leaves no heap. A flipped bit is mended each time that the label is read, and
// never in the memory, where a power cut could garble its whole byte.
const mark = "WHP1"
const options_size = 10
const label_size = options_size + checksum_size + mark.size

pub data Layout { line_count: Size, ring: Ring }

// Fits in as many lines as leave the ring room for the largest snapshot of them. So bookkeeping
// never runs out of space, however many blocks there are.
pub fn Layout.of(options: Options, memory_size: Size) -> Layout? {
  claim if result is some(layout) { layout.ring.start == layout.line_count * options.line_size }

  room = memory_size - label_size
  fixed = ring_size_for(options, 0)
  per_line = options.line_size + (ring_size_for(options, 1) - fixed)
  line_count = (room - fixed) / per_line
  if line_count < 1 { return none }

  start = line_count * options.line_size
  Layout { line_count, ring: Ring { start, size: room - start, max_laps: options.endurance } }
}

fn ring_size_for(options: Options, line_count: Size) -> Int {
  journal.ring_size(encoding.max_snapshot_size(options, line_count), encoding.max_change_size)
}

pub fn has_label() -> Bool {
  size = Memory.size()
  size >= label_size and bits_apart(device.load(size - mark.size, mark.size), mark) <= 1
}

fn label_address() -> Size {
  Size.of(Memory.size() - label_size) else fail Problem.memory_too_small
}

pub fn write_label(options: Options) {
  var label = List<u8>()
  label.put_le32(options.endurance)
  label.put_le16(options.line_size)
  label.put_le16(options.wear_step)
  label.put_le16(options.rest)
  label.put_le32(crc32c(0, label))
  label.extend(mark)
  address = label_address()
  if device.store(address, label) is :stored { return }

  // A mark with one bit stuck would pass for a heap, and have no flip to spare. If it can't be
  // taken back, the heap is there for good, so it's too late to refuse.
  for index in label_size - mark.size..label_size { _ = device.store(address + index, [0]) }
  if not has_label() { fail Problem.journal_worn_out }
}

pub fn read_label() -> Options {
  if not has_label() { fail Problem.not_formatted }
  parse_label(device.load(label_address(), label_size)) else fail Problem.damaged
}

fn parse_label(stored: [u8]) -> Options? {
  require stored.size == label_size

  label = try checksum.mend(stored[..options_size + checksum_size], seed: 0)
  Options {
    endurance: try Endurance.of(label.load_le32(0)),
    line_size: try LineSize.of(label.load_le16(4)),
    wear_step: try WearStep.of(label.load_le16(6)),
    rest: label.load_le16(8),
  }
}

// The bytes of a change and of a snapshot, as they go in the journal.
//
// A change is a tag byte and its fields, as varints. A snapshot's first word is `next_rare_line`.
// Then comes a varint for each line: its wear, a bit for being retired, and two bits of kind. A
// resting line goes on with the rest that it has left (le16), and a block's first line with its id
// (le16) and size (varint).
//
// A rolling block has to share the resting kind, since the ring was sized with no bit to spare. A
// snapshot that has one says so by a first word that's past the last line. That kind then goes on
// with a varint: twice the rest that's left, or else twice the block's size plus one, and its id
// (le16).

part proofs/encoding

import cursor { Cursor }
import leb128
import ./ledger { Block, BlockId, Change, Charge, Ledger, Line, Rewrites, are_in_range }
import ./options { Options }
import ./problem { Problem }
import ./state { AbstractLine, State, abstract_line, state_of }

// The cases' positions are stored, so keep their order. A block's later lines are `plain`.
type Tag = place_often | place_rarely | free | charge | retire | release | place_rolling
type Kind = plain | resting_or_rolling | starts_often | starts_rarely

// What a snapshot says of one line.
data Entry { wear: u32, is_retired: Bool, mark: Mark }
type Mark = plain | resting(u16) | starts(BlockId, Size, Rewrites)

const max_size_bytes = 9  // The longest varint of a Size.

pub const max_change_size = 1 + 3 + 2 * max_size_bytes

pub fn max_snapshot_size(options: Options, line_count: Size) -> Int {
  per_line = varint_size(u64(options.endurance) << 3) + 2 + varint_size(options.line_size)
  max_size_bytes + line_count * per_line
}

fn varint_size(number: u64) -> Int { max(1, Int(number.bit_width()).ceil_div(7)) }

pub spec fn change_bytes(change: Change) -> List<u8> {
  match change {
    :place(id, block) =>
      [place_byte(block.rewrites)] + varint(id) + varint(block.first_line) + varint(block.size)
    :free(id) => [u8(2)] + varint(id)
    :charge(charge) =>
      [u8(3)] + varint(charge.first_line) + varint(charge.count) + varint(charge.writes)
    :retire(line) => [u8(4)] + varint(line)
    :release => [u8(5)]
  }
}

pub fn put_change(edit out: List<u8>, change: Change) {
  claim out == old out + change_bytes(change)
  claim old out.size < out.size <= old out.size + max_change_size

  match change {
    :place(id, block) => {
      put_tag(edit out, match block.rewrites {
        :often => :place_often
        :rarely => :place_rarely
        :rolling => :place_rolling
      })

      put_size(edit out, id)
      put_size(edit out, block.first_line)
      put_size(edit out, block.size)
    }
    :free(id) => {
      put_tag(edit out, :free)
      put_size(edit out, id)
    }
    :charge(charge) => {
      put_tag(edit out, :charge)
      put_size(edit out, charge.first_line)
      put_size(edit out, charge.count)
      put_size(edit out, charge.writes)
    }
    :retire(line) => {
      put_tag(edit out, :retire)
      put_size(edit out, line)
    }
    :release => put_tag(edit out, :release)
  }
}

fn put_tag(edit out: List<u8>, tag: Tag) { out.push(u8(Int(tag))) }

fn put_size(edit out: List<u8>, size: Size) {
  claim out == old out + varint(size)
  claim out.size <= old out.size + if size <= 0xffff { 3 } else { max_size_bytes }

  proof varint_is_short(size)
  leb128.put(edit out, u64(size))
}

pub fn decode_change(bytes: [u8]) -> Change fails Problem {
  claim every change: Change {
    if bytes == change_bytes(change) { succeeds and result == change }
  }

  var input = cursor.new(bytes)
  change = read_change(edit input) catch cursor.Error(_) { fail :damaged }
  if not input.is_at_end() { fail :damaged }
  change
}

fn read_change(edit input: Cursor) -> Change {
  claim every change: Change {
    if old input.rest == change_bytes(change) {
      succeeds and result == change and input.rest.is_empty()
    }
  }

  tag = Tag.all.get(input.u8()) else fail Problem.damaged
  match tag {
    :place_often => read_place(edit input, :often)
    :place_rarely => read_place(edit input, :rarely)
    :place_rolling => read_place(edit input, :rolling)
    :free => :free(read_u16(edit input))
    :charge => :charge(Charge {
      first_line: read_size(edit input),
      count: read_size(edit input),
      writes: read_u16(edit input),
    })
    :retire => :retire(read_size(edit input))
    :release => :release
  }
}

fn read_place(edit input: Cursor, rewrites: Rewrites) -> Change {
  id = read_u16(edit input)
  :place(id, Block { first_line: read_size(edit input), size: read_size(edit input), rewrites })
}

fn read_size(edit input: Cursor) -> Size {
  claim every size: Size {
    if (old input.rest).starts_with(varint(size)) {
      succeeds and result == size and old input.rest == varint(size) + input.rest
    }
  }

  input.varint_size()
}

fn read_u16(edit input: Cursor) -> u16 { u16.of(read_size(edit input)) else fail Problem.damaged }

pub spec fn snapshot_bytes(ledger: Ledger) -> List<u8> {
  varint(first_word(ledger)) + bytes_of(entries_of(ledger), has_rolling_block(ledger))
}

fn has_rolling_block(ledger: Ledger) -> Bool {
  ledger.blocks.any((_, block) => block.rewrites is :rolling)
}

pub fn encode_snapshot(ledger: Ledger) -> List<u8> {
  claim result == snapshot_bytes(ledger)

  var out = List<u8>()
  has_rolling = has_rolling_block(ledger)
  put_size(edit out, ledger.next_rare_line + if has_rolling { ledger.lines.size + 1 } else { 0 })
  for index in 0..ledger.lines.size {
    invariant out == varint(first_word(ledger)) + bytes_of(entries_of(ledger)[..index], has_rolling)

    put_entry(edit out, entry_of(ledger, index), has_rolling)
  }

  out
}

fn entry_of(ledger: Ledger, index: Size) -> Entry {
  require index < ledger.lines.size

  Line { wear, is_retired, usage } = ledger.lines[index]
  mark: Mark = if usage is :resting(until) {
    :resting(u16(until - ledger.clock))
  } else if usage is :held(id)
      and ledger.blocks.get(id) is some(block)
      and block.first_line == index {
    :starts(id, block.size, block.rewrites)
  } else {
    :plain
  }

  Entry { wear, is_retired, mark }
}

fn put_entry(edit out: List<u8>, entry: Entry, has_rolling: Bool) {
  claim out == old out + entry_bytes(entry, has_rolling)

  put_size(edit out, 8 * Int(entry.wear) + 4 * Int(entry.is_retired) + Int(kind_of(entry.mark)))
  match entry.mark {
    :plain => {}
    :resting(left) if has_rolling => put_size(edit out, 2 * Int(left))
    :resting(left) => out.put_le16(left)
    :starts(id, size, :rolling) => {
      leb128.put(edit out, u64(2 * size + 1))
      out.put_le16(id)
    }
    :starts(id, size, _) => {
      out.put_le16(id)
      put_size(edit out, size)
    }
  }
}

fn kind_of(mark: Mark) -> Kind {
  match mark {
    :plain => :plain
    :resting(_) | :starts(_, _, :rolling) => :resting_or_rolling
    :starts(_, _, :often) => :starts_often
    :starts(_, _, :rarely) => :starts_rarely
  }
}

pub fn decode_snapshot(bytes: [u8], options: Options, line_count: Size) -> Ledger fails Problem {
  claim every saved: Ledger {
    if bytes == snapshot_bytes(saved)
        and saved.options == options
        and saved.lines.size == line_count {
      succeeds and state_of(result) == state_of(saved)
    }
  }

  claim if succeeds {
    result.options == options and result.lines.size == line_count and result.clock == 0
  }

  var input = cursor.new(bytes)
  word = read_size(edit input) catch cursor.Error(_) { fail :damaged }
  has_rolling = word > line_count
  entries = read_entries(edit input, line_count, has_rolling) catch cursor.Error(_) {
    fail :damaged
  }

  if not input.is_at_end() { fail :damaged }
  if has_rolling and not entries.any(entry => entry.mark is :starts(_, _, :rolling)) {
    fail :damaged
  }

  next_rare_line = if has_rolling { word - line_count - 1 } else { word }
  rebuild(entries, options, next_rare_line)
}

fn read_entries(edit input: Cursor, count: Size, has_rolling: Bool) -> List<Entry> {
  claim every entries: List<Entry> {
    if old input.rest == bytes_of(entries, has_rolling)
        and entries.size == count
        and (every entry in entries { entry.suits(has_rolling) }) {
      succeeds and result == entries and input.rest.is_empty()
    }
  }

  claim if succeeds { result.size == count }

  var found = List<Entry>()
  for index in 0..count {
    invariant every entries: List<Entry> {
      if old input.rest == bytes_of(entries, has_rolling)
          and entries.size == count
          and (every entry in entries { entry.suits(has_rolling) }) {
        found == entries[..index] and input.rest == bytes_of(entries[index..], has_rolling)
      }
    }

    found.push(read_entry(edit input, has_rolling))
  }

  found
}

fn read_entry(edit input: Cursor, has_rolling: Bool) -> Entry {
  claim every entry: Entry {
    if (old input.rest).starts_with(entry_bytes(entry, has_rolling)) and entry.suits(has_rolling) {
      succeeds
        and result == entry
        and old input.rest == entry_bytes(entry, has_rolling) + input.rest
    }
  }

  word = read_size(edit input)
  wear = u32.of(word / 8) else fail Problem.damaged
  mark: Mark = match Kind.all[word % 4] {
    :plain => :plain
    :resting_or_rolling if has_rolling => read_resting_or_rolling(edit input)
    :resting_or_rolling => :resting(read_le16(edit input))
    :starts_often => :starts(read_le16(edit input), read_size(edit input), :often)
    :starts_rarely => :starts(read_le16(edit input), read_size(edit input), :rarely)
  }

  Entry { wear, is_retired: word % 8 >= 4, mark }
}

fn read_resting_or_rolling(edit input: Cursor) -> Mark {
  word = read_u64(edit input)
  if word % 2 == 0 { return :resting(u16.of(word / 2) else fail Problem.damaged) }
  :starts(read_le16(edit input), Size.of(word / 2) else fail Problem.damaged, :rolling)
}

fn read_u64(edit input: Cursor) -> u64 {
  claim every number: u64 {
    if (old input.rest).starts_with(varint(number)) {
      succeeds and result == number and old input.rest == varint(number) + input.rest
    }
  }

  input.varint()
}

fn read_le16(edit input: Cursor) -> u16 {
  claim every number: u16 {
    if (old input.rest).starts_with(le16(number)) {
      succeeds and result == number and old input.rest == le16(number) + input.rest
    }
  }

  input.le16()
}

// Refuses entries that no ledger could have left.
fn rebuild(entries: [Entry], options: Options, next_rare_line: Size) -> Ledger {
  claim every saved: Ledger {
    if are_of(entries, saved)
        and saved.options == options
        and saved.next_rare_line == next_rare_line {
      succeeds and state_of(result) == state_of(saved)
    }
  }

  claim if succeeds {
    result.options == options and result.lines.size == entries.size and result.clock == 0
  }

  var lines = List<Line>(), blocks = Map<BlockId, Block>()
  var holder: BlockId = 0, held_until = 0  // The latest block, and where it ends.
  for index, entry in entries {
    invariant lines.size == index and are_in_range(lines, options, clock: 0)
    invariant is_whole_up_to(lines, blocks, options, holder, held_until)
    invariant every saved: Ledger {
      if are_of(entries, saved) and saved.options == options { is_start_of(lines, blocks, saved) }
    }

    if entry.wear > options.endurance { fail Problem.damaged }
    if index < held_until and entry.mark is not :plain { fail Problem.damaged }
    var line = Line { wear: entry.wear, is_retired: entry.is_retired }
    match entry.mark {
      :plain => {}
      :resting(left) => {
        if not 1 <= left <= options.rest { fail Problem.damaged }
        line.usage = :resting(left)
      }
      :starts(id, size, rewrites) => {
        if size == 0 or blocks.has(id) { fail Problem.damaged }
        block = Block { first_line: index, size, rewrites }
        blocks[id] = block
        (holder, held_until) = (id, block.end(options))
      }
    }

    if index < held_until { line.usage = :held(holder) }
    lines.push(line)
  }

  if held_until > lines.size or next_rare_line > lines.size { fail Problem.damaged }
  Ledger.of(options, lines, blocks, next_rare_line)
}

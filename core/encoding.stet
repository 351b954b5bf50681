// The bytes of a change and of a snapshot, as they go in the journal.
//
// A change is a tag byte and its fields, as varints. A snapshot is the cursor, and then a varint
// for each line: its wear, a bit for being retired, and two bits of kind. A resting line goes on
// with the rest that it has left (le16), and a block's first line with its id (le16) and size
// (varint).

part proofs/encoding

import cursor { Cursor }
import leb128
import ./ledger { Block, BlockId, Change, Charge, Ledger, Line, are_in_range }
import ./options { Options }
import ./problem { Problem }

// The cases' positions are stored, so keep their order. A block's later lines are `plain`.
type Tag = place_often | place_rarely | free | charge | retire | release
type Kind = plain | resting | starts_often | starts_rarely

const max_size_bytes = 9  // The longest varint of a Size.

pub const max_change_size = 1 + 3 + 2 * max_size_bytes

pub fn max_snapshot_size(options: Options, line_count: Int) -> Int {
  per_line = varint_size(u64(options.endurance) << 3) + 2 + varint_size(options.line_size)
  max_size_bytes + line_count * per_line
}

fn varint_size(number: u64) -> Int { max(1, Int(number.bit_width()).ceil_div(7)) }

pub spec fn change_bytes(change: Change) -> List<u8> {
  match change {
    :place(id, block) => [if block.rewrites is :often { u8(0) } else { 1 }]
      + varint(id)
      + varint(block.first_line)
      + varint(block.size)
    :free(id) => [u8(2)] + varint(id)
    :charge(charge) =>
      [u8(3)] + varint(charge.first_line) + varint(charge.count) + varint(charge.writes)
    :retire(line) => [u8(4)] + varint(line)
    :release => [u8(5)]
  }
}

pub fn put_change(edit out: List<u8>, change: Change) {
  claim out == old out + change_bytes(change)
  claim old out.size < out.size <= old out.size + max_change_size

  match change {
    :place(id, block) => {
      put_tag(edit out, if block.rewrites is :often { :place_often } else { :place_rarely })
      put_size(edit out, id)
      put_size(edit out, block.first_line)
      put_size(edit out, block.size)
    }
    :free(id) => {
      put_tag(edit out, :free)
      put_size(edit out, id)
    }
    :charge(charge) => {
      put_tag(edit out, :charge)
      put_size(edit out, charge.first_line)
      put_size(edit out, charge.count)
      put_size(edit out, charge.writes)
    }
    :retire(line) => {
      put_tag(edit out, :retire)
      put_size(edit out, line)
    }
    :release => put_tag(edit out, :release)
  }
}

fn put_tag(edit out: List<u8>, tag: Tag) { out.push(u8(Int(tag))) }

fn put_size(edit out: List<u8>, size: Size) {
  claim out == old out + varint(size)
  claim out.size <= old out.size + if size <= 0xffff { 3 } else { max_size_bytes }

  proof varint_is_short(size)
  leb128.put(edit out, u64(size))
}

pub fn decode_change(bytes: [u8]) -> Change fails Problem {
  claim every change: Change {
    if bytes == change_bytes(change) { succeeds and result == change }
  }

  var input = cursor.new(bytes)
  change = read_change(edit input) catch cursor.Error(_) { fail :damaged }
  if not input.is_at_end() { fail :damaged }
  change
}

fn read_change(edit input: Cursor) -> Change {
  claim every change: Change {
    if old input.rest == change_bytes(change) {
      succeeds and result == change and input.rest.is_empty()
    }
  }

  tag = Tag.all.get(input.u8()) else fail Problem.damaged
  match tag {
    :place_often | :place_rarely => :place(read_u16(edit input), Block {
      first_line: read_size(edit input),
      size: read_size(edit input),
      rewrites: if tag is :place_often { :often } else { :rarely },
    })
    :free => :free(read_u16(edit input))
    :charge => :charge(Charge {
      first_line: read_size(edit input),
      count: read_size(edit input),
      writes: read_u16(edit input),
    })
    :retire => :retire(read_size(edit input))
    :release => :release
  }
}

fn read_size(edit input: Cursor) -> Size {
  claim every size: Size {
    if (old input.rest).starts_with(varint(size)) {
      succeeds and result == size and old input.rest == varint(size) + input.rest
    }
  }

  input.varint_size()
}

fn read_u16(edit input: Cursor) -> u16 { u16.of(read_size(edit input)) else fail Problem.damaged }

pub fn encode_snapshot(ledger: Ledger) -> List<u8> {
  var out = List<u8>()
  leb128.put(edit out, u64(ledger.cursor))
  for index, line in ledger.lines {
    if line.usage is :held(id)
        and ledger.blocks.get(id) is some(block)
        and block.first_line == index {
      put_line(
        edit out,
        line,
        if block.rewrites is :often { :starts_often } else { :starts_rarely },
      )
      out.put_le16(id)
      leb128.put(edit out, u64(block.size))
    } else if line.usage is :resting(until) {
      put_line(edit out, line, :resting)
      out.put_le16(u16(until - ledger.clock))
    } else {
      put_line(edit out, line, :plain)
    }
  }

  out
}

fn put_line(edit out: List<u8>, line: Line, kind: Kind) {
  leb128.put(edit out, u64((Int(line.wear) << 3) | (Int(line.is_retired) << 2) | Int(kind)))
}

pub fn decode_snapshot(bytes: [u8], options: Options, line_count: Size) -> Ledger fails Problem {
  var input = cursor.new(bytes)
  ledger = read_snapshot(edit input, options, line_count) catch cursor.Error(_) { fail :damaged }
  if not input.is_at_end() { fail :damaged }
  ledger
}

fn read_snapshot(edit input: Cursor, options: Options, line_count: Size) -> Ledger {
  next_line = input.varint_size()
  var lines = List<Line>(), blocks = Map<BlockId, Block>()
  var holder: BlockId = 0, held_until = 0  // The latest block, and where it ends.
  for index in 0..line_count {
    invariant lines.size == index and are_in_range(lines, options, clock: 0)
    invariant held_until <= index
      or (blocks.get(holder) is some(block) and block.end(options) == held_until)
    invariant every id, block in blocks {
      block.size > 0
        and block.first_line < index
        and (block.end(options) <= index or (id == holder and block.end(options) == held_until))
        and every held in block.first_line..min(block.end(options), index) {
          lines[held].usage == :held(id)
        }
    }

    invariant every held, line in lines {
      if line.usage is :held(id) {
        blocks.get(id) is some(block) and block.first_line <= held < block.end(options)
      }
    }

    var (line, kind) = read_line(edit input, options)
    if index < held_until and kind is not :plain { fail Problem.damaged }
    match kind {
      :plain => {}
      :resting => line.usage = :resting(read_rest(edit input, options))
      :starts_often | :starts_rarely => {
        holder = input.le16()
        size = input.varint_size()
        if size == 0 or blocks.has(holder) { fail Problem.damaged }
        rewrites: ledger.Rewrites = if kind is :starts_often { :often } else { :rarely }
        blocks[holder] = Block { first_line: index, size, rewrites }
        held_until = index + options.lines_for(size)
      }
    }

    if index < held_until { line.usage = :held(holder) }
    lines.push(line)
  }

  if held_until > line_count or next_line > line_count { fail Problem.damaged }
  Ledger.of(options, lines, blocks, cursor: next_line)
}

fn read_line(edit input: Cursor, options: Options) -> (Line, Kind) {
  word = input.varint_size()
  if (word >> 3) > options.endurance { fail Problem.damaged }
  (Line { wear: u32(word >> 3), is_retired: (word & 4) != 0 }, Kind.all[word & 3])
}

fn read_rest(edit input: Cursor, options: Options) -> Int {
  rest = input.le16()
  if not 1 <= rest <= options.rest { fail Problem.damaged }
  rest
}

// The bytes of a snapshot's parts, and how far a ledger has been rebuilt from them.

part of encoding

spec fn varint(number: Int) -> List<u8> { leb128.encoding(max(number, 0)) }

proof fn varint_is_short(size: Size) {
  claim varint(size).size <= if size <= 0xffff { 3 } else { max_size_bytes }
}

spec fn le16(number: u16) -> List<u8> { [u8.wrap(number), u8.wrap(number >> 8)] }

spec fn place_byte(rewrites: Rewrites) -> u8 {
  match rewrites {
    :often => 0
    :rarely => 1
    :rolling => 6
  }
}

spec fn first_word(ledger: Ledger) -> Int {
  if has_rolling_block(ledger) {
    ledger.lines.size + 1 + ledger.next_rare_line
  } else {
    ledger.next_rare_line
  }
}

spec fn bytes_of(entries: [Entry], has_rolling: Bool) -> List<u8> {
  entries.flat_map(entry => entry_bytes(entry, has_rolling))
}

spec fn Entry.suits(self, has_rolling: Bool) -> Bool {
  has_rolling or @mark is not :starts(_, _, :rolling)
}

spec fn entry_bytes(entry: Entry, has_rolling: Bool) -> List<u8> {
  word = 8 * entry.wear + 4 * Int(entry.is_retired)
  match entry.mark {
    :plain => varint(word)
    :resting(left) => varint(word + 1) + if has_rolling { varint(2 * left) } else { le16(left) }
    :starts(id, size, :rolling) => varint(word + 1) + varint(2 * size + 1) + le16(id)
    :starts(id, size, :often) => varint(word + 2) + le16(id) + varint(size)
    :starts(id, size, :rarely) => varint(word + 3) + le16(id) + varint(size)
  }
}

spec fn entries_of(ledger: Ledger) -> List<Entry> {
  claim are_of(result, ledger)
  claim has_rolling_block(ledger)
      == any entry in result { entry.mark is :starts(_, _, :rolling) } by {
    prove every id, block in ledger.blocks {
      entry_of(ledger, block.first_line).mark == :starts(id, block.size, block.rewrites)
    }
  }

  range_list(0, ledger.lines.size).map(index => entry_of(ledger, index))
}

spec fn are_of(entries: [Entry], ledger: Ledger) -> Bool {
  entries.size == ledger.lines.size
    and every index, entry in entries { entry == entry_of(ledger, index) }
}

// The blocks hold just their lines so far. Only `holder` can go on past those, to `held_until`.
spec fn is_whole_up_to(
  lines: [Line],
  blocks: Map<BlockId, Block>,
  options: Options,
  holder: BlockId,
  held_until: Int,
) -> Bool {
  (held_until <= lines.size
      or (blocks.get(holder) is some(latest) and latest.end(options) == held_until))
    and (every id, block in blocks {
      block.size > 0
        and block.first_line < lines.size
        and (block.end(options) <= lines.size
          or (id == holder and block.end(options) == held_until))
        and every index in block.first_line..min(block.end(options), lines.size) {
          lines[index].usage == :held(id)
        }
    })
    and every index, line in lines {
      if line.usage is :held(id) {
        blocks.get(id) is some(block) and block.first_line <= index < block.end(options)
      }
    }
}

// These are the first lines of `saved` with its clock set to 0, and the blocks that begin on them.
spec fn is_start_of(lines: [Line], blocks: Map<BlockId, Block>, saved: Ledger) -> Bool {
  lines.size <= saved.lines.size
    and (every index, line in lines {
      original = saved.lines[index]
      line.wear == original.wear
        and line.is_retired == original.is_retired
        and if original.usage is :resting(until) {
          line.usage is :resting(left) and left == until - saved.clock
        } else {
          line.usage == original.usage
        }
    })
    and every id: BlockId {
      blocks.get(id)
        == if saved.blocks.get(id) is some(block) and block.first_line < lines.size {
          block
        } else {
          none
        }
    }
}

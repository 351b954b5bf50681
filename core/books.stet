// Keeps the ledger and the journal in step. A change is in the memory before it takes effect.

import ../memory { Memory }
import ./encoding { change_bytes, snapshot_bytes }
import ./journal { Journal, Ring }
import ./layout { Layout }
import ./ledger { Change, Ledger, are_blocks_after }
import ./options { Options }
import ./problem { Problem }
import ./rules { only_aged }
import ./state { state_of }
import ./summary { Summary }

pub type Books {
  pub readonly ledger: Ledger,
  pub readonly journal: Journal,
  record: List<u8> = [],  // Kept to save an allocation for each change.
}
  // The lines end where the ring begins.
  claim @ledger.lines.size * @ledger.options.line_size == @journal.ring.start
  // Each change takes up some of the journal, so the clock can't overflow.
  claim @ledger.clock <= @journal.head

pub fn Books.format(options: Options) -> Books {
  if layout.has_label() { fail Problem.already_formatted }
  Layout { line_count, ring } = Layout.of(options, Memory.size()) else fail Problem.memory_too_small

  ledger = Ledger.new(options, line_count)
  journal = Journal.create(ring, encoding.encode_snapshot(ledger))
  layout.write_label(options)
  Books { ledger, journal }
}

pub fn Books.open() -> Books {
  options = layout.read_label()
  Layout { line_count, ring } = Layout.of(options, Memory.size()) else fail Problem.damaged

  // Once in a great while, stale bytes pass for a frame with a flipped bit, and make no sense.
  Books.read(ring, options, line_count, mends: true) catch _ {
    Books.read(ring, options, line_count, mends: false)
  }
}

fn Books.read(ring: Ring, options: Options, line_count: Size, mends: Bool) -> Books {
  proved require ring.start == line_count * options.line_size

  found = journal.recover(ring, mends) else fail Problem.damaged
  ledger = replay(found.snapshot, found.records, options, line_count)
  Books { ledger, journal: found.journal }
}

fn replay(snapshot: [u8], records: [List<u8>], options: Options, line_count: Size) -> Ledger {
  // Given the snapshot and the records that `commit` made, it gets to the state that they did.
  claim every saved: Ledger {
    every changes: List<Change> {
      if saved.options == options
          and saved.lines.size == line_count
          and are_made_from(snapshot, records, saved, changes) {
        succeeds and state_of(result) == state_of(saved).after_all(changes)
      }
    }
  }

  claim if succeeds {
    result.options == options and result.lines.size == line_count and result.clock <= records.size
  }

  start = encoding.decode_snapshot(snapshot, options, line_count)
  last = records.last() else return start
  var summary = Summary.of(start)
  for index, record in records[..records.size - 1] {
    invariant every saved: Ledger {
      every changes: List<Change> {
        if saved.options == options
            and saved.lines.size == line_count
            and are_made_from(snapshot, records, saved, changes) {
          summary.shows(state_of(saved).after_all(changes[..index]))
        }
      }
    }

    summary.add(encoding.decode_change(record))
  }

  // No later checksum vouches for the last record, which may be stale bytes. So it's checked in
  // full.
  var ledger = summary.ledger()
  change = encoding.decode_change(last)
  if not ledger.allows(change) { fail Problem.damaged }
  ledger.apply(change)
  ledger
}

spec fn are_made_from(
  snapshot: [u8],
  records: [List<u8>],
  saved: Ledger,
  changes: [Change],
) -> Bool {
  snapshot == snapshot_bytes(saved)
    and state_of(saved).allows_all(changes)
    and records.size == changes.size
    and every index, change in changes { records[index] == change_bytes(change) }
}

// Fails if the ledger may be behind what's in the memory.
pub fn Books.check_current(self) {
  if @journal.is_interrupted { fail Problem.needs_reopening }
}

pub fn Books.commit(edit self, change: Change) {
  require @ledger.allows(change)  // A record that can't be replayed would lose the whole heap.
  proved require @ledger.allows(change), not @journal.is_interrupted

  // A change that takes effect has one record, and any snapshot is of the ledger just before it.
  claim before Journal.try_record(_, record, _) { record == change_bytes(change) }
  claim before Journal.checkpoint(_, snapshot, _, _) { snapshot == snapshot_bytes(old @ledger) }
  claim Journal.append.calls.size <= 1
  claim if succeeds { Journal.try_record returned :stored }

  claim if succeeds { state_of(@ledger) == state_of(old @ledger).after(change) }
  claim if succeeds { are_blocks_after(change, old @ledger.blocks, @ledger.blocks) }
  claim if succeeds { not @journal.is_interrupted }
  claim if fails { identical(@ledger, old @ledger) }
  claim @ledger.options == old @ledger.options and only_aged(old @ledger.lines, @ledger.lines)
  claim if fails Problem(problem) { problem is :journal_worn_out }

  @record.clear()
  encoding.put_change(edit @record, change)
  @journal.append(@record, () => encoding.encode_snapshot(@ledger))
  @ledger.apply(change)
}

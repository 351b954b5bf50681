// Writes to lines, and records their wear without a record for each write.
//
// Wear is recorded in advance, and later writes draw on that credit. A restart forgets the credit,
// so the record can be too high but never too low. A line's advance starts at one write and doubles
// up to the wear step, so a controller that restarts often isn't charged a whole step each time.
//
// Credit is only spent as a write reaches its line, since a stuck byte or a power cut may stop it
// sooner. So until a restart, the record is ahead by just the credit, which is at most a step.
//
// One write's credit covers each byte of the line once. So a rolling block's saves, which go
// through a line from its start to its end, share one for each round.

part proofs/meter

import ../memory { Memory }
import ./books { Books }
import ./device { found_a_difference }
import ./ledger { Charge, Ledger }
import ./options { LineSize, WearStep }
import ./problem { Problem }
import ./rules { only_aged }
import ./state { each_line_follows }

type Account {
  credit: u16 = 0,
  next_advance: WearStep = 1,
  unused: u16 = 0,  // The bytes at the line's end that a paid round has yet to reach.
}

pub type Meter {
  accounts: List<Account>,
  changed: List<Size> = [],  // The lines that the write in hand changes, and has to pay for.
}

// Each has the line at fault. After `spent` nothing was written, and after `stuck` a part was.
pub type WriteOutcome = written | spent(Size) | stuck(Size)

pub spec fn Meter.line_count(self) -> Int { @accounts.size }

pub spec fn Meter.has_credit(self, line: Size) -> Bool {
  line < @accounts.size and @accounts[line].credit > 0
}

pub spec fn Meter.has_credit_of(self, other: Meter) -> Bool { @accounts == other.accounts }

pub fn Meter.new(line_count: Size) -> Meter {
  Meter { accounts: List.filled(line_count, Account {}) }
}

pub fn Meter.write(
  edit self,
  edit books: Books,
  address: Size,
  bytes: [u8],
  is_rolling: Bool = false,
) -> WriteOutcome {
  require address + bytes.size <= @accounts.size * books.ledger.options.line_size
  proved require @line_count() == books.ledger.lines.size, not books.journal.is_interrupted

  claim before Memory.write { found_a_difference(address, bytes) }
  claim found_a_difference(address, bytes)
    or (succeeds
      and result is :written
      and identical(books, old books)
      and @has_credit_of(old self))
  claim only_charged(old books.ledger, books.ledger)
  claim if fails Problem(problem) { problem is :journal_worn_out }
  claim if fails Problem(_) { Books.commit failed _ }
  claim if succeeds and result is :spent(line) | :stuck(line) {
    line < @accounts.size and touches(line, books.ledger.options.line_size, address, bytes.size)
  }

  claim if succeeds { not books.journal.is_interrupted }
  claim @accounts.size == old @accounts.size

  line_size = books.ledger.options.line_size
  @find_changed_lines(line_size, address, bytes)
  first = @changed.first() else return :written

  // The later lines are written from their start, so only this one can be partway through a round.
  is_paid = is_rolling
    and not books.ledger.lines[first].is_retired
    and (first + 1) * line_size - address <= @accounts[first].unused
  if is_paid { _ = @changed.remove(0) }
  for done, line in @changed {
    invariant every earlier in 0..done { can_pay(@accounts, books.ledger, @changed[earlier]) }

    if is_spent(@accounts[line], books.ledger, line) { return :spent(line) }
  }

  @pay_for_changed_lines(edit books)
  if is_paid and not @store_in(first, line_size, address, bytes, is_rolling) {
    return :stuck(first)
  }

  for done in 0..@changed.size {
    invariant @accounts.size == old @accounts.size
    invariant every later in done..@changed.size { @has_credit(@changed[later]) }

    line = @changed[done]
    @spend(line)
    if not @store_in(line, line_size, address, bytes, is_rolling) { return :stuck(line) }
  }

  :written
}

// Writes the part of `bytes` that lies in a line, and returns false if a byte was stuck.
inline fn Meter.store_in(
  edit self,
  line: Size,
  line_size: LineSize,
  address: Size,
  bytes: [u8],
  is_rolling: Bool,
) -> Bool {
  proved require line < @accounts.size
  proved require address + bytes.size <= @accounts.size * line_size <= 1 << 56
  proved require touches(line, line_size, address, bytes.size)

  claim @accounts.size == old @accounts.size
  claim every other in 0..@accounts.size {
    @accounts[other].credit == (old @accounts)[other].credit
  }

  if is_rolling {
    @accounts[line].unused = bytes_after(address + bytes.size, line, line_size)
  }

  from = max(line * line_size - address, 0)
  to = min((line + 1) * line_size - address, bytes.size)
  device.store(address + from, bytes[from..to]) is :stored
}

// Uses up one write's credit. The caller may then write each of the line's bytes once.
pub fn Meter.spend(edit self, line: Size) {
  proved require @has_credit(line)

  claim @accounts.size == old @accounts.size
  claim every other: Size {
    other == line or @has_credit(other) == (old self).has_credit(other)
  }

  @accounts[line].credit -= 1
  @accounts[line].unused = 0
}

// Pays for one write to each of these lines, even a retired one, and returns those that had a write
// left. Each of those has credit to spend.
pub fn Meter.pay_for_wipe(edit self, edit books: Books, lines: [Size]) -> List<Size> {
  proved require @line_count() == books.ledger.lines.size, not books.journal.is_interrupted
  proved require are_rising_below(lines, @line_count())

  claim only_charged(old books.ledger, books.ledger) and @accounts.size == old @accounts.size
  claim if succeeds { not books.journal.is_interrupted }
  claim if succeeds { are_rising_below(result, @line_count()) }
  claim if succeeds {
    every line in result { @has_credit(line) }
  }

  claim if fails Problem(problem) { problem is :journal_worn_out }

  @changed = lines.filter(line => has_write_left(@accounts[line], books.ledger, line))
  @pay_for_changed_lines(edit books)
  @changed
}

fn Meter.find_changed_lines(edit self, line_size: LineSize, address: Size, bytes: [u8]) {
  proved require address + bytes.size <= @accounts.size * line_size <= 1 << 56

  claim are_rising_below(@changed, @accounts.size)
  claim every line in @changed { touches(line, line_size, address, bytes.size) }
  claim @changed.is_empty() or found_a_difference(address, bytes)

  @changed.clear()
  var line = address / line_size, from = 0
  while from < bytes.size {
    decreases bytes.size - from

    to = min(bytes.size, (line + 1) * line_size - address)
    if not device.holds(address + from, bytes[from..to]) { @changed.push(line) }
    from = to
    line += 1
  }
}

// How many of a line's bytes lie past a write that ends in it or after it.
fn bytes_after(end: Size, line: Size, line_size: LineSize) -> u16 {
  proved require line * line_size < end

  u16(max((line + 1) * line_size - end, 0))
}

fn is_spent(account: Account, ledger: Ledger, line: Size) -> Bool {
  require line < ledger.lines.size

  ledger.lines[line].is_retired or not has_write_left(account, ledger, line)
}

fn has_write_left(account: Account, ledger: Ledger, line: Size) -> Bool {
  require line < ledger.lines.size

  account.credit > 0 or ledger.writes_left(line) > 0
}

// Gives credit to those that have none. Neighbors that need the same advance share a record.
fn Meter.pay_for_changed_lines(edit self, edit books: Books) {
  proved require @accounts.size == books.ledger.lines.size, not books.journal.is_interrupted
  proved require are_rising_below(@changed, @accounts.size)
  proved require every line in @changed { can_pay(@accounts, books.ledger, line) }

  claim only_charged(old books.ledger, books.ledger) and @accounts.size == old @accounts.size
  claim if succeeds { not books.journal.is_interrupted }
  claim if succeeds {
    every line in @changed { @has_credit(line) }
  }

  claim if fails Problem(problem) { problem is :journal_worn_out }

  var pending: Charge? = none
  for done, line in @changed {
    invariant only_charged(old books.ledger, books.ledger) and not books.journal.is_interrupted
    invariant @accounts.size == old @accounts.size
    invariant if pending is some(run) {
      run.writes > 0
        and can_charge(books.ledger, run)
        and every later in done..@changed.size { run.first_line + run.count <= @changed[later] }
    }

    invariant every earlier in 0..done {
      @accounts[@changed[earlier]].credit > 0
        or (pending is some(run) and covers(run, @changed[earlier]))
    }

    invariant every later in done..@changed.size {
      can_pay(@accounts, books.ledger, @changed[later])
    }

    if @accounts[line].credit > 0 { continue }
    writes = u16(min(u32(@accounts[line].next_advance), books.ledger.writes_left(line)))
    if edit pending is some(run) and run.first_line + run.count == line and run.writes == writes {
      run.count += 1
      continue
    }

    if pending is some(charge) { advance(edit @accounts, edit books, charge) }
    pending = Charge { first_line: line, count: 1, writes }
  }

  if pending is some(charge) { advance(edit @accounts, edit books, charge) }
}

fn advance(edit accounts: [Account], edit books: Books, charge: Charge) {
  proved require accounts.size == books.ledger.lines.size, not books.journal.is_interrupted
  proved require charge.writes > 0, can_charge(books.ledger, charge)

  claim only_charged(old books.ledger, books.ledger)
  claim if succeeds { not books.journal.is_interrupted }
  claim if succeeds {
    every line in 0..accounts.size {
      if covers(charge, line) {
        accounts[line].credit == charge.writes
      } else {
        accounts[line] == (old accounts)[line]
          and books.ledger.lines[line].wear == (old books.ledger.lines)[line].wear
      }
    }
  }

  // allow(slow-guard): The check only reads the lines that are charged.
  books.commit(:charge(charge))
  proof each_line_follows(old books.ledger, books.ledger, :charge(charge))
  next_advance = u16(min(2 * Int(charge.writes), Int(books.ledger.options.wear_step)))
  accounts[charge.first_line..][..charge.count].fill(Account {
    credit: charge.writes,
    next_advance,
  })
}

// Wear may have been added and rests may have ended, but nothing else has changed.
pub spec fn only_charged(before: Ledger, after: Ledger) -> Bool {
  after.options == before.options
    and identical(after.blocks, before.blocks)
    and only_aged(before.lines, after.lines)
    and every index, line in before.lines {
      after.lines[index].is_retired == line.is_retired
        and (after.lines[index].usage == line.usage
          or (line.usage is :resting(_) and after.lines[index].usage is :free))
    }
}

// Writes to lines, and records their wear without a record for each write.
//
// Wear is recorded in advance, and later writes draw on that credit. A restart forgets the credit,
// so the record can be too high but never too low. A line's advance starts at one write and doubles
// up to the wear step, so a controller that restarts often isn't charged a whole step each time.
//
// Credit is only spent as a write reaches its line, since a stuck byte or a power cut may stop it
// sooner. So until a restart, the record is ahead by just the credit, which is at most a step.
//
// One write's credit covers each byte of the line once. So a rolling block's saves, which go
// through a line from its start to its end, share one for each round.

part proofs/meter

import ../memory { Memory }
import ./books { Books }
import ./device { found_a_difference }
import ./ledger { Charge, Ledger }
import ./leftovers
import ./options { LineSize, WearStep }
import ./problem { Problem }
import ./rules { only_aged }
import ./state { each_line_follows }

type Account {
  credit: u16 = 0,
  next_advance: WearStep = 1,
  left_in_round: u16 = 0,  // The bytes at the line's end that a paid round has yet to reach.
}

pub type Meter {
  accounts: List<Account>,
  changed: List<Size> = [],  // Kept to save an allocation for each write.
}

data Write { address: Size, bytes: [u8], line_size: LineSize, is_rolling: Bool }

// Each has the line at fault. After `spent` nothing was written, and after `stuck` a part was.
pub type WriteOutcome = written | spent(Size) | stuck(Size)

pub spec fn Meter.line_count(self) -> Int { @accounts.size }

pub spec fn Meter.has_credit_of(self, other: Meter) -> Bool { @accounts == other.accounts }

pub fn Meter.new(line_count: Size) -> Meter {
  Meter { accounts: List.filled(line_count, Account {}) }
}

// Writes the bytes that differ, once each line that they change has been paid for.
pub fn Meter.write(
  edit self,
  edit books: Books,
  address: Size,
  bytes: [u8],
  is_rolling: Bool = false,
) -> WriteOutcome {
  require address + bytes.size <= @accounts.size * books.ledger.options.line_size
  proved require @line_count() == books.ledger.lines.size, not books.journal.is_interrupted

  claim before Memory.write { found_a_difference(address, bytes) }
  claim found_a_difference(address, bytes)
    or (succeeds
      and result is :written
      and identical(books, old books)
      and @has_credit_of(old self))
  claim only_charged(old books.ledger, books.ledger)
  claim if fails Problem(problem) { problem is :journal_worn_out }
  claim if fails Problem(_) { Books.commit failed _ }
  claim if succeeds and result is :spent(line) | :stuck(line) {
    line < @accounts.size and touches(line, books.ledger.options.line_size, address, bytes.size)
  }

  claim if succeeds { not books.journal.is_interrupted }
  claim @accounts.size == old @accounts.size

  write = Write { address, bytes, line_size: books.ledger.options.line_size, is_rolling }
  write.find_changed_lines(edit @changed)
  if @changed.is_empty() { return :written }
  if write.first_spent(@changed, @accounts, books.ledger) is some(line) { return :spent(line) }
  unpaid = @changed.filter(line => not write.is_paid_on(line, @accounts[line]))
  if not unpaid.is_empty() { pay_for(unpaid, edit @accounts, edit books) }
  write.store_lines(@changed, edit @accounts)
}

// Pays for one write to each of these lines, even a retired one, and then clears their leftovers. A
// line that has no write left is passed over.
pub fn Meter.wipe(edit self, edit books: Books, lines: [Size]) {
  proved require @line_count() == books.ledger.lines.size, not books.journal.is_interrupted
  proved require are_rising_below(lines, @line_count())

  claim only_charged(old books.ledger, books.ledger) and @accounts.size == old @accounts.size
  claim if succeeds { not books.journal.is_interrupted }
  claim if fails Problem(problem) { problem is :journal_worn_out }

  writable = lines.filter(line => has_write_left(@accounts[line], books.ledger, line))
  pay_for(writable, edit @accounts, edit books)
  for done, line in writable {
    invariant every later in done..writable.size { @accounts[writable[later]].credit > 0 }

    @accounts[line].spend()
    leftovers.clear(books, line)
  }
}

inline fn Write.find_changed_lines(self, edit lines: List<Size>) {
  proved require @address + @bytes.size <= 1 << 56

  claim are_rising(lines) and every line in lines { @touches(line) }
  claim lines.is_empty() or found_a_difference(@address, @bytes)

  lines.clear()
  var from = 0
  while from < @bytes.size {
    invariant every line in lines {
      @touches(line) and (line + 1) * @line_size <= @address + from
    }

    decreases @bytes.size - from

    index = device.first_difference(@address + from, @bytes[from..]) else return
    line = (@address + from + index) / @line_size
    lines.push(line)
    from = @end_of(line)
  }
}

// The first of these lines that can't take the write.
inline fn Write.first_spent(self, lines: [Size], accounts: [Account], ledger: Ledger) -> Size? {
  proved require accounts.size == ledger.lines.size, are_rising_below(lines, accounts.size)

  claim if result is some(line) { lines.has(line) }
  claim if result is none {
    every line in lines {
      can_pay(accounts, ledger, line) or @is_paid_on(line, accounts[line])
    }
  }

  for line in lines {
    if ledger.lines[line].is_retired { return line }
    if not @is_paid_on(line, accounts[line]) and ledger.writes_left(line) == 0 { return line }
  }

  none
}

// Makes the write, a line at a time.
inline fn Write.store_lines(self, lines: [Size], edit accounts: [Account]) -> WriteOutcome {
  proved require @address + @bytes.size <= 1 << 56, are_rising_below(lines, accounts.size)
  proved require every line in lines { @touches(line) and @is_paid_on(line, accounts[line]) }

  claim if succeeds and result is :spent(line) | :stuck(line) { lines.has(line) }

  for done, line in lines {
    invariant every later in done..lines.size { @is_paid_on(lines[later], accounts[lines[later]]) }

    edit account = accounts[line]
    if not @continues_round(line, account) { account.spend() }

    end = @end_of(line)
    if @is_rolling { account.left_in_round = u16(max(end - @bytes.size, 0)) }
    (from, to) = (max(end - @line_size, 0), min(end, @bytes.size))
    if device.store(@address + from, @bytes[from..to]) is :stuck(_) { return :stuck(line) }
  }

  :written
}

inline fn Write.is_paid_on(self, line: Size, account: Account) -> Bool {
  account.credit > 0 or @continues_round(line, account)
}

// Whether it's a save that begins in the part of a line that a paid round has yet to reach.
inline fn Write.continues_round(self, line: Size, account: Account) -> Bool {
  @is_rolling
    and @address / @line_size == line
    and @line_size - @address % @line_size <= account.left_in_round
}

// Where a line ends, as an index into `bytes`. It may be past the last of them.
inline fn Write.end_of(self, line: Size) -> Int {
  proved require line * @line_size <= 1 << 56

  (line + 1) * @line_size - @address
}

// Uses up one write's credit, which ends any round that the line was in.
fn Account.spend(edit self) {
  proved require @credit > 0

  @credit -= 1
  @left_in_round = 0
}

fn has_write_left(account: Account, ledger: Ledger, line: Size) -> Bool {
  require line < ledger.lines.size

  account.credit > 0 or ledger.writes_left(line) > 0
}

// Gives credit to the lines that have none. Neighbors that need the same advance share a record.
fn pay_for(lines: [Size], edit accounts: [Account], edit books: Books) {
  proved require accounts.size == books.ledger.lines.size, not books.journal.is_interrupted
  proved require are_rising_below(lines, accounts.size)
  proved require every line in lines { can_pay(accounts, books.ledger, line) }

  claim only_charged(old books.ledger, books.ledger)
  claim if succeeds { not books.journal.is_interrupted }
  claim if succeeds {
    every line in lines { accounts[line].credit > 0 }
  }

  claim if succeeds { only_credited(old accounts, accounts) }
  claim if fails Problem(problem) { problem is :journal_worn_out }

  var pending: Charge? = none
  for done, line in lines {
    invariant only_charged(old books.ledger, books.ledger) and not books.journal.is_interrupted
    invariant only_credited(old accounts, accounts)
    invariant if pending is some(run) {
      run.writes > 0
        and can_charge(books.ledger, run)
        and every later in done..lines.size { run.first_line + run.count <= lines[later] }
    }

    invariant every earlier in 0..done {
      accounts[lines[earlier]].credit > 0 or (pending is some(run) and covers(run, lines[earlier]))
    }

    invariant every later in done..lines.size { can_pay(accounts, books.ledger, lines[later]) }

    if accounts[line].credit > 0 { continue }
    writes = u16(min(u32(accounts[line].next_advance), books.ledger.writes_left(line)))
    if edit pending is some(run) and run.first_line + run.count == line and run.writes == writes {
      run.count += 1
      continue
    }

    if pending is some(charge) { advance(edit accounts, edit books, charge) }
    pending = Charge { first_line: line, count: 1, writes }
  }

  if pending is some(charge) { advance(edit accounts, edit books, charge) }
}

fn advance(edit accounts: [Account], edit books: Books, charge: Charge) {
  proved require accounts.size == books.ledger.lines.size, not books.journal.is_interrupted
  proved require charge.writes > 0, can_charge(books.ledger, charge)

  claim only_charged(old books.ledger, books.ledger)
  claim if succeeds { not books.journal.is_interrupted }
  claim if succeeds {
    every line in 0..accounts.size {
      if covers(charge, line) {
        accounts[line].credit == charge.writes
      } else {
        accounts[line] == (old accounts)[line]
          and books.ledger.lines[line].wear == (old books.ledger.lines)[line].wear
      }
    }
  }

  // allow(slow-guard): The check only reads the lines that are charged.
  books.commit(:charge(charge))
  proof each_line_follows(old books.ledger, books.ledger, :charge(charge))
  next_advance = u16(min(2 * Int(charge.writes), Int(books.ledger.options.wear_step)))
  accounts[charge.first_line..][..charge.count].fill(Account {
    credit: charge.writes,
    next_advance,
  })
}

// Wear may have been added and rests may have ended, but nothing else has changed.
pub spec fn only_charged(before: Ledger, after: Ledger) -> Bool {
  after.options == before.options
    and identical(after.blocks, before.blocks)
    and only_aged(before.lines, after.lines)
    and every index, line in before.lines {
      after.lines[index].is_retired == line.is_retired
        and (after.lines[index].usage == line.usage
          or (line.usage is :resting(_) and after.lines[index].usage is :free))
    }
}

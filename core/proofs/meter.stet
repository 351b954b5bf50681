// What the meter knows as it pays for a write.

part of meter

pub spec fn are_rising_below(lines: [Size], limit: Int) -> Bool {
  every later in 0..lines.size {
    lines[later] < limit and every earlier in 0..later { lines[earlier] < lines[later] }
  }
}

spec fn are_rising(lines: [Size]) -> Bool {
  every later in 0..lines.size {
    every earlier in 0..later { lines[earlier] < lines[later] }
  }
}

// An account that has changed has credit.
spec fn only_credited(before: [Account], after: [Account]) -> Bool {
  after.size == before.size
    and every line, account in after { account.credit > 0 or account == before[line] }
}

spec fn can_pay(accounts: [Account], ledger: Ledger, line: Size) -> Bool {
  line < accounts.size
    and line < ledger.lines.size
    and (accounts[line].credit > 0 or ledger.lines[line].wear < ledger.options.endurance)
}

spec fn covers(charge: Charge, line: Int) -> Bool { 0 <= line - charge.first_line < charge.count }

spec fn can_charge(ledger: Ledger, charge: Charge) -> Bool {
  end = charge.first_line + charge.count
  end <= ledger.lines.size and every line in charge.first_line..end {
    ledger.lines[line].wear + charge.writes <= ledger.options.endurance
  }
}

pub spec fn touches(line: Int, line_size: Int, address: Int, size: Int) -> Bool {
  address < (line + 1) * line_size and line * line_size < address + size
}

spec fn Write.touches(self, line: Int) -> Bool { touches(line, @line_size, @address, @bytes.size) }

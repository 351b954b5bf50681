// The rules of placement, in terms of the lines alone. Only claims use these.

import ./ledger { Block, Line }
import ./options { Options }

// The `count` lines from `first` on are free, and none is retired.
pub spec fn is_hole(lines: [Line], first: Int, count: Int) -> Bool {
  0 <= first and first + count <= lines.size and every index in first..first + count {
    lines[index].usage is :free and not lines[index].is_retired
  }
}

// The highest recorded wear among `count` lines.
pub spec fn peak(lines: [Line], first: Int, count: Int) -> Int {
  require 0 <= first, first + count <= lines.size

  claim every index in first..first + count { lines[index].wear <= result }
  claim count <= 0 or any index in first..first + count { lines[index].wear == result }

  if count <= 0 {
    0
  } else {
    max(peak(lines, first, count - 1), Int(lines[first + count - 1].wear))
  }
}

// No hole has a lower peak wear, and no earlier one has the same.
pub spec fn is_freshest_hole(lines: [Line], first: Int, count: Int) -> Bool {
  is_hole(lines, first, count) and every other in 0..lines.size {
    if is_hole(lines, other, count) {
      peak(lines, first, count) + Int(other < first) <= peak(lines, other, count)
    }
  }
}

// No hole comes sooner, going round the memory from the line `from`.
pub spec fn is_next_hole(lines: [Line], from: Int, first: Int, count: Int) -> Bool {
  is_hole(lines, first, count) and every other in 0..lines.size {
    if is_hole(lines, other, count) {
      if (other < from) == (first < from) { first <= other } else { other < from }
    }
  }
}

// A block only goes in a hole, and one that's rewritten often or rolling only in the freshest.
pub spec fn is_well_placed(lines: [Line], options: Options, block: Block) -> Bool {
  count = block.line_count(options)
  block.size > 0
    and is_hole(lines, block.first_line, count)
    and if block.rewrites is :often | :rolling { is_freshest_hole(lines, block.first_line, count) }
}

// No line is resting, and every run of `count` lines has one that's in use or retired.
pub spec fn is_full(lines: [Line], count: Int) -> Bool {
  opaque

  (every line in lines { line.usage is not :resting(_) })
    and every first in 0..lines.size { not is_hole(lines, first, count) }
}

// No line has lost recorded wear, or come back from being retired.
pub spec fn only_aged(before: [Line], after: [Line]) -> Bool {
  after.size == before.size and every index, line in before {
    after[index].wear >= line.wear and (after[index].is_retired or not line.is_retired)
  }
}

pub spec fn unretired(lines: [Line]) -> Int { lines.count(line => not line.is_retired) }

// Each bad hole uses up a line, so a search for a good one comes to an end.
pub proof fn retiring_uses_up_lines(before: [Line], after: [Line]) {
  require only_aged(before, after)

  claim unretired(after) <= unretired(before)
  claim if any index, line in before { after[index].is_retired and not line.is_retired } {
    unretired(after) < unretired(before)
  }
}

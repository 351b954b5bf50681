// The placement rules, worked out from a report in the slow and obvious way.

import wearheap { Block, BlockId, LineState, Move, Report, Rewrites }

pub data Hole { first: Int, least: Int, peak: Int }

pub fn lines_for(report: Report, size: Int, rewrites: Rewrites) -> Int {
  var count = 1
  loop {
    room = count * report.options.line_size
    if (if rewrites is :rolling { room / (size + 1) >= 2 } else { room >= size }) { return count }
    count += 1
  }
}

pub fn lines_of(report: Report, block: Block) -> Int {
  lines_for(report, block.size, block.rewrites)
}

// Every position at which `count` lines are in the given states.
pub fn holes(report: Report, count: Int, states: [LineState]) -> List<Hole> {
  var found = List<Hole>()
  for first in 0..report.lines.size {
    run = report.lines.slice(first, first + count) else break
    if not run.all(line => states.has(line.state)) { continue }
    wear = run.map(line => line.wear).sorted()
    found.push(Hole { first, least: wear[0], peak: wear[wear.size - 1] })
  }

  found
}

// The holes that a request chooses from. Resting lines count only if it would be refused otherwise.
pub fn candidates(report: Report, count: Int) -> List<Hole> {
  free = holes(report, count, [:free])
  if free.is_empty() { holes(report, count, [:free, :resting]) } else { free }
}

fn peak_of(report: Report, block: Block) -> Int {
  lines = report.lines[block.first_line..][..lines_of(report, block)]
  lines.map(line => line.wear).sorted()[lines.size - 1]
}

// The hole in the given states that a block would gain enough by moving to.
pub fn better_hole(report: Report, block: Block, states: [LineState] = [:free]) -> Int? {
  gap = max(Int(report.options.endurance) / 16, 2 * Int(report.options.wear_step))
  free = holes(report, lines_of(report, block), states)
  peak = peak_of(report, block)
  match block.rewrites {
    :often | :rolling =>
      free.filter(hole => peak - hole.peak >= gap).min_by(hole => hole.peak)?.first
    :rarely => free.filter(hole => hole.least - peak >= 2 * gap).min_by(hole => -hole.least)?.first
  }
}

// Whether a move is worthwhile, but only with resting space.
pub fn needs_release(report: Report, block: Block) -> Bool {
  better_hole(report, block) is none and better_hole(report, block, [:free, :resting]) is not none
}

// Gives a block the hole that its move would take, and returns false if there's none.
fn reserve_hole(edit report: Report, id: BlockId, block: Block) -> Bool {
  if needs_release(report, block) {
    for edit line in report.lines {
      if line.state is :resting { line.state = :free }
    }
  }

  first = better_hole(report, block) else return false
  for index in 0..lines_of(report, block) { report.lines[first + index].state = :held(id) }
  true
}

pub fn moves(take report: Report) -> List<Move> {
  blocks = report.blocks.map((id, block) => (id, block, peak_of(report, block)))
  most_worn_first = blocks.sorted_by(((id, _, peak)) => (-peak, id))
  freshest_first = blocks.sorted_by(((id, _, peak)) => (peak, id))
  var found = List<Move>()
  for (id, block, _) in most_worn_first {
    if report.lines.count(line => line.state == :held(id)) < lines_of(report, block) {
      found.push(Move { id, reason: :on_retired_line })
    }
  }

  for (id, block, _) in most_worn_first {
    if block.rewrites is :rarely or found.any(move => move.id == id) { continue }
    if reserve_hole(edit report, id, block) { found.push(Move { id, reason: :wearing_its_lines }) }
  }

  for (id, block, _) in freshest_first {
    if block.rewrites is not :rarely or found.any(move => move.id == id) { continue }
    if reserve_hole(edit report, id, block) {
      found.push(Move { id, reason: :holding_fresh_lines })
    }
  }

  found
}

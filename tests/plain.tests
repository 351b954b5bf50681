// The placement rules, worked out from a report in the slow and obvious way.

import wearheap { BlockId, LineState, Reason, Report }

pub data Hole { first: Int, least: Int, peak: Int }

pub fn lines_for(report: Report, size: Int) -> Int {
  (size + report.options.line_size - 1) / report.options.line_size
}

// Every position at which `size` bytes would be on lines in the given states.
pub fn holes(report: Report, size: Int, states: [LineState]) -> List<Hole> {
  var found = List<Hole>()
  for first in 0..report.lines.size {
    run = report.lines.slice(first, first + lines_for(report, size)) else break
    if not run.all(line => states.has(line.state)) { continue }
    wear = run.map(line => line.wear).sorted()
    found.push(Hole { first, least: wear[0], peak: wear[wear.size - 1] })
  }

  found
}

// The holes that a request chooses from. Resting lines count only if it would be refused otherwise.
pub fn candidates(report: Report, size: Int) -> List<Hole> {
  free = holes(report, size, [:free])
  if free.is_empty() { holes(report, size, [:free, :resting]) } else { free }
}

pub fn reason_to_move(report: Report, id: BlockId) -> Reason? {
  block = try report.blocks.get(id)
  lines = report.lines[block.first_line..][..lines_for(report, block.size)]
  if lines.any(line => line.state is :retired) { return :on_retired_line }

  peak = Int(try lines.map(line => line.wear).max())
  gap = max(Int(report.options.endurance) / 16, 2 * Int(report.options.wear_step))
  for hole in holes(report, block.size, [:free]) {
    if block.rewrites is :often and peak - hole.peak >= gap { return :wearing_its_lines }
    if block.rewrites is :rarely and hole.least - peak >= 2 * gap { return :holding_fresh_lines }
  }

  none
}

// An index of the lines that can be allocated now. Each search returns a hole's first line.

import ./holes { Holes, closed, fits, is_cheapest, is_next, none_fits }
import ./options { Endurance }

pub type Space { pub readonly endurance: Endurance, by_wear: Holes, by_writes_left: Holes }
  claim @by_writes_left.line_count == @by_wear.line_count
  claim every line, wear in @by_wear.costs() {
    left = @by_writes_left.costs()[line]
    if wear == closed { left == closed } else { wear + left == @endurance }
  }

// Each line's wear, or `closed` if it isn't available.
pub spec fn Space.wear(self) -> [u32] { @by_wear.costs() }

// No line is available at first.
pub fn Space.new(line_count: Size, endurance: Endurance) -> Space {
  proved require line_count <= 1 << 55

  claim result.endurance == endurance and result.wear().size == line_count
  claim every wear in result.wear() { wear == closed }

  Space { endurance, by_wear: Holes.new(line_count), by_writes_left: Holes.new(line_count) }
}

pub fn Space.open(edit self, line: Size, wear: u32) {
  proved require line < @wear().size, wear <= @endurance

  claim @wear() == (old self).wear().with_item_at(line, wear) and @endurance == old @endurance

  @by_wear.open(line, wear)
  @by_writes_left.open(line, @endurance - wear)
}

pub fn Space.close(edit self, line: Size) {
  proved require line < @wear().size

  claim @wear() == (old self).wear().with_item_at(line, closed) and @endurance == old @endurance

  @by_wear.close(line)
  @by_writes_left.close(line)
}

// The hole with the lowest peak wear, if that's no more than `max_wear`.
pub fn Space.freshest(self, count: Size, max_wear: Int) -> Size? {
  require count > 0, max_wear <= @endurance

  claim if result is some(first) {
    any peak in 0..=max_wear { is_lowest(@wear(), first, count, peak) }
  } else {
    none_fits(@wear(), 0, @wear().size, count, max_wear + 1)
  }

  hole = try @by_wear.cheapest(count, below: max_wear + 1)
  hole.first
}

// The hole at `first` peaks at `peak`. No hole is lower, and no earlier one is as low.
pub spec fn is_lowest(wear: [u32], first: Int, count: Int, peak: Int) -> Bool {
  fits(wear, first, count, peak + 1)
    and none_fits(wear, 0, first, count, peak + 1)
    and none_fits(wear, 0, wear.size, count, peak)
}

// The hole whose freshest line is the most worn, if that has at least `min_wear`.
pub fn Space.most_worn(self, count: Size, min_wear: Size) -> Size? {
  require count > 0

  claim if result is some(first) { fits(@wear(), first, count, closed) }

  @by_writes_left.cheapest(count, below: @endurance - min_wear + 1)?.first
}

pub fn Space.next(self, from: Size, count: Size) -> Size? {
  require count > 0

  claim is_next(@wear(), from, count, result)

  @by_wear.next(from, count)
}

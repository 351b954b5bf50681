// An index of the lines that can be allocated now. Each search returns a hole's first line.

import ./holes { Holes }

pub type Space { endurance: Int, by_wear: Holes, by_writes_left: Holes }

// No line is available at first.
pub fn Space.new(line_count: Size, endurance: Int) -> Space {
  Space { endurance, by_wear: Holes.new(line_count), by_writes_left: Holes.new(line_count) }
}

pub fn Space.open(edit self, line: Int, wear: Int) {
  @by_wear.open(line, wear)
  @by_writes_left.open(line, @endurance - wear)
}

pub fn Space.close(edit self, line: Int) {
  @by_wear.close(line)
  @by_writes_left.close(line)
}

// The hole with the lowest peak wear, if that's no more than `max_wear`.
pub fn Space.freshest(self, count: Int, max_wear: Int) -> Int? {
  @by_wear.cheapest(count, below: max_wear + 1)?.first
}

// The hole whose freshest line is the most worn, if that has at least `min_wear`.
pub fn Space.most_worn(self, count: Int, min_wear: Int) -> Int? {
  @by_writes_left.cheapest(count, below: @endurance - min_wear + 1)?.first
}

pub fn Space.next(self, from: Int, count: Int) -> Int? { @by_wear.next(from, count) }

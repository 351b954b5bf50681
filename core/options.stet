// The settings that are chosen when a heap is formatted. Their ranges are those of the stored
// fields.

pub type Endurance = u32 where 1 <= it < 0xffff_ffff
pub type LineSize = u16 where it >= 1
pub type WearStep = u16 where it >= 1

pub data Options {
  endurance: Endurance,  // How many writes each byte is rated for.
  line_size: LineSize = 32,  // Wear is tracked, and blocks are placed, by lines of this many bytes.
  wear_step: WearStep = 64,  // A busy line's wear is recorded once in this many writes.
  rest: u16 = 16,  // Freed space rests until this many more bookkeeping records have been made.
}

// How many lines this many bytes cover.
pub fn Options.lines_for(self, size: Int) -> Int {
  require size >= 0

  claim (result - 1) * @line_size < size <= result * @line_size
  claim (result > 0) == (size > 0)

  size.ceil_div(@line_size)
}

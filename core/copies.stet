// The copies that a rolling block spreads its saves over. They lie end to end, and each is the
// block's bytes and then a tag.
//
// The current copy is the last in the opening run of equal tags. A save fills the copy after it,
// and then writes that copy's tag, which either joins the run or begins a new one:
//
//   7 7 [7] 6    7 7 7 [7]    [8] 7 7 7    8 [8] 7 7
//
// So a save counts only once all of its bytes are there, and a tag that a power cut has garbled
// picks the old copy or the new one. Any tags at all pick some copy.

import ../memory { Memory }
import ./device

pub data Copies { start: Size, size: Size, count: Size }
  where count >= 2 and start + count * (size + 1) <= 1 << 56

// Bytes to write in order, from an address on.
pub data Patch { address: Size, bytes: List<u8> }

// The copy that a save goes to, and the tag that makes it current. If the copy after it happens to
// have that tag too, which takes damage, that `stray` has to be given another one first.
data Turn { target: Size, tag: u8, stray: Size? }

// As many copies as fit in `room` bytes.
pub fn Copies.new(start: Size, size: Size, room: Size) -> Copies {
  proved require 2 * (size + 1) <= room and start + room <= 1 << 56

  claim result.start == start and result.size == size
  claim 0 <= start + room - result.end() <= size

  Copies { start, size, count: room / (size + 1) }
}

pub fn Copies.end(self) -> Size { @address_of(@count) }

// Where the block's bytes are now.
pub fn Copies.current_address(self) -> Size {
  claim @start <= result and result + @size < @end()

  @address_of(current(@read_tags()))
}

pub fn Copies.has_tag_at(self, address: Size) -> Bool {
  claim every index in 0..@count { result or @tag_address(index) != address }
  claim if result {
    @start <= address < @end() and (address + 1 - @start) % (@size + 1) == 0
  }

  @start <= address < @end() and (address - @start) % (@size + 1) == @size
}

// What the copies should hold for a new block, as if a round had just ended. Most of that is what's
// there already.
pub fn Copies.first_bytes(self, contents: [u8]) -> List<u8> {
  require contents.size == @size

  claim result.size == @end() - @start

  var bytes = device.load(@start, @end() - @start)
  for index in 1..@count { bytes[@tag_address(index) - @start] = bytes[@size] }
  bytes[@address_of(@count - 1) - @start..][..@size].copy_from(contents)
  bytes
}

// The writes that save `contents`. The block is as it was until the very last byte.
pub fn Copies.patches_for(self, contents: [u8]) -> List<Patch> {
  require contents.size == @size

  claim every patch in result {
    @start <= patch.address and patch.address + patch.bytes.size <= @end()
  }

  // The current copy is left alone.
  claim last Copies.read_tags(_) returned tags and every patch in result {
    patch.address + patch.bytes.size <= @address_of(current(tags))
      or patch.address > @tag_address(current(tags))
  }

  Turn { target, tag, stray } = next_turn(@read_tags())
  var patches = List<Patch>()
  if stray is some(index) {
    patches.push(Patch { address: @tag_address(index), bytes: [~tag] })
  }

  patches.push(Patch { address: @address_of(target), bytes: concat([contents, [tag]]) })
  patches
}

fn Copies.address_of(self, index: Size) -> Size {
  proved require index <= @count

  @start + index * (@size + 1)
}

fn Copies.tag_address(self, index: Size) -> Size {
  proved require index < @count

  @address_of(index) + @size
}

fn Copies.read_tags(self) -> List<u8> {
  claim result.size == @count

  List.filled_by(@count, index => Memory.read(@tag_address(index)))
}

fn current(tags: [u8]) -> Size {
  require not tags.is_empty()

  claim is_current(tags, result)

  (tags.find_where(tag => tag != tags[0]) else tags.size) - 1
}

spec fn is_current(tags: [u8], index: Int) -> Bool {
  0 <= index < tags.size
    and (every earlier in 0..=index { tags[earlier] == tags[0] })
    and (index + 1 == tags.size or tags[index + 1] != tags[0])
}

fn next_turn(tags: [u8]) -> Turn {
  require tags.size >= 2

  spec now = current(tags)

  // The copies take turns, so the one that's overwritten is never the current one.
  claim result.target == (now + 1) % tags.size and result.target != now

  // Whatever a power cut leaves in a tag, it picks the old copy or the new one.
  claim if result.stray is some(stray) {
    stray < tags.size and every torn: u8 { is_current(tags.with_item_at(stray, torn), now) }
  }

  claim every torn: u8 {
    is_current(tags_after(tags, result, torn), now)
      or is_current(tags_after(tags, result, torn), result.target)
  }

  claim is_current(tags_after(tags, result, result.tag), result.target)

  target = current(tags) + 1
  if target == tags.size { return Turn { target: 0, tag: tags[0] +% 1, stray: none } }
  Turn {
    target,
    tag: tags[0],
    stray: if tags.get(target + 1) == tags[0] { target + 1 } else { none },
  }
}

// The tags once a turn has left `last` in its target's.
spec fn tags_after(tags: [u8], turn: Turn, last: u8) -> [u8] {
  require turn.target < tags.size, (turn.stray else 0) < tags.size

  ready = if turn.stray is some(stray) { tags.with_item_at(stray, ~turn.tag) } else { tags }
  ready.with_item_at(turn.target, last)
}

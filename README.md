# wearheap

An allocator for byte-writable memory that wears out, such as a controller's EEPROM. It puts frequently rewritten blocks on the freshest lines, rests freed space, and appends its own bookkeeping through a rotating area. The heap outlives restarts and power cuts, and comes with a simulated memory.

Add it to a program with `stet add DIR local/wearheap`, where DIR is this folder.

```stet
import local/wearheap { Options, WearHeap }
import local/wearheap/memory { Memory, SimulatedMemory }

const liters = 1  // You choose each block's id, so you can find it after a restart.
const schedule = 2

fn main() {
  with Memory = SimulatedMemory.new(2048, endurance: 100_000) {
    var heap = WearHeap.open() catch :not_formatted {
      WearHeap.format(Options { endurance: 100_000 })
    }

    if not heap.has(liters) { heap.allocate(liters, u32(0).le_bytes(), :rolling) }
    if not heap.has(schedule) { heap.allocate(schedule, "lawn at 06:00", :rarely) }
    for count in 1..=50_000 { heap.write(liters, u32(count).le_bytes()) }

    // Do this now and then. Otherwise a block stays where it is until it wears a line out.
    report = heap.report()
    Console.print("{report}")
    for move in report.moves { heap.move(move.id) }

    Console.print("{heap.read(liters).load_le32(0)} liters")
  }
}
```
```text
33 lines of 32 bytes, rated for 100,000 writes
peak wear: 8,383 in the lines, 2 in the bookkeeping area
      0  910000000000000000000000000000000
         @r...............................
0 unworn to 9 peak; O often, @ rolling, r rarely, . free, ~ resting, x retired
move block 1: it's rewritten often, and fresher lines are free
50000 liters
```

| Call | What it does |
|-|-|
| `WearHeap.format(options)`, `WearHeap.open()` | Makes a heap, or opens the one that's there. There's nothing to close. |
| `allocate(id, contents, rewrites)` | Makes a block that will be rewritten `:often` or `:rarely`, or a `:rolling` one (see below). |
| `read(id)`, `read_into(id, edit out, offset)`, `has(id)` | Read a block, read a part of one, and say whether there is one. |
| `write(id, bytes, offset)` | Changes bytes in place. It's the cheapest way, but a power cut can tear those bytes, unless the block is rolling. |
| `replace(id, contents)` | Changes a whole block, to any size. A power cut leaves it all old or all new. |
| `free(id)` | Frees a block, whose lines then rest. |
| `report()` | Returns each line's wear and state, the blocks, and which of them should move. |
| `move(id)` | Moves a block, if that's still worthwhile and there's a hole for it, even a resting one. Returns whether it did. |
| `retire(line)` | Takes a line out of use. Lines that wear out or fail are retired for you. |
| `wipe()` | Sets what you've thrown away to zero, and returns the lines where it couldn't (see below). |

A call fails with a `Problem`, such as `:no_space`, or with `PowerLost`, after which you open the heap again. Use one heap at a time on a memory. For a device of your own, provide the three operations of the `Memory` port in memory.stet.

| Option | Default | Meaning |
|-|-|-|
| `endurance` | | The writes that each byte is rated for |
| `line_size` | 32 | The bytes in a line. A block takes whole lines. |
| `wear_step` | 64 | A busy line's wear is recorded once in this many writes. |
| `rest` | 16 | Freed space rests for this many bookkeeping records. |

## Getting rid of a secret
Freeing, replacing or moving a block leaves its old bytes in the memory, and so does a rolling block's save. No call clears them but `wipe`. So **free the secret, wipe, and check the answer:**

```stet
heap.free(network_key)
uncleared = heap.wipe()
if not uncleared.is_empty() { Console.print("Don't hand this chip on: see lines {uncleared}") }
```

A wipe sets all leftovers to zero. They are:
- every byte of a line that no block is on, even if it's resting or retired;
- the bytes of a block's lines that lie past its end, or past a rolling block's last copy;
- a rolling block's other copies.

No block moves, and each reads as before. A wipe costs one write's wear on each line that it has to clear, and writes nothing if there's nothing to clear.

The answer lists the lines that still have a leftover that isn't zero, in rising order. Each has a stuck byte or has used up its endurance, and is now retired. **Only an empty answer means that the leftovers are gone.** If the power fails, open the heap and wipe again. If the wipe fails with `journal_worn_out`, it couldn't keep its records, and the secret may still be there.

A wipe doesn't hide the ids and sizes in the bookkeeping. Nor does it change the tag that ends each of a rolling block's copies. Those tags count on from one byte that the block found in its hole, so free the rolling blocks too if a single byte matters.

## When to choose rolling
A rolling block spreads its saves over several copies in its own lines. You use the same calls, and only ever see one value. A save is a `write`, whole or partial, or a `replace` of the same size. A power cut leaves it all old or all new, and a refusal leaves it all old.

**Choose it for a small value that's saved all the time, such as a counter, or for any that's saved often and mustn't tear.** A copy costs the block's size plus one byte. The block takes the fewest lines that hold two copies, and uses as many as fit there. Each line's wear rises by one for each round of the copies.

| Size in bytes | Lines of 32 | Copies | The heap's life, against `:often` |
|-|-|-|-|
| 1 | 1 | 16 | 16 times |
| 4 | 1 | 6 | 6 times |
| 10 to 15 | 1 | 2 | twice |
| 16 to 20 | 2 | 3 | 1.5 times |
| 21 to 31 | 2 | 2 | the same |
| 32 | 3 | 2 | two thirds |

**It gains no life,** and only stops tearing, in these cases:
- The block is larger than about two thirds of a line. Its two copies then take about twice the lines, so rounding to lines may gain a little or lose a little. If you only change a small part of a long block, it loses life, since each copy's last line is worn too.
- The controller restarts for each save. The first save after a restart costs a record and one of wear, as with any block.
- The block is seldom saved. Use `:rarely` and `replace`, which doesn't tear either.

Memories from earlier versions open, and can take rolling blocks. Don't go back to an earlier version after that.

## What it gains and costs
demo/main.stet runs an irrigation controller with 4 KiB of memory. A counter at a fixed address wears out on day 70. On the heap, four rolling ones run for a year with weekly power cuts, and no byte has used 7% of its endurance. With nothing else in the heap and a restart each day, they last 18 years. As `:often` blocks they last three.

Bookkeeping adds a record of about nine bytes for every 64 rewrites of a counter, and its snapshots at most double that. A rolling counter writes a tag too, for about 2.1 bytes a save in all. A line's first write after a restart always needs a record, so a controller that restarts for each rewrite writes about 12 bytes each time, and not 1.2. Bookkeeping is given a large area, so that it wears slowly and never fills up: about 24 bytes for each line, which leaves 69 lines (2,208 bytes) of 4 KiB for blocks. Longer lines leave more bytes, but fewer places to rotate through. Each allocation and free adds a record too, so a load that's mostly those wears the bookkeeping area about as fast as the lines, and can wear it out first.

bench/main.stet times memories from 4 KiB to 8 MiB. Rewriting a counter takes 25 to 45 ns, saving a rolling one about 130 ns, and a free with an allocation 0.5 to 2 µs. A wipe reads all of the lines at least twice, and takes about 30 µs on 4 KiB and 0.1 s on 8 MiB. Opening 8 MiB takes about 20 ms, and under 0.1 s after 110,000 replaces of a 1 MiB block. The first record after a restart or a stuck bookkeeping byte takes some 30 µs more, to check that it can't complete an earlier one.

## Faults in the bookkeeping
The bookkeeping area lies between the lines and a label, which is the last 18 bytes. On 4 KiB it has 1,870 bytes.

**One flipped bit** in the area or the label changes nothing: `open` gives the same heap, and `format` still refuses. If the power was cut too, the interrupted call may count or not. The area's next record leaves the flip behind, but one in the label stays there. To format a memory again, zero all of its last four bytes.

Heavier damage may not be survived, and may not be noticed:
- Two bits in one record or snapshot can make `open` fail with `damaged`, or silently give an earlier heap. Blocks may then be lost or hold another's bytes, wear may be too low, and retired lines may come back.
- Two bits in the label can give `damaged`. In its last four bytes they give `not_formatted`, and the example above then erases the heap. A power cut at the very last write of `format` can leave the first of the two.
- Blocks' own contents have no check, so a bit that flips there is read back flipped. A flip among a rolling block's tags can make it read as another of its copies, which is zeros after a wipe. It still has its size, and takes a save.

**One stuck byte for each full 200 bytes** of the area is survived, which is nine on 4 KiB, wherever they lie and however full the heap is. So are any that are a third of the area apart, and usually many more. Beyond those limits, calls may fail with `journal_worn_out`, but blocks can still be read, and no change that succeeded is lost. The one known exception is the torn snapshot below. A call that was refused, or that `open` has shown not to count, never takes effect later, however many bytes are stuck and however often the power fails. A stuck byte in the label may make `format` fail. Stuck bytes do cost extra writes, so the area uses up its endurance sooner.

**A known limit: a torn snapshot can undo a later change.** It takes a power cut during a snapshot, stuck bytes that keep the torn snapshot in place, and then a flipped bit or a second cut that completes it. `open` then silently gives the heap as it was at the first cut. One cut, nine stuck bytes and one flipped bit are enough. On 4 KiB, with an endurance of 100,000:
1. Allocate "lawn at 06:00" as block 1 and "beds at 07:00" as block 2, both `:rarely`. The byte at 2,335 sticks.
2. Allocate "pots at 08:00" as block 3. The power is cut after 21 writes, and leaves 100 in the byte at 2,424. Open the heap.
3. The bytes from 2,336 to 2,343 stick. Free block 1, which succeeds.
4. The lowest bit at 2,424 flips. Open the heap, and block 1 is back. If step 3 retires a line instead, that line is free again.

## What's proved and what's tested
The proofs cover what the heap decides, such as which hole a block gets. **That the right bytes end up in the right place in the memory is only tested.** That includes a block reading as what you last wrote, and a write to one block or to the bookkeeping leaving other blocks alone.

**Proved:**
- **Retired lines.** If `retire` succeeds, its line is retired. While the heap is open, no call brings back a retired line or lowers a line's recorded wear. A block that's new or has moved is never given a retired line, and no two blocks share a line.
- **The freshest hole.** Whenever a frequently rewritten or rolling block is allocated or moves, it gets the free hole with the lowest recorded peak wear. Among equals, it gets the lowest address.
- **Resting space.** A call only fails with `no_space` if no line is resting and no hole fits. Otherwise, an allocation with a new id and some contents only fails if the bookkeeping or the power does. A rest lasts for `rest` records, unless all resting space is released. That it's only released when no free hole will do is only tested.
- **A write that changes nothing.** `write` and `replace` write nothing and record no wear, unless you give a new size or they find a byte that differs from yours. No call writes a byte that it has just found to be right already. Opening and reading write nothing.
- **A rolling block's saves.** Each copy ends with a byte, its tag, and the tags say which copy is current. A save is planned to stay in the block's lines and leave the current copy alone. Whatever a power cut leaves in a tag, the tags point to the old copy or the new one. A save never fails with `partly_written`. That a save is all or nothing is only tested, since it also depends on writing the tag last and reading the right copy. So is how many lines the block needs.
- **Wiping.** A wipe moves no block. Apart from its bookkeeping, it only writes zeros, and never over a tag or the bytes that it finds to be a block's contents. It then reads the lines back, and the answer is exactly those that still have a leftover that isn't zero, in rising order. Each of them is retired. That it clears all that it can, and that each block reads as before, with or without a power cut, is only tested.
- **Restarts.** The bookkeeping is a snapshot of the heap, and a record of each change since. An open heap only makes a change once its record is reported as stored. Given that snapshot and exactly those records, `open` gets back every block's place, and every line's wear, retirement and remaining rest. That they're kept safe in the memory, and that `open` finds all of them and no others, is only tested. So it isn't proved that a restart loses nothing, or that a call that failed stays undone.
- **Panics and hangs.** Whatever bytes the memory holds, `open` returns a heap or fails, and never panics or loops forever. Forged bookkeeping can still slow it, to seconds on 4 MiB. No index, sum or contract in the heap's code can fail, and allocating, writing, replacing, moving and wiping all come to an end.

The proofs assume that the memory's operations return. They don't show that an address is inside the memory, and the simulated one panics if it isn't. core/rules.stet states the rules of placement, and core/state.stet what each change does.

**Checked on every call:** every byte that's written is read back. Bookkeeping that's read back has to pass its checksum, with at most one bit mended in each frame. It has to add up to a heap that makes sense, and its last record has to be one that the heap could have made.

**Only tested:**
- tests/model.tests runs random calls, stuck bytes, flipped bits, power cuts and restarts, on blank and used memories and with extreme ids and options. Each call has to do exactly what the plain heap in tests/plain_heap.tests does. Apart from single cases, that's the only check that blocks keep their contents, that recorded wear is never too low, that only bad lines are retired, that only a wipe writes to them again, that the report lists the right moves, and that a move releases resting space just when it should. It also checks which hole a rarely rewritten block gets.
- tests/rolling.tests cuts the power at each write of a save, with each of the 256 values in the interrupted byte. It also scrambles a rolling block's lines, wears out a heap, and checks that a round costs one of wear, and that no byte has had more writes than were recorded. One heap, from an earlier version, gets 67 rolling blocks, nine stuck bytes and a flipped bit.
- tests/wipe.tests cuts the power at each write of a wipe, and wipes lines that are stuck, retired or worn out. The random calls above include wipes.
- tests/wear.tests measures extra writes and how evenly wear is spread, and checks that recorded wear stays within a step of the writes when calls are stopped partway.
- tests/moves.tests saves a counter by `replace` for most of a short life, beside 60 idle blocks and beside 67. slow/lifetime.stet, which is run by hand, wears out a whole heap with each number from 52 to 67, and each takes over six million saves.
- Surviving a flipped bit and stuck bytes is only tested. tests/decay.tests flips each bit of a small heap's bookkeeping, and opens a memory from the package's first version. tests/stuck.tests sticks nine bytes under 60 blocks.
- core/journal.tests cuts the power at each byte of more than a lap of bookkeeping, and tries a stuck byte at each position. It also draws stuck bytes up to the limit for the fullest snapshots, and aims flips at torn and stuck frames.
- That a call which didn't count stays undone is only tested. core/journal.tests wears bytes out as a record is written, and tries cuts that leave whatever an earlier call wanted in a byte. tests/uncounted.tests has cases on whole heaps.
- core/books.tests formats over an old heap, with a run of stuck bytes all round its bookkeeping. It also opens 8 MiB whose bookkeeping is full of changes to long blocks, within a time limit. slow/long_block.stet, which is run by hand, times `open` after up to 110,000 real replaces of 1 MiB.
- core/layout.tests and core/encoding.tests check that the options read back with any one bit flipped, and that the bookkeeping area has room for the largest snapshot.

# wearheap

An allocator for byte-writable memory that wears out, such as a controller's EEPROM. It puts frequently rewritten blocks on the freshest lines, rests freed space, and appends its own bookkeeping through a rotating area. The heap outlives restarts and power cuts, and comes with a simulated memory.

Add it to a program with `stet add DIR local/wearheap`, where DIR is this folder.

```stet
import local/wearheap { Options, WearHeap }
import local/wearheap/memory { Memory, SimulatedMemory }

const liters = 1  // You choose each block's id, so you can find it after a restart.
const schedule = 2

fn main() {
  with Memory = SimulatedMemory.new(2048, endurance: 100_000) {
    var heap = WearHeap.open() catch :not_formatted {
      WearHeap.format(Options { endurance: 100_000 })
    }

    if not heap.has(liters) { heap.allocate(liters, u32(0).le_bytes(), :often) }
    if not heap.has(schedule) { heap.allocate(schedule, "lawn at 06:00", :rarely) }
    for count in 1..=20_000 { heap.write(liters, u32(count).le_bytes()) }

    // Do this now and then. Otherwise a block stays where it is until it wears a line out.
    report = heap.report()
    Console.print("{report}")
    for move in report.moves { heap.move(move.id) }

    Console.print("{heap.read(liters).load_le32(0)} liters")
  }
}
```
```text
33 lines of 32 bytes, rated for 100,000 writes
peak wear: 20,031 in the lines, 4 in the bookkeeping area
      0  910000000000000000000000000000000
         Or...............................
0 unworn to 9 peak; O often, r rarely, . free, ~ resting, x retired
move block 1: it's rewritten often, and fresher lines are free
20000 liters
```

| Call | What it does |
|-|-|
| `WearHeap.format(options)`, `WearHeap.open()` | Makes a heap, or opens the one that's there. There's nothing to close. |
| `allocate(id, contents, rewrites)` | Makes a block that will be rewritten `:often` or `:rarely`. |
| `read(id)`, `read_into(id, edit out, offset)`, `has(id)` | Read a block, read a part of one, and say whether there is one. |
| `write(id, bytes, offset)` | Changes bytes in place. It's the cheapest way, but a power cut can tear those bytes. |
| `replace(id, contents)` | Changes a whole block, to any size. A power cut leaves it all old or all new. |
| `free(id)` | Frees a block, whose lines then rest. |
| `report()` | Returns each line's wear and state, the blocks, and which of them should move. |
| `move(id)` | Moves a block, if that's still worthwhile. |
| `retire(line)` | Takes a line out of use. Lines that wear out or fail are retired for you. |

A call fails with a `Problem`, such as `:no_space`, or with `PowerLost`, after which you open the heap again. Use one heap at a time on a memory. For a device of your own, provide the three operations of the `Memory` port in memory.stet.

| Option | Default | Meaning |
|-|-|-|
| `endurance` | | The writes that each byte is rated for |
| `line_size` | 32 | The bytes in a line. A block takes whole lines. |
| `wear_step` | 64 | A busy line's wear is recorded once in this many writes. |
| `rest` | 16 | Freed space rests for this many bookkeeping records. |

## What it gains and costs
demo/main.stet runs an irrigation controller with 4 KiB of memory. A counter at a fixed address wears out on day 70. On the heap, four of them run for a year, and no byte has used 40% of its endurance.

Bookkeeping adds a record of about nine bytes for every 64 rewrites of a counter, and its snapshots at most double that. It's given a large area, so that it wears slowly and never fills up: about 24 bytes for each line, which leaves 69 lines (2,208 bytes) of 4 KiB for blocks. Longer lines leave more bytes, but fewer places to rotate through. Each allocation and free adds a record too, so a load that's mostly those wears the bookkeeping area about as fast as the lines, and can wear it out first.

bench/main.stet times memories from 4 KiB to 8 MiB. Rewriting a counter takes 25 to 45 ns, and a free with an allocation 0.5 to 2 µs.

## What's proved and what's tested
**Proved:**
- The heap only writes a byte if it found a different value there when it last read it.
- Opening a heap and reading a block write nothing.
- While a heap is open, no change to its ledger lowers a line's recorded wear or brings back a retired line. That a restart keeps both is only tested.

**Checked on every call:** a block is only placed on lines that are free and not retired. Bookkeeping that's read back has to pass its checksum and the same check. Every byte that's written is read back. Indexes and sums keep their run-time guards.

**Only tested:**
- tests/model.tests runs random calls, stuck bytes, power cuts and restarts against a plain model. It checks that a frequently rewritten block gets the lowest peak wear, that resting space is released before a refusal, that a write that changes nothing makes no bookkeeping either, that blocks keep their contents, that recorded wear is never too low, and that the report lists the right moves.
- tests/wear.tests measures extra writes and how evenly wear is spread.
- core/journal.tests cuts the power at each byte of more than a lap of bookkeeping, and tries a stuck byte at each position.

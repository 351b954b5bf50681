# wearheap

wearheap is an allocator for byte-writable memory that wears out, such as a controller's EEPROM. A counter that's saved at one address each minute can ruin that address in ten weeks. This package keeps your values as numbered blocks, and spreads their writes over the whole memory, so that it lasts for years. The blocks outlive restarts and power cuts. A simulated memory comes with it, so you can try it without a device.

## The words that this page uses
- A **line** is a run of 32 bytes, unless you choose another size. The heap counts each line's writes, which are its **wear**. The **endurance** is how many writes each byte is rated for.
- A **block** holds one of your values, on one or more adjacent lines. You give it an id from 0 to 65,535, and at least one byte.
- A **hole** is a run of free lines that's long enough for a block. A block that's rewritten often gets the freshest one.
- A line **rests** for a while after its block has left it, so that the same spot isn't used again at once. A line that's **retired** is never given to a block again.
- The **bookkeeping** is what the heap stores about itself. It's a **snapshot**, which describes every block and line, and then a **record** of each change since. Both are written round and round an area of their own, so that they wear it evenly.
- A byte is **stuck** if it no longer takes a write. A write is **torn** if a power cut leaves only a part of it.

## Keep a counter and a schedule
Make a program beside this folder, which is called wearheap here, and add the package to it. That takes a few minutes the first time, since it checks the package's proofs.

```sh
stet new meter tool empty
cd meter
stet add ../wearheap local/wearheap
```

Put this in src/main.stet, and run it with `stet run`.

```stet
import local/wearheap { Options, WearHeap }
import local/wearheap/memory { Memory, SimulatedMemory }

const liters = 1  // You choose each block's id, so you can find it after a restart.
const schedule = 2

fn main() {
  with Memory = SimulatedMemory.new(2048, endurance: 100_000) {
    var heap = WearHeap.open() catch :not_formatted {
      WearHeap.format(Options { endurance: 100_000 })
    }

    if not heap.has(liters) { heap.allocate(liters, u32(0).le_bytes(), :rolling) }
    if not heap.has(schedule) { heap.allocate(schedule, "lawn at 06:00", :rarely) }
    for count in 1..=50_000 { heap.write(liters, u32(count).le_bytes()) }

    // Do this now and then. Otherwise a block stays where it is until it wears a line out.
    report = heap.report()
    Console.print("{report}")
    for move in report.moves { heap.move(move.id) }

    Console.print("{heap.read(liters).load_le32(0)} liters")
  }
}
```

It prints the wear map, which has a digit for each line's wear above a symbol for its state. Then come the blocks that should move, and the count.

```text
33 lines of 32 bytes, rated for 100,000 writes
peak wear: 8,383 in the lines, 2 in the bookkeeping area
      0  910000000000000000000000000000000
         @r...............................
0 unworn to 9 peak; O often, @ rolling, r rarely, . free, ~ resting, x retired
move block 1: it's rewritten often, and fresher lines are free
50000 liters
```

## The calls
| Call | What it does |
|-|-|
| `WearHeap.format(options)`, `WearHeap.open()` | Makes a heap, or opens the one that's there. There's nothing to close. |
| `allocate(id, contents, rewrites)` | Makes a block that will be rewritten `:often` or `:rarely`, or a `:rolling` one (see below). |
| `read(id)`, `read_into(id, edit out, offset)`, `has(id)` | Read a block, read a part of one, and say whether there is one. |
| `write(id, bytes, offset)` | Changes bytes in place. It's the cheapest way, but a power cut can tear those bytes, unless the block is rolling. |
| `replace(id, contents)` | Changes a whole block, to any size. A power cut leaves it all old or all new. |
| `free(id)` | Frees a block, whose lines then rest. |
| `report()` | Returns each line's wear and state, the blocks, and which of them should move. |
| `move(id)` | Moves a block, if that's still worthwhile and there's a hole for it, even a resting one. Returns whether it did. |
| `retire(line)` | Takes a line out of use. Lines that wear out or fail are retired for you. |
| `wipe()` | Sets what you've thrown away to zero, and returns the lines where it couldn't (see below). |

A call fails with a `Problem`, such as `:no_space`, or with `PowerLost`, after which you open the heap again. For a device of your own, provide the three operations of the `Memory` port in memory.stet.

- **Use one heap at a time on a memory.** Nothing checks that. Two would give one block another's bytes, with no error.
- **Blocks aren't moved to make room.** So a request can fail with `no_space` while scattered lines are free.
- **A stuck byte can tear a `write` with no power cut,** if the block isn't rolling and can't be moved, as in a full heap. The call then fails with `partly_written`. Writing 256 over 255 that way can leave a count of 0.

These options are chosen when the heap is formatted.

| Option | Default | Meaning |
|-|-|-|
| `endurance` | | Each byte is rated for this many writes. |
| `line_size` | 32 | A line has this many bytes. |
| `wear_step` | 64 | A busy line's wear is recorded in advance, once in this many writes. |
| `rest` | 16 | Freed space rests for this many bookkeeping records. |

## When to choose rolling
A rolling block spreads its saves over several copies in its own lines. You use the same calls, and only ever see one value. A save is a `write`, whole or partial, or a `replace` of the same size. A power cut leaves it all old or all new, and a refusal leaves it all old.

**Choose it for a small value that's saved all the time, such as a counter, or for any that's saved often and mustn't tear.** A copy costs the block's size plus one byte, its tag, which says whether it's the current one. The block takes the fewest lines that hold two copies, and uses as many as fit there. A round is one save to each copy, and it only adds one to each line's wear.

| Size in bytes | Lines of 32 | Copies | The heap's life, against `:often` |
|-|-|-|-|
| 1 | 1 | 16 | 16 times |
| 4 | 1 | 6 | 6 times |
| 10 to 15 | 1 | 2 | twice |
| 16 to 20 | 2 | 3 | 1.5 times |
| 21 to 31 | 2 | 2 | the same |
| 32 | 3 | 2 | two thirds |

**It gains no life,** and only stops tearing, in these cases:
- The block is larger than about two thirds of a line. Its two copies then take about twice the lines, so rounding to lines may gain a little or lose a little. If you only change a small part of a long block, it loses life, since each copy's last line is worn too.
- The controller restarts for each save. The first save after a restart costs a record and one of wear, as with any block.
- The block is seldom saved. Use `:rarely` and `replace`, which doesn't tear either.

**Give a busy field its own block.** A long block has to move whole, and its busiest line decides when. So it can end the heap while most lines are unworn, whether it's rolling or `:often`. On 4 KiB with nightly moves, a count inside a 320-byte rolling block ends the heap after about 600,000 saves. In a rolling block of its own, it takes 40 million.

Memories from earlier versions open, and can take rolling blocks. Don't go back to an earlier version after that.

## Getting rid of a secret
Freeing, replacing or moving a block leaves its old bytes in the memory, and so does a rolling block's save. No call clears them but `wipe`. So **free the secret, wipe, and check the answer:**

```stet
heap.free(network_key)
uncleared = heap.wipe()
if not uncleared.is_empty() { Console.print("Don't hand this chip on: see lines {uncleared}") }
```

A wipe sets all **leftovers** to zero. They are:
- every byte of a line that no block is on, even if it's resting or retired;
- the bytes of a block's lines that lie past its end, or past a rolling block's last copy;
- a rolling block's other copies.

No block moves, and each reads as before. A wipe costs one write's wear on each line that it has to clear, and writes nothing if there's nothing to clear.

The answer lists the lines that still have a leftover that isn't zero, in rising order. Each has a stuck byte or has used up its endurance, and is now retired. **Only an empty answer means that the leftovers are gone.** If the power fails, open the heap and wipe again. If the wipe fails with `journal_worn_out`, it couldn't keep its records, and the secret may still be there.

These can also keep a secret:
- **Formatting again keeps old secrets until a wipe.** The new heap has no blocks, but its lines still hold the old bytes. So wipe after you format.
- **Once the bookkeeping is worn out, a secret that's still a block can't be removed.** Freeing it fails with `journal_worn_out`, and so does a write over it whose wear has to be recorded. A wipe can still give an empty answer, since a block isn't a leftover.
- **A line that has used up its endurance keeps its leftovers for good,** even in bytes that were only written once. A wipe lists it, and doesn't write to it. Such lines are common unless you make the report's moves. After four years of one `:often` counter a wipe listed 21, and with nightly moves it listed none.

A wipe doesn't hide the ids and sizes in the bookkeeping. Nor does it change the tag that ends each of a rolling block's copies. Those tags count on from one byte that the block found in its hole, so free the rolling blocks too if a single byte matters.

## What it gains and costs
demo/main.stet runs an irrigation controller with 4 KiB of memory. A counter at a fixed address wears out on day 70. On the heap, four rolling ones run for a year with weekly power cuts, and no byte has used 7% of its endurance. With nothing else in the heap and a restart each day, they last 18 years. As `:often` blocks they last three.

Bookkeeping adds a record of about nine bytes for every 64 rewrites of a counter, and its snapshots at most double that. A rolling counter writes a tag too, for about 2.1 bytes a save in all. A line's first write after a restart always needs a record, so a controller that restarts for each rewrite writes about 12 bytes each time, and not 1.2. Bookkeeping is given a large area, so that it wears slowly and never fills up: about 24 bytes for each line, which leaves 69 lines (2,208 bytes) of 4 KiB for blocks. Longer lines leave more bytes, but fewer places to rotate through. Each allocation and free adds a record too, so a load that's mostly those wears the bookkeeping area about as fast as the lines, and can wear it out first.

bench/main.stet times memories from 4 KiB to 8 MiB. Rewriting a counter takes 25 to 45 ns, saving a rolling one about 130 ns, and a free with an allocation 0.5 to 2 µs. A wipe reads all of the lines at least twice, and takes about 30 µs on 4 KiB and 0.1 s on 8 MiB. Opening 8 MiB takes about 20 ms, and under 0.1 s after 110,000 replaces of a 1 MiB block. Stuck bookkeeping bytes can slow that to a few seconds, but no number of saves makes it longer, whatever their size. The first record after a restart or a stuck bookkeeping byte takes some 30 µs more, to check that it can't complete an earlier one. A badly damaged chip is slow too: with every 200th byte of its lines stuck, 8 MiB takes about 8 s to refuse a block of 1 MiB.

## Faults in the bookkeeping
The bookkeeping area lies between the lines and a label, which is the last 18 bytes and holds the options. On 4 KiB the area has 1,870 bytes.

`format` refuses a memory that holds a heap, since that would forget its wear. To format one again, zero all of its last four bytes. The new heap then takes no blocks, wear or retired lines from the old one, even where bytes are stuck.

**One flipped bit** in the area or the label changes nothing: `open` gives the same heap, and `format` still refuses. The one known exception is the torn snapshot below. If the power was cut too, the interrupted call may count or not. The area's next record leaves the flip behind, but one in the label stays there.

Heavier damage may not be survived, and may not be noticed:
- Two bits in one record or snapshot can make `open` fail with `damaged`, or silently give an earlier heap. Blocks may then be lost or hold another's bytes, wear may be too low, and retired lines may come back.
- Two bits in the label can give `damaged`. In its last four bytes they give `not_formatted`, and the example above then erases the heap. A power cut at the very last write of `format` can leave the first of the two.
- Blocks' own contents have no check, so a bit that flips there is read back flipped. A flip among a rolling block's tags can make it read as another of its copies, which is zeros after a wipe. It still has its size, and takes a save.

**One stuck byte for each full 200 bytes** of the area is survived, which is nine on 4 KiB, wherever they lie and however full the heap is. So are any that are a third of the area apart, and usually many more. Beyond those limits, calls may fail with `journal_worn_out`, but blocks can still be read, and no change that succeeded is lost. The one known exception is the torn snapshot below. A call that was refused, or that `open` has shown not to count, never takes effect later, however many bytes are stuck and however often the power fails. A stuck byte in the label may make `format` fail. Stuck bytes do cost extra writes, so the area uses up its endurance sooner.

**A known limit: a torn snapshot can undo a later change.** It takes a power cut during a snapshot, stuck bytes that keep the torn snapshot in place, and then a flipped bit or a second cut that completes it. `open` then silently gives the heap as it was at the first cut, so a block can be lost or come back, wear can be too low, and a retired line can be used again. One cut, nine stuck bytes and one flipped bit are enough. On 4 KiB, with an endurance of 100,000:
1. Allocate "lawn at 06:00" as block 1 and "beds at 07:00" as block 2, both `:rarely`. The byte at 2,335 sticks.
2. Allocate "pots at 08:00" as block 3. The power is cut after 21 writes, and leaves 100 in the byte at 2,424. Open the heap.
3. The bytes from 2,336 to 2,343 stick. Free block 1, which succeeds.
4. The lowest bit at 2,424 flips. Open the heap, and block 1 is back. If step 3 retires a line instead, that line is free again.

## What's proved and what's tested
The proofs cover what the heap decides, such as which hole a block gets. **That the right bytes end up in the right place in the memory is only tested.** That includes a block reading as what you last wrote, and a write to one block or to the bookkeeping leaving other blocks alone.

**Proved:**
- **Retired lines.** If `retire` succeeds, its line is retired. While the heap is open, no call brings back a retired line or lowers a line's recorded wear. A block that's new or has moved is never given a retired line, and no two blocks share a line.
- **The freshest hole.** Whenever a frequently rewritten or rolling block is allocated or moves, it gets the free hole with the lowest recorded peak wear. Among equals, it gets the lowest address.
- **Resting space.** A call only fails with `no_space` if no line is resting and no hole fits. Otherwise, an allocation with a new id and some contents only fails if the bookkeeping or the power does. A rest lasts for `rest` records, unless all resting space is released. That it's only released when no free hole will do is only tested.
- **A write that changes nothing.** `write` and `replace` write nothing and record no wear, unless you give a new size or they find a byte that differs from yours. No call writes a byte that it has just found to be right already. Opening and reading write nothing.
- **A rolling block's saves.** A save is planned to stay in the block's lines and leave the current copy alone. Whatever a power cut leaves in a tag, the tags point to the old copy or the new one. A save never fails with `partly_written`. That a save is all or nothing is only tested, since it also depends on writing the tag last and reading the right copy. So is how many lines the block needs.
- **Wiping.** A wipe moves no block. Apart from its bookkeeping, it only writes zeros, and never over a tag or the bytes that it finds to be a block's contents. It then reads the lines back, and the answer is exactly those that still have a leftover that isn't zero, in rising order. Each of them is retired. That it clears all that it can, and that each block reads as before, with or without a power cut, is only tested.
- **Restarts.** An open heap only makes a change once its record is reported as stored. Given a snapshot and exactly the records since, `open` gets back every block's place, and every line's wear, retirement and remaining rest. That they're kept safe in the memory, and that `open` finds all of them and no others, is only tested. So it isn't proved that a restart loses nothing, or that a call that failed stays undone.
- **Panics and hangs.** Whatever bytes the memory holds, `open` returns a heap or fails, and never panics or loops forever. Forged bookkeeping can still slow it, to seconds on 4 MiB. No index, sum or contract in the heap's code can fail, and allocating, writing, replacing, moving and wiping all come to an end.

The proofs assume that the memory's operations return. They don't show that an address is inside the memory, and the simulated one panics if it isn't. core/rules.stet states the rules of placement, and core/state.stet what each change does.

**Checked on every call:** every byte that's written is read back. Bookkeeping that's read back has to pass its checksum, with at most one bit mended in each record or snapshot. It has to add up to a heap that makes sense, and its last record has to be one that the heap could have made.

**Only tested:** Most of these rules are checked by random calls, with stuck bytes, flipped bits, power cuts and restarts, on blank and used memories and with extreme ids and options. Each call has to do exactly what a slow, plain heap does. The list says what else is tried.
- **A block holds what you last wrote,** whatever is moved, retired or restarted. Memories from two earlier versions are opened too.
- **A rolling block's save is all or nothing.** The power is cut at each write of a save, with each of the 256 values in the interrupted byte, and a block's lines are scrambled.
- **A wipe clears all that it can, and changes no block.** The power is cut at each of its writes, and it's given lines that are stuck, retired or worn out.
- **Recorded wear is never too low, and at most a step too high** apart from restarts. It's compared with each byte's real writes, also when calls are stopped partway. A rolling block's round has to cost one of wear.
- **Only bad lines are retired,** and only a wipe writes to them again.
- **A rarely rewritten block is given the next hole,** and resting space is released just when it should be.
- **The report lists the right moves, and `move` makes them.** With nightly moves, a counter beside 60 or 67 idle blocks lasts for most of a short life. Whole lives beside 52 to 67 of them are run by hand, and each takes over six million saves.
- **Extra writes stay few, and wear is spread evenly.** Both are measured for typical loads, and for the bookkeeping area.
- **A restart loses nothing.** The power is cut at each byte of more than a lap of bookkeeping. The area is checked to have room for the largest snapshot.
- **One flipped bit changes nothing,** apart from the known limit. Each bit of a small heap's bookkeeping and label is flipped, and flips are aimed at torn and stuck records and snapshots.
- **Stuck bookkeeping bytes within the limit are survived.** One is tried at each position, and as many as the limit allows are drawn for the fullest snapshots. Nine are stuck under 60 blocks, and under 67 rolling ones.
- **A call that didn't count stays undone.** Bytes wear out as a record is written, and power cuts leave whatever an earlier call wanted in a byte.
- **Formatting again takes nothing from the old bookkeeping.** A run of stuck bytes is tried all round the area.
- **`open` is quick.** It has a time limit on 8 MiB whose bookkeeping is full of changes to long blocks. It's also timed by hand, after up to 110,000 real replaces of 1 MiB.

To run the proofs, use `stet prove --thorough` in this folder, and for the tests, `stet test --thorough`. The two programs that are run by hand are in slow/, and each says how.

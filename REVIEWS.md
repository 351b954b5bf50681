# Reviews

## 2027-01-08, at 3ad209b
Two bugs. Both are rare, and both give a wrong answer with no warning.

**Tried.** About 46,000 random lives of up to 1,500 calls, through a `Memory` of my own, in which a power cut can leave any value in its byte. They had extreme options and ids, stuck bytes within and beyond the limit, a lasting flipped bit, and chips that wear out at or before their rating. After each call I compared the blocks, the real wear, a wipe's answer and a fresh `open`. Ten lives failed, in the two ways below. I also ran README.md's example from another project, the wipe ticket's four years, the 18-year life, and 8 MiB with lines of 1, 32 and 65,535 bytes. Nothing panicked, and the slowest call was an `open` of 2.4 s, on 8 MiB with one bookkeeping byte in 200 stuck.

Each input below uses `SimulatedMemory.new(4096, endurance: 100_000)` and `Options { endurance: 100_000 }`. Counts are four bytes, lowest first.

### Bug 1: a refused call takes effect after a restart, and a later write that succeeded is lost
The bookkeeping area wears out before its rating, and the power never fails.
1. Before formatting, `weaken(address, endurance: 22)` each address in `2208..4078`.
2. Format, and allocate block 276, rarely, with the count 0.
3. Replace it with the counts 1 to 3,040, which all succeed.
4. Replace it with 3,041. That fails with `journal_worn_out`, and the block reads 3,040.
5. `write` the count 1,000,000. That succeeds, and the block reads 1,000,000.
6. Open the heap again, and read the block.

**Right:** 1,000,000. No number of stuck bookkeeping bytes loses a change that succeeded (NOTES.md's rules 5 and 9, and README.md).

**Seen:** 3,041, the value that was refused. An endurance of 23 with id 297, or 24 with id 348, does the same. Those were 3 of 20,000 such runs. In the random lives on weak chips, 9 of 20,000 had a refused record count after a restart, among them a `free` whose block was then gone.

### Bug 2: a power cut in one call frees or changes another block
It takes one stuck bookkeeping byte, where nine are allowed, and two power cuts.
1. Format. Allocate "lawn at 06:00" as block 251, and then "beds at 07:00" as block 243, both rarely.
2. `weaken(2336, endurance: 0)` and `cut_power_after(20)`. `free(251)` fails with `PowerLost`.
3. Restore the power and open. Block 251 is there, and reads "lawn at 06:00", so the free didn't count.
4. `cut_power_after(2)`. `free(243)` fails with `PowerLost`. Restore the power and open.

**Right:** block 251 still reads "lawn at 06:00". A power cut can only affect what was being written (rule 5).

**Seen:** block 251 is gone, and block 243 is still there.

A wipe can do it too, though it must never change what a block reads as, even if the power fails (rule 12, and the ticket's second "must hold"):
1. Format. Allocate "lawn at 06:00" as block 1, rarely, and the count 0 as block 2, often. Replace block 2 with 1 to 5, and then write 6 to 9.
2. `weaken(2443, endurance: 0)` and `cut_power_after(40)`. Replacing block 1 with "lawn at 07:30" fails with `PowerLost`.
3. Restore the power and open. Block 1 reads "lawn at 06:00".
4. `cut_power_after(2)`. `wipe()` fails with `PowerLost`. Restore the power, and let the interrupted byte keep the value that it had, as the `Memory` port allows: `Memory.write(2436, 1)`. Open.

**Right:** block 1 reads "lawn at 06:00". **Seen:** "lawn at 07:30". A `write` to block 2 in place of the wipe does the same.

### For the owner to decide
README.md or NOTES.md names each of these gaps. I tried them, and each could hurt a user.
- **A worn-out line keeps a secret for good.** A 26-byte key was freed, and a four-byte `:often` counter took its line and was written 100,000 times. The wipe listed the line, and left the key's last 22 bytes, though each of them had had just one write. Such lines are common without moves: after four years of one counter, a wipe listed 21. With daily moves it listed none. Should a wipe try the zeros anyway, at the cost of rule 6?
- **Once the bookkeeping is worn out, a secret can't be removed.** With the whole area stuck, `free` and a `write` over the PIN both fail with `journal_worn_out`. A wipe then returns no lines, since the PIN is still a block. That's just when a controller goes back for repair.
- **After a wipe, one flipped tag bit makes a rolling counter read 0.** A new counter that held 500 did so for each of its six tags, with no error.
- **One byte of a secret can outlast an empty answer,** in the tags of a rolling block that took its line. The "4" of "PIN 4711" did.
- **Two flipped bits can lose blocks silently.** Allocate block 1, retire line 1, allocate block 2, and flip the two low bits of byte 2,310. `open` succeeds, with block 2 gone and line 1 free again. The same in byte 4,095 gives `not_formatted`, on which README.md's example erases the heap.
- **In a full heap, a stuck byte tears an `:often` block with no power cut.** Writing 256 over 255 with byte 1 stuck fails with `partly_written`, and the block reads 0.

## 2027-01-08, at f520cb8
Three more bugs, numbered on from the two above, which are still open. None of the three loses data. The first cuts the heap's life to a seventh, with no warning.

**Tried.** The last review compared contents after each call, so I looked at whole lives, times and formatting.
- About 230 heaps on 4 KiB were run until they wore out. They had blocks of 4 to 1,000 bytes, up to 67 idle ones, saves by `write` or `replace`, restarts, and up to 80 stuck bookkeeping bytes. README.md's table of rolling lives holds, and 25 stuck bytes cost one counter no life.
- I timed long histories, large blocks and fragmented heaps, on up to 8 MiB.
- 7,500 random lives had 9 million calls and 2.7 million power cuts, with no stuck bytes. Each began on zeros, 255s or noise, and was formatted four times with new options, through power cuts. Some carried on after a cut without opening again. None failed.

Each input below has an endurance of 100,000 in both the `SimulatedMemory` and the `Options`, which are otherwise the defaults. Counts are four bytes, lowest first.

### Bug 3: the report never lists a move, and the heap wears out with 60 of its 69 lines written once
A counter is saved each minute by `replace`, and README.md's upkeep is done each night. There are no faults.
1. Format 4,096 bytes. Allocate the count 0 as block 0, often, and then "lawn at 06:00" as blocks 1 to 60, rarely.
2. Replace block 0 with 1, 2, 3 and so on.
3. After every 1,440th, run `for move in heap.report().moves { heap.move(move.id) }`.

**Right:** the report lists the idle blocks, and the heap takes over 6 million saves. SPEC.md says that it shows which blocks should be moved. With the upkeep after every 1,439th save, it lists 420 moves, and the first save to fail is 6,260,954, after almost 12 years.

**Seen:** every report's list is empty, and save 899,710 fails with `no_space`, on day 625. Nine lines are then worn out or nearly so, and the other 60 have a wear of 1. NOTES.md lets a worthwhile move wait for rests to end, but here it waits for the heap's whole life.

A weekly upkeep or a daily restart doesn't help. With 20-byte idle blocks, 11 of the 16 heaps that had from 52 to 67 of them lost over half of their life. So did four counters beside 53, 57, 60 or 61.

### Bug 4: `open` takes two minutes on a healthy heap
1. Format 8 MiB. Allocate 1 MiB of 7s as block 1, rarely.
2. Replace it 110,000 times, with a new count in its first four bytes. That's one save a minute for 76 days, and takes about six minutes here.
3. Open the heap again.

**Right:** a few seconds at most. The heap has one block, and opens in 0.04 s after ten saves. README.md and NOTES.md only warn of a slow `open` on forged bookkeeping, and README.md puts that at seconds.

**Seen:** 124 s, and the block then reads rightly. It took 11 s after 10,000 saves, and 67 s after 60,000. A block of 64 KiB takes 7 s after 100,000, and one of 128 KiB on 1 MiB takes up to 2 s.

### Bug 5: an allocation that meets many stuck bytes records wear that never happened
This one is minor, and takes a badly damaged chip.
1. On 1 MiB, `weaken(address, endurance: 0)` every 200th address in `0..400_000`, and format.
2. Allocate 131,072 bytes of 7 as block 1, rarely, which succeeds.

**Right:** no line's recorded wear is over 64. No byte in the lines has had more than one write, and there's been no restart. NOTES.md says that a line's wear goes up by one for each write that changes it, and is recorded up to a wear step in advance.

**Seen:** the report's peak wear is 703. On 8 MiB, with such bytes in `0..4_000_000`, a request for 1 MiB takes 8 s to be refused, and leaves a peak of 5,247.

### For the owner to decide
These are named gaps that the last review didn't list.
- **A long block with one busy field ends the heap while most lines are unworn.** On 4 KiB, a 320-byte rolling block had a count written to its first four bytes, with daily moves. Save 599,937 failed with `no_space`. Seven scattered lines were retired, and the other 62 had a wear of at most 1. A 1,000-byte `:often` block failed at save 671,302, with a tenth of the lines' endurance used. Should README.md say to give a busy field its own block?
- **Two heaps on one memory give one block another's bytes, with no error.** With `a = format` and `b = open`, `a` allocates "PIN 4711" as block 1, and `b` allocates "lawn at 06:00" as block 2. `a` then reads block 1 as "lawn at ", and after a restart it's gone. README.md says to use one at a time, but nothing checks that.
- **Formatting again looks like a factory reset, and keeps the secrets.** After the last four bytes were zeroed and the memory was formatted, the heap was empty, and address 0 still held "PIN 4711". README.md's section on secrets doesn't mention formatting.

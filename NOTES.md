# Notes

## Rules that must always hold
1. A retired line is never allocated again, even after a restart.
2. A frequently rewritten block, which a rolling one is too, gets the fitting hole with the lowest recorded peak wear.
3. Freed space rests before it's reused, but it's released before any request is refused for lack of space.
4. A write that changes nothing causes no wear.
5. A block holds what I last wrote to it, whatever is moved, retired or restarted. A power cut can only affect the bytes that I was writing.
6. No byte of a line has had more writes than the line's recorded wear, however often the power fails. So my data is never on a byte that's past its endurance.
7. Extra writes stay few, and the bookkeeping has no hot spot.
8. One flipped bit in the bookkeeping never loses a block, gives it another's bytes, lowers recorded wear or brings back a retired line.
9. Stuck bookkeeping bytes within the limit in README.md never end my heap, and no number of them loses a change that succeeded.
10. A rolling block always holds my last save that succeeded, or else all of one that a power cut interrupted.
11. After a wipe returns, a line has a leftover that isn't zero exactly when it's in the answer.
12. A wipe never changes what a block reads as, even if the power fails.
13. A call that was refused, or that an open has shown not to count, never takes effect later, whatever bookkeeping bytes are stuck and however often the power fails.
14. Resting space never keeps a worthwhile move off the report, or stops it from being made.
15. Apart from what restarts add, a line's recorded wear is never more than a wear step above the writes that it has had.

**A known limit breaks rules 1, 5, 6, 8, 9, 10 and 12.** A power cut can tear a snapshot, and stuck bytes can keep it in place. If a flipped bit or another cut then completes it, the changes that were recorded in between are undone. README.md has an example.

## Other rules
- Ids run from 0 to 65,535, and a block has at least one byte.
- A block's lines are adjacent, and blocks aren't moved to make room. So a request can be refused while scattered lines are free.
- The heap outlives restarts, even when the power fails in the middle of a call.
- A request says `:often`, `:rarely` or `:rolling`, and is taken at its word. A block that says `:rarely` and is rewritten all the time stays put until it wears a line out, and the report doesn't list it for that.
- A hole's peak wear is taken over the lines that the block would cover, at the best position inside the hole.
- Among holes with the same peak wear, the lowest address wins. A rarely rewritten block gets the next hole after the last such block, going round the memory.
- A rest is counted in records. There's one for each placing, free, retirement and release, and for each advance of wear, which neighboring lines share if it's the same for them.
- If no free hole fits, all resting space is released at once, even if the request is then refused. That includes the move of a block that's on a retired line. A move that's merely worthwhile only releases it if no free hole is worthwhile and that opens one which is.
- A line's wear goes up by one for each write that changes any of its bytes, or under a rolling block, for each round of the copies that does. A write that's stopped before it reaches a line doesn't count there. Wear is recorded in advance, so each restart can leave it too high, by at most a wear step, and at most one more than the writes since the restart before.
- A line's first rewrite after a restart may cost about 12 byte writes.
- On up to 8 MiB, `open` takes a few seconds at most, however many saves there have been and however long the blocks are. It may be slow on forged bookkeeping.
- A line is retired when a byte fails to take a write, or when its recorded wear has reached the endurance and it's freed or asked for more. The block moves by itself.
- If that block has nowhere to go, the write fails. It's `no_space` with the block unchanged, or `partly_written` if a byte failed partway and the block isn't rolling.
- A `replace` that isn't a rolling block's save, and every move, need room for the new copy beside the old one. Without it, `move` returns false, and a block that's on a retired line stays in the report.
- A rolling block takes the fewest lines that hold two copies of its size plus one byte, and uses as many copies as fit there. Sizes, offsets and the report go by the size that I gave.
- A rolling block's save is a write, whole or partial, or a replace of the same size. It stays on its lines unless one is bad, and one that's refused leaves the old value. A replace of another size moves it, and it stays rolling.
- If any of a rolling block's lines is retired, the next save that changes it moves it.
- Placing a rolling block counts as one write, and its first round begins with the next save. A round may cost one more of wear each time that a restart, a power cut or a wipe interrupts it.
- What a rolling block's lines held before never shows through. If they're damaged, it reads as something of its size and takes a save, and each save of the next round may cost one more of wear.
- Saving a four-byte rolling counter averages at most 2.5 byte writes while the heap stays open, with the bookkeeping.
- Once a heap has had a rolling block, an earlier version of the package can't safely open it.
- A wipe counts as one write to each line that it has to clear. It records that wear for all of them before it clears any, and those records count toward rests. So a restart partway through can cost each of them one more.
- A wipe writes to a retired line that has endurance left, and the line stays retired. No other call writes to one.
- Rule 6 outranks a wipe. A line that has used up its endurance keeps its leftovers, is retired and is in the answer. If the bookkeeping can't record the wear or a retirement, the wipe fails with `journal_worn_out`.
- A wipe goes on past a stuck byte, and clears the rest of its line. Each later wipe tries that byte again.
- The gap is a sixteenth of the endurance, and at least two wear steps. A frequently rewritten block should move if that lowers its peak wear by a gap. A rarely rewritten one should move if every line of a hole is two gaps more worn than its peak, and goes to the most worn hole.
- A report lists blocks on retired lines first, then the most worn busy blocks, then the freshest idle ones. The last two kinds are only listed while there's a hole for each of them, which may be resting. An earlier move may still take that hole, and then `move` can return false.
- A torn record counts if it's only one bit from whole. After `open` has mended a record or a snapshot, the next record comes with a new snapshot. The label is never rewritten, so a flipped bit stays there.
- A record that a power cut tears is tried again in the same place. A byte that could complete a record which didn't count is stepped over, as a stuck one is. The report's bookkeeping wear counts laps, so it leaves out those tries, the tries of a snapshot that finds no room, one extra write in about 2,500 records, the wipe when the heap is formatted, and the surveys below.
- Once in 64 laps, a bookkeeping area with stuck bytes may write to all of its spare bytes, to find them. If they're within the limit and waste half of each lap, it turns to a format that steps over them.
- The limit on stuck bytes comes first (rule 9). If far more bytes stick after an area has turned to that format, it may give up where the first version happened to carry on.
- Once the bookkeeping area has been round as often as the endurance, or stuck bytes leave it no room, calls that need a record fail with `journal_worn_out`. Blocks can still be read. Each such call tries again, which may wear the area's spare bytes.
- If a byte of the label's mark sticks one bit off, `format` fails. But if the rest of the mark then can't be erased, it succeeds, and the label has no flip to spare.
- A memory that holds a heap can't be formatted again, since that would forget its wear. Zeroing all of its last four bytes allows it, and the new heap then takes nothing from the old one, even where bytes are stuck.

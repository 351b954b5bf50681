# Notes

## Rules that must always hold
1. A retired line is never allocated again, even after a restart.
2. A frequently rewritten block, which a rolling one is too, gets the fitting hole with the lowest recorded peak wear.
3. Freed space rests before it's reused. But it's released before any request is refused for lack of space, and it never keeps a worthwhile move off the report or stops it from being made.
4. A write that changes nothing causes no wear.
5. A block holds what I last wrote to it, whatever is moved, retired, wiped or restarted. A power cut can only affect the bytes that I was writing, and leaves a rolling block's save all old or all new. A save that's refused leaves it all old.
6. No byte of a line has had more writes than the line's recorded wear, however often the power fails, so my data is never on a byte that's past its endurance. Apart from what restarts add, the recorded wear is never more than a wear step above the writes that the line has had.
7. Extra writes stay few, and the bookkeeping has no hot spot.
8. One flipped bit in the bookkeeping never loses a block, gives it another's bytes, lowers recorded wear or brings back a retired line.
9. Stuck bookkeeping bytes within the limit in README.md never end my heap, and no number of them loses a change that succeeded.
10. A call that was refused, or that an open has shown not to count, never takes effect later, whatever bookkeeping bytes are stuck and however often the power fails.
11. After a wipe returns, a line has a leftover that isn't zero exactly when it's in the answer.

**A known limit breaks rules 1, 5, 6, 8 and 9.** A power cut can tear a snapshot, and stuck bytes can keep it in place. If a flipped bit or another cut then completes it, the changes that were recorded in between are undone. README.md has an example.

## Other rules
**Placing and resting**
- A request's `:often`, `:rarely` or `:rolling` is taken at its word. A block that says `:rarely` and is rewritten all the time stays put until it wears a line out, and the report doesn't list it for that.
- A hole's peak wear is taken over the lines that the block would cover, at the best position inside the hole. A rarely rewritten block goes by order instead, and gets the next hole after the last such block, going round the memory.
- The records that a rest counts are one for each placing, free, retirement and release, and one for each advance of wear, which neighboring lines share if it's the same for them.
- If no free hole fits, all resting space is released at once, even if the request is then refused. That includes the move of a block that's on a retired line. A move that's merely worthwhile only releases it if no free hole is worthwhile and that opens one which is.
- A `replace` that isn't a rolling block's save, and every move, need room for the new copy beside the old one. Without it, `move` returns false, and a block that's on a retired line stays in the report.

**Wear and retirement**
- A line's wear goes up by one for each write that changes any of its bytes, which includes placing a block. A write that's stopped before it reaches a line doesn't count there.
- Each restart can leave a line's recorded wear too high, by at most a wear step, and at most one more than the writes since the restart before.
- A line is retired when a byte fails to take a write, or when its recorded wear has reached the endurance and it's freed or asked for more. A write that meets such a line moves its block. If there's nowhere to go, it fails with `no_space` and changes nothing, unless it's `partly_written`.

**Rolling blocks**
- Sizes, offsets and the report go by the size that I gave, and not by the copies.
- A rolling block stays on its lines until a save changes it while any of them is bad, or a `replace` changes its size. It stays rolling when it moves.
- Its first round begins with the first save. A round counts on each line that it changes, and may cost one more of wear each time that a restart, a power cut or a wipe interrupts it.
- What its lines held before never shows through. If they're damaged in any way, it still reads as something of its size, and each save of the next round may cost one more of wear.
- Saving a four-byte counter averages at most 2.5 byte writes while the heap stays open, with the bookkeeping.

**Wiping**
- A wipe records the wear for all of its lines before it clears any, and those records count toward rests. So a restart partway through can cost each line one more.
- A retired line that a wipe clears stays retired.
- A wipe goes on past a stuck byte, and clears the rest of its line. Each later wipe tries that byte again.

**Moves**
- The gap is a sixteenth of the endurance, and at least two wear steps. A frequently rewritten block should move if that lowers its peak wear by a gap. A rarely rewritten one should move if every line of a hole is two gaps more worn than its peak, and goes to the most worn hole.
- A report lists blocks on retired lines first, then the most worn busy blocks, then the freshest idle ones. The last two kinds are only listed while there's a hole for each of them, which may be resting. An earlier move may still take that hole, and then `move` can return false.

**Bookkeeping**
- A torn record counts if it's only one bit from whole, and is otherwise tried again in the same place. A byte that could complete a record which didn't count is stepped over, as a stuck one is.
- After `open` has mended a record or a snapshot, the next record comes with a new snapshot.
- Once in 64 laps, an area with stuck bytes may survey them, by writing to all of its spare bytes. If they're within the limit and waste half of each lap, it turns for good to a format that steps over them. That format keeps rule 9, but may give up sooner than the other if far more bytes stick.
- The report's bookkeeping wear counts laps. So it leaves out the tries of a torn record and of a snapshot that finds no room, one extra write in about 2,500 records, the erasing of the area when the heap is formatted, and the surveys.
- The area is worn out once it has been round as often as the endurance, or stuck bytes leave it no room. Blocks can still be read, but each call that needs a record fails with `journal_worn_out`. It tries again first, which may wear the area's spare bytes.
- If a byte of the label's mark sticks one bit off, `format` fails. But if the rest of the mark then can't be erased, it succeeds, and the label has no flip to spare.

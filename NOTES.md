# Notes

## Open questions
- **Which comes first, when stuck bytes within the limit waste the bookkeeping's laps, and many more stick later?** The limit does (rule 9). Such an area turns to a format that steps over stuck bytes, so that it doesn't wear out early. If a long run of bytes then sticks too, far past the limit, it can give up where the first version happened to carry on. Otherwise it only turns to that format where the first version failed.

## Rules that must always hold
1. A retired line is never allocated again, even after a restart.
2. A frequently rewritten block gets the fitting hole with the lowest recorded peak wear.
3. Freed space rests before it's reused, but it's released before any request is refused for lack of space.
4. A write that changes nothing causes no wear.
5. A block holds what I last wrote to it, whatever is moved, retired or restarted. A power cut can only affect the bytes that I was writing.
6. A line's recorded wear is never less than its real wear, so my data is never on a byte that's past its endurance.
7. Extra writes stay few, and the bookkeeping has no hot spot.
8. One flipped bit in the bookkeeping never loses a block, gives it another's bytes, lowers recorded wear or brings back a retired line.
9. Stuck bookkeeping bytes within the limit in README.md never end my heap, and no number of them loses a change that succeeded.

## Other rules
- Ids run from 0 to 65,535, and a block has at least one byte.
- A block's lines are adjacent, and blocks aren't moved to make room. So a request can be refused while scattered lines are free.
- The heap outlives restarts, even when the power fails in the middle of a call.
- A request says `:often` or `:rarely`, and is taken at its word. A block that says `:rarely` and is rewritten all the time stays put until it wears a line out, and the report doesn't list it for that.
- A hole's peak wear is taken over the lines that the block would cover, at the best position inside the hole.
- Among holes with the same peak wear, the lowest address wins. A rarely rewritten block gets the next hole after the last such block, going round the memory.
- A rest is counted in records. There's one for each placing, free, retirement and release, and for each advance of wear, which neighboring lines share if it's the same for them.
- If no free hole fits, all resting space is released at once, even if the request is then refused. A move that's merely worthwhile waits for rests to end.
- A line's wear goes up by one for each write that changes any of its bytes. It's recorded in advance, so each restart can leave it too high, by less than a wear step and less than the writes since the restart before.
- A line's first rewrite after a restart may cost about 12 byte writes, and `open` may be slow on forged bookkeeping.
- A line is retired when a byte fails to take a write, or when its recorded wear has reached the endurance and it's freed or asked for more. The block moves by itself.
- If that block has nowhere to go, the write fails. It's `no_space` with the block unchanged, or `partly_written` if a byte failed partway.
- `replace` and every move need room for the new copy beside the old one. Without it, `move` returns false, and a block that's on a retired line stays in the report.
- The gap is a sixteenth of the endurance, and at least two wear steps. A frequently rewritten block should move if that lowers its peak wear by a gap. A rarely rewritten one should move if every line of a hole is two gaps more worn than its peak, and goes to the most worn hole.
- A report lists blocks on retired lines first, then the most worn busy blocks, then the freshest idle ones. The last two kinds are only listed while there's a hole for each of them. An earlier move may still take that hole, and then `move` can return false.
- A torn record counts if it's only one bit from whole. After `open` has mended a record or a snapshot, the next record comes with a new snapshot. The label is never rewritten, so a flipped bit stays there.
- A record that a power cut tears is tried again in the same place. The report's bookkeeping wear counts laps, so it leaves out those tries, the tries of a snapshot that finds no room, the wipe when the heap is formatted, and the surveys below.
- Once in 64 laps, a bookkeeping area with stuck bytes may write to all of its spare bytes, to find them. If they're within the limit and waste half of each lap, it turns to a format that steps over them.
- Once the bookkeeping area has been round as often as the endurance, or stuck bytes leave it no room, calls that need a record fail with `journal_worn_out`. Blocks can still be read. Each such call tries again, which may wear the area's spare bytes.
- A memory that holds a heap can't be formatted again, since that would forget its wear. Zeroing all of its last four bytes allows it, and the new heap then takes nothing from the old one, even where bytes are stuck.

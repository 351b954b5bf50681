# Notes

## Open questions
- **What is a hole's peak wear, when the hole is larger than the block?** It's taken over the lines that the block would cover, at the best position inside the hole. Taken over the whole hole, one worn line would hide any number of fresh ones beside it.
- **Does the heap have to outlive a restart?** The spec doesn't say, but bookkeeping in the memory has no other use. So it does, even when the power fails in the middle of a call.

## Rules that must always hold
1. A retired line is never allocated again, even after a restart.
2. A frequently rewritten block gets the fitting hole with the lowest recorded peak wear.
3. Freed space rests before it's reused, but it's released before any request is refused for lack of space.
4. A write that changes nothing causes no wear.
5. A block holds what I last wrote to it, whatever is moved, retired or restarted. A power cut can only affect the bytes that I was writing.
6. A line's recorded wear is never less than its real wear, so my data is never on a byte that's past its endurance.
7. Extra writes stay few, and the bookkeeping has no hot spot.

# Notes

## Open questions
SPEC.md leaves these open. Each has the answer that the program uses today.

- **What is a step?** One output pixel. It reads its whole window and then writes, so it may write over bytes that no later step reads, its own included. Code that writes one channel before it has read the others has to hold the pixel in a temporary.
- **Can a lead be negative?** No. An output placed wholly ahead of its input is always safe, so without a floor there would be no smallest lead. So a lead of 0 is printed without an access, though SPEC.md asks for one with each lead. For some stages -1 would be safe (`window=2 stride=2`), and for others an access rules it out (`window=1`). The alternative is to go on down to the first unsafe lead, and name that access. It would save no memory, since a stage with a lead of 0 needs only its larger buffer.
- **Does the region have to be the smallest possible?** No, only the smallest with each output at its smallest safe lead. A stage that leaves input unread can sometimes fit in less, with its output placed among the unread bytes: `input 9x1` and `stage s window=1x4 stride=7x1 pad=0,2,0,3` gets 12 bytes, and could run in 9. The alternative is to search every offset, which gives up the smallest lead.
- **Is the slack at the end of a row written?** Yes, together with the row's last pixel, and it's never read. That's safe for code that clears the slack and for code that skips it, though code that skips it could sometimes do with a smaller lead.
- **Which directions are there?** Two: forward, in the order of addresses, and backward, its exact reverse. Stages run one after another, and aren't interleaved.
- **How large can a buffer be?** 1 GiB, which is what the check's labels can number. No number in a chain may be larger either.

## Rules that must always hold
1. No write lands on a byte that a later step still has to read, even where a buffer wraps around the region's end.
2. Each lead is the smallest safe one for its direction.
3. The access that's named for a lead is real: with one byte less, that write would land on that read.
4. The plan never needs more memory than keeping each stage's input and output separate.
5. A direction that I fix is kept, and one that I leave open is the one that needs less memory at its smallest safe lead.
6. The check never passes a plan that loses a byte that's still needed.

## Other rules
- If both directions need the same memory, the one with the smaller lead is chosen, and if those tie too, forward.
- The input is always at offset 0. Offsets aren't aligned, so a row or a pixel may cross the region's end.
- A stage's name is one printable word without `=` or `#`. Names may repeat, so the plan numbers the stages.
- The tables cut a stage's number and name short at 32 columns. "What forces each lead" gives the whole name.
- A setting that's given twice on a line is refused. Only the first mistake is reported, with its line.
- Lines end with LF or CR LF. A line with a lone CR inside it is refused, even if that's in a comment.

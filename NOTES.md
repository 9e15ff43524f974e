# Notes

## Open questions
- **Is a rare slow chain acceptable, if the region is to stay the smallest?** Planning is promised in well under a second for any 20 stages on a 4000x3000 frame. Every random chain that was tried meets that, but chains that are bred to defeat the search don't: examples/slowest.chain takes 2.3 s. In those, millions of sizes each miss by a few bytes, which depend on several pixel and row sizes at once. Each sharper search that was tried had such chains of its own. A sure limit on time seems to need giving up after so many steps and printing a larger region, which rule 8 forbids. So for now rule 8 is kept, and those chains take longer.

## Rules that must always hold
1. No write lands on a byte that a later step still has to read, even where a buffer wraps around the region's end.
2. Each lead is the smallest safe one for its direction.
3. The access that's named for a lead is real: with one byte less, that write would land on that read.
4. The plan never needs more memory than the printed figure for separate input and output. That's the largest sum of one stage's two buffers, rounded up to a multiple of the chain's largest `align`.
5. A direction that I fix is kept. For those that I leave open there are three candidate plans: each stage goes the way that needs less memory at its smallest safe lead, before any Extra; all go forward; or all go backward. The one with the smallest region is printed, and a tie goes to the earliest.
6. The check never passes a plan that loses a byte that's still needed.
7. Every row starts at a multiple of its buffer's `align`, and the region's end never cuts what `whole` protects.
8. In each candidate, outputs are placed in order, each at its Lead plus the fewest Extra bytes that suit its own `align` and `whole`. The region is the smallest multiple of the largest `align` in which that leaves no Needs above the region's size. If there's none up to the figure in rule 4, the region is that figure, and the buffers alternate between its start and its end. All of this is worked out with the input at offset 0, before any turning.
9. Every plan that's printed with `--result-at-zero` has its result at offset 0, in one piece. It's the smallest candidate that still keeps rule 7 once it's turned, with ties as in rule 5. The result's offset is taken from every offset, modulo the region's size, and nothing else changes.
10. `--result-at-zero` is refused if turning would break rule 7 in all three candidates, and only then. No plan is printed, nothing is placed afresh, and the exit code is 2. The message is about the plan that's printed without the option.

## Other rules
- A step is one output pixel. It reads its whole window and then writes, so it may write over bytes that no later step reads, its own included. Code that writes one channel before it has read the others has to hold the pixel in a temporary.
- A lead is never negative, even where -1 would be safe, and a lead of 0 is printed without an access.
- No offsets are tried but those of rule 8, though a stage that leaves input unread could sometimes fit in less.
- The slack at the end of a row is written together with the row's last pixel, and is never read.
- There are two directions: forward, in the order of addresses, and backward, its exact reverse. Stages run one after another, and aren't interleaved.
- A buffer takes at most 1 GiB, with its rows rounded up to its `align`. No number in a chain may be larger either, `align` included.
- In the first candidate, if both directions need the same memory, the one with the smaller lead is chosen, and if those tie too, forward.
- The input is at offset 0, unless `--result-at-zero` turns the plan. Then it may be anywhere, and may wrap.
- A refusal of `--result-at-zero` names the first buffer that wouldn't be suited, and its `align` if both settings would be broken.
- A given `row` has to be a multiple of its buffer's `align`, even if that comes from an earlier line.
- A stage with a Lead of 0 and an Extra above 0 is said to be moved, even if that brings its output to its input's offset.
- Planning takes well under a second for 20 stages on a 4000x3000 frame, or for a few on a 1000000x1 signal, whatever `align` and `whole` are, for all three candidates together, and with `--result-at-zero` too. The open question has the known exception.
- A stage's name is one printable word without `=` or `#`. Names may repeat, so the plan numbers the stages.
- The tables cut a stage's number and name short at 32 columns. "What forces each lead" gives the whole name.
- A setting that's given twice on a line is refused. Only the first mistake is reported, with its line.
- Lines end with LF or CR LF. A line with a lone CR inside it is refused, even if that's in a comment.
- A refused comment is named by its first line break, even if its line has another mistake before the `#`. Only a lone CR is reported ahead of it.

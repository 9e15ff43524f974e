# Notes

## Rules that must always hold
1. No write lands on a byte that a later step still has to read, even where a buffer wraps around the region's end.
2. Each lead is the smallest safe one for its direction.
3. The access that's named for a lead is real: with one byte less, that write would land on that read.
4. The plan never needs more memory than the printed figure for separate input and output. That's the largest sum of one stage's two buffers, rounded up to a multiple of the chain's largest `align`.
5. A direction that I fix is kept. For those that I leave open there are three candidate plans: each stage goes the way that needs less memory at its smallest safe lead, before any Extra; all go forward; or all go backward. The one with the smallest region is printed, and a tie goes to the earliest.
6. The check never passes a plan that loses a byte that's still needed.
7. Every row starts at a multiple of its buffer's `align`, and the region's end never cuts what `whole` protects.
8. In each candidate, outputs are placed in order, each at its Lead plus the fewest Extra bytes that suit its own `align` and `whole`. The region is the smallest multiple of the largest `align` in which that leaves no Needs above the region's size. If there's none up to the figure in rule 4, the region is that figure, and the buffers alternate between its start and its end. All of this is worked out with the input at offset 0, before any turning.
9. With `--result-at-zero`, the plan that's printed is the smallest candidate that still keeps rule 7 once it's turned, with ties as in rule 5. Turning takes the result's offset from every offset, modulo the region's size, and changes nothing else, so the result is at offset 0, in one piece. If no candidate can be turned, and only then, the option is refused: no plan is printed, nothing is placed afresh, the exit code is 2, and the message is about the plan that's printed without the option.

## Other rules
- No number in a chain may be larger than 2^30, `align` included.
- A stage's name is one printable word without `=` or `#`. Names may repeat, so the plan numbers the stages.
- A setting that's given twice on a line is refused.
- Only the first mistake in a chain is reported, with its line.
- Lines end with LF or CR LF, and a lone CR anywhere inside one is refused. If a line has several mistakes, that one is reported first, then the first other line break in its comment, and then any before the `#`.
- The tables cut a stage's number and name short at 32 columns. "What forces each lead" gives the whole name.
- A lead of 0 is printed without an access. If its stage has an Extra above 0, the output is said to be moved, even if that brings it to its input's offset.
- A refusal of `--result-at-zero` names the first buffer that wouldn't be suited, and its `align` if both settings would be broken.

# overlap
Fits a chain of image stages into one circular region of memory, by letting each stage write its output over the input that it has finished with. It finds each stage's smallest safe lead, chooses directions, prints the offsets and the region's size, and then runs the plan on labeled bytes to check it.

    stet build -o tmp/overlap
    tmp/overlap examples/camera.chain
    tmp/overlap --result-at-zero examples/camera.chain
    printf 'input 8x4\nstage blur window=3 pad=1\n' | tmp/overlap

examples/camera.chain is this:

    # A QVGA sensor's raw frame, on its way to a small display.
    input 320x240

    stage denoise  window=3 pad=1
    stage demosaic window=2 pad=1,1,0,0 pixel=3
    stage sharpen  window=2 pad=1,1,0,0
    stage shrink   window=2 stride=2 direction=forward
    stage rgb565   pixel=2 row=384

and its plan is this:

    Region size in bytes: 230400 (separate input and output would need 460800)

    Buffer         Size  Pixel  Row   Bytes  Offset  Wraps at
    input       320x240      1  320   76800       0         -
    1 denoise   320x240      1  320   76800  230079       321
    2 demosaic  320x240      3  960  230400  230077       323
    3 sharpen   320x240      3  960  230400  230077       323
    4 shrink    160x120      3  480   57600  230077       323
    5 rgb565    160x120      2  384   46080  230077       323

    Stage       Direction    Lead   Needs
    1 denoise   forward       321   77121
    2 demosaic  backward   153598  230400
    3 sharpen   backward        0  230400
    4 shrink    forward         0  230400
    5 rgb565    forward         0   57600

    What forces each lead
    1 denoise: with a lead of 320, step (0,1) would write output byte 320
        over input byte 0, which step (1,1) still has to read.
    2 demosaic: with a lead of 153597, step (1,0) would write output byte 3
        over input byte 0, which step (0,0) still has to read.
    3 sharpen: nothing, since it works in place.
    4 shrink: nothing, since it works in place.
    5 rgb565: nothing, since it works in place.

    Check passed: in 268,800 steps on labeled bytes, no needed byte was lost.

## Describing a chain
The first line is `input WIDTHxHEIGHT`, in pixels. Each further line is `stage NAME`, and reads the output of the line before it. Settings follow in any order, and `#` starts a comment.

A comment may hold any bytes, except what an editor may show as a line break, since that could hide a stage. So U+2028, U+2029, U+0085, a form feed, a vertical tab and a lone CR are refused there. Lines are counted by LF.

| Setting | Meaning | Default |
|-|-|-|
| `window=N` or `WxH` | The input pixels that are read for one output pixel | 1 |
| `stride=N` or `XxY` | How far the window moves between output pixels | 1 |
| `pad=N` or `LEFT,TOP,RIGHT,BOTTOM` | How far the window may hang over each edge, where it reads nothing. Less than the window | 0 |
| `direction=forward`, `backward` or `any` | In the order of addresses, in reverse, or the planner's choice | any |
| `pixel=BYTES` | The size of an output pixel. The input line takes it too | The line before's, or 1 |
| `row=BYTES` | The size of an output row, with any slack at its end. The input line takes it too | Width times pixel, rounded up to a multiple of `align` |
| `align=N` | A power of two. Every row starts at an address that's a multiple of N, so a given `row` has to be one. The input line takes it too | The line before's, or 1 |
| `whole=byte`, `pixel` or `row` | What the region's end may not cut through. With `pixel` it falls between pixels or in a row's slack, and with `row` only between rows, slack included. The input line takes it too | The line before's, or byte |

The output has a pixel for each place where the window fits. A buffer may take up to 1 GiB, slack included.

## Reading a plan
- Stages run one after another. **Step (x,y)** reads its whole window, and then writes output pixel (x,y). So it may write over any byte that no later step reads, even in its own window. A row's last pixel is written together with the row's slack, which is never read.
- Byte n of a buffer is at `(Offset + n) % region size`. **Wraps at** is the n that lands at address 0, if the buffer crosses the region's end.
- Going forward, the output starts **Lead** + **Extra** bytes before the input starts. Going backward, it ends that many bytes after the input ends. A lead is never negative, even where -1 would be safe. Extra is 0, and has no column, unless some buffer has an `align` above 1 or a `whole` other than `byte`.
- A stage works **in place** if its Lead and Extra are 0 and its output has its input's offset. Going backward, that takes buffers of the same size.
- **Needs** is the largest of the stage's input, its output, and Lead + Extra + its reach. The reach runs from the edge of the input where the stage begins, through the farthest byte that it reads. With no Extra, that's the region that the stage would need by itself.
- "Separate input and output" is the largest sum of one stage's input and output, rounded up to a multiple of the chain's largest `align`.

## How directions are chosen
A direction that you fix is kept. For the open ones, three candidate plans are made:

1. Each open stage goes the way that needs less memory by itself, before any Extra. A tie goes to the smaller lead, and then to forward.
2. Every open stage goes forward.
3. Every open stage goes backward.

The one with the smallest region is printed, and a tie goes to the earliest. Without `align` and `whole`, that's always the first.

No other mix of directions is tried, so with those settings, fixing some yourself can still save a lot. This chain gets 1500 bytes, but takes 1001 with `direction=backward` on its first two stages:

    input 1000x1 whole=row
    stage smooth window=3x1 pad=1,0,1,0
    stage halve  window=2x1 stride=2x1
    stage widen  pixel=2

## How the buffers are placed
Each candidate is placed in the same way. Its directions and leads come first, and the input is at offset 0, though `--result-at-zero` may move it afterward. In a region of a given size, the outputs are placed in order, and each Extra is the fewest bytes that suit that output's `align` and `whole`. The region is the smallest multiple of the largest `align` in which no Needs is then above the region's size. Without those settings, that's just the largest Needs.

If no size works, up to the figure for separate input and output, the region is that figure and the buffers alternate. The first output ends at the region's end, the second starts at 0, and so on. Each Extra is then whatever puts its output there.

With `input 320x240 align=32 whole=row`, the camera's chain takes 230752 bytes, which is 352 more. Its open stages all go backward, and no buffer wraps.

## Putting the result at offset 0
A display or a library may need the result as one plain block of memory. With `--result-at-zero`, the last stage's output has offset 0, so it never wraps. The option takes no value, may come before or after the file's name, and works with standard input too.

The region is a circle, so a plan can be turned: the result's offset is taken from every buffer's offset, modulo the region's size. The camera's offsets become 323, 2, 0, 0, 0 and 0. The input is turned like the others, so it needn't be at 0, and it may wrap. Turning changes only "Offset" and "Wraps at", and the check runs on the offsets that are printed.

Turning can misalign a buffer whose `align` is larger than the result's, or bring the region's end into a row or pixel that `whole` protects. So the plan that's printed is the smallest of the three candidates that can be turned without that, and a tie goes to the earliest. It may have other directions and a larger region than the plan without the option. If no candidate can be turned, no plan is printed, and the exit code is 2. The message is about the plan that you'd get without the option:

    $ printf 'input 8x4 align=8\nstage blur window=3 pad=1 align=1\n' | tmp/overlap --result-at-zero
    overlap: --result-at-zero would put buffer "input" at offset 9, which breaks its `align=8`

No other placing is tried. A chain can always be turned if it doesn't use `whole` and no buffer has a larger `align` than its result.

## Exit codes, time and memory
| Exit code | Meaning |
|-|-|
| 0 | The check passed, or `--help` was printed |
| 1 | The check failed, which would be a bug in this program |
| 2 | The command line or the chain has a mistake, the file couldn't be read, or `--result-at-zero` would break an `align` or a `whole` |
| 3 | The output couldn't be written |
| 101 | The program panicked, which would be a bug in it too |
| 102 | Memory ran out. If it was the check that couldn't get its memory, the plan has been printed, but not checked |
| 141 | The output's reader went away, as with `\| head` |

A system that promises more memory than it has may kill the check instead of refusing it. So take a plan as checked only if the exit code is 0.

Planning usually takes a few milliseconds. You can expect well under a second for twenty stages on a 4000x3000 frame, or for a few on a 1000000x1 signal, with any settings, and with `--result-at-zero` too. Without `align` and `whole`, the image's size makes no difference.

There's one known exception. With those settings the region's size has to be searched for, and the search never settles for a larger region to save time. So a rare chain, in which millions of sizes each miss by a few bytes, may take seconds to plan. examples/slowest.chain takes about 2 s, and there may be slower ones.

The check takes 4 bytes of memory for each byte of the region, and time in proportion to the buffers, whatever the windows: about 0.3 s for two stages on a 12-megapixel frame, and up to about 20 s and 8 GiB for a stage at the limit.

## What's proved, and what's tested
The proofs are about the chain once it has been read, and the plan's numbers before they're printed. Reading your description correctly, printing each number in its place, and exiting with the code that was worked out are only tested.

A plan is safe only if your code does its part, which this program can't see:
- Each step reads and writes as "Reading a plan" says. Code that writes one channel before it has read the others has to hold the pixel in a temporary.
- Each step reads nothing outside its window. Mirroring the image at an edge can break that. If your filter mirrors, give a window and padding that cover the mirrored pixels, such as `window=3 pad=1` for `window=2 pad=1,1,0,0`.
- The region itself starts at a multiple of the chain's largest `align`, since addresses here are counted from its start.

Proved for each of a chain's three candidates, and so for the plan that's printed, before `--result-at-zero` turns it:
- An output has a pixel for each place where the window fits, and no others.
- Each buffer fits in the region, and no write lands on a byte that a later step of its stage reads. The input is at offset 0.
- Every row starts at a multiple of its buffer's `align`, and the region's end cuts no pixel or row that `whole` protects.
- Each lead is safe, and every smaller one down to 0 is unsafe. The offsets use exactly those leads plus the Extras.
- Each lead above 0 comes with a write and a later read that the stage really makes, and that would share an address with one byte less.
- Each Needs is the figure that "Reading a plan" gives, and none is above the region's size. If a stage has no Extra, its Needs is the smallest region in which it's safe with that direction and lead.
- The region and the Extras are those that "How the buffers are placed" gives. The search skips no size that works, and the buffers alternate only if none does.
- A direction that you fix is kept, and each candidate's open ones are as "How directions are chosen" gives.
- Without `align` and `whole`, every Extra is 0 and the region is the largest Needs. No other choice of the open directions, each at its smallest safe lead, would fit in less than the first candidate does.
- The plan's first line gives the region's size and the figure for separate input and output, and the first is never larger than the second.
- "Wraps at" is the byte that lands at address 0, and there's none unless the buffer crosses the region's end.

Proved for the choice among them:
- Without `--result-at-zero`, the plan that's printed is the candidate with the smallest region, and the earliest of those. Fixing every open direction the same way wouldn't let the outputs be placed in less.
- With it, the same choice is made among the candidates that can be turned. If there are none, the turn that's refused is of the plan without the option.

The region isn't always the smallest possible. With `align` or `whole`, a mix of directions that isn't tried may need less. And a stage that leaves some input unread might fit in less at an offset that isn't tried.

Proved for `--result-at-zero`:
- Every plan that's printed has its result at offset 0, in one piece.
- Turning changes only the offsets: the result's is taken from each, modulo the region's size.
- Each buffer still fits, and no write lands on a byte that a later step of its stage reads.
- No plan is printed whose turn would break an `align` or a `whole`. That's checked on every turn.
- The option is refused only if that's so of all three candidates, so a chain without those settings can always be turned.

Proved for the labeled check, which looks for lost bytes, and not at `align` or `whole`:
- Whatever the region, offsets and directions, it fails if a needed byte is lost, and passes otherwise. A byte is needed if a step reads it, or if it's part of the chain's result. It's lost if its own buffer wraps around onto it, or if a stage writes over it before a later step reads it.
- The planner's own plans always pass, turned or not.
- The plan that's checked is the one that was printed, for the chain that was read.
- Exit code 0 means that the check ran and passed, unless you asked for help or the command line was refused. A failed check gives 1, if its report can be written.

Proved about crashes, as long as memory doesn't run out:
- Reading any description, planning any chain and turning its plan always finish, without a panic or an overflow.
- The check always finishes too. It could panic only in its loop over the stages, as it would if its count of steps reached 2^63.
- Printing a plan and the result of its check never panics.

Only tested:
- That the command reads the file that you name, and sends its text to standard output.
- That a description is read as the chain that it describes, with its defaults and rounded rows, and which mistake is reported. Generated chains are written out and read back, with comments and mixed line endings too.
- Which comments are refused. That's tried on every character up to U+FFFF, and on bytes that aren't UTF-8.
- The printed text after the first line, including when there's an Extra column. On generated chains, the tables and the forcing accesses are compared with the plan, and a stage that's said to work in place is run at one address.
- That turning changes no printed text outside the table of buffers, and that a refusal names the first buffer at fault and the right setting.
- That the first candidate is the one that's printed for a chain without `align` and `whole`.
- That a chain without `whole` can be turned if its result has the largest `align`.
- Which byte and step a failed check names, and the count of steps that a passed one gives.
- The exit codes 2, 3 and 141. Exit code 102 was only tried by hand.
- How long planning takes, on 200 drawn chains and some hard ones, and that the largest buffers, windows and chains get through.

The proofs' terms, such as "reads" and "safe", are defined for single bytes in src/rules.stet. In case those have a slip, the tests also compare the planner with a separate model that lists every access and tries every size and offset, and the check with a plain one that tests every read.

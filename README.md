# overlap
`overlap` is a command for people who write image-processing firmware for a device with little memory, such as a tiny camera. Such a device may not be able to hold a filter's whole input and whole output at once. But a filter is finished with most of its input early, so it can write its output over that, as long as the writing stays far enough behind the reading. That distance is the stage's *lead*.

You describe your chain of stages, and `overlap` works out each one's smallest safe lead, chooses which way it runs, and fits all the buffers into one circular region of memory. It prints the region's size and each buffer's offset, for you to use in your own code, and then checks them by running the plan on labeled bytes.

## Planning a chain
Build the program in the project's folder, and give it a file that describes a chain:

    stet build -o tmp/overlap
    tmp/overlap examples/camera.chain

That file describes a camera's five stages:

    # A QVGA sensor's raw frame, on its way to a small display.
    input 320x240

    stage denoise  window=3 pad=1
    stage demosaic window=2 pad=1,1,0,0 pixel=3
    stage sharpen  window=2 pad=1,1,0,0
    stage shrink   window=2 stride=2 direction=forward
    stage rgb565   pixel=2 row=384

The plan fits them in half the memory that separate buffers would take:

    Region size in bytes: 230400 (separate input and output would need 460800)

    Buffer         Size  Pixel  Row   Bytes  Offset  Wraps at
    input       320x240      1  320   76800       0         -
    1 denoise   320x240      1  320   76800  230079       321
    2 demosaic  320x240      3  960  230400  230077       323
    3 sharpen   320x240      3  960  230400  230077       323
    4 shrink    160x120      3  480   57600  230077       323
    5 rgb565    160x120      2  384   46080  230077       323

    Stage       Direction    Lead   Needs
    1 denoise   forward       321   77121
    2 demosaic  backward   153598  230400
    3 sharpen   backward        0  230400
    4 shrink    forward         0  230400
    5 rgb565    forward         0   57600

    What forces each lead
    1 denoise: with a lead of 320, step (0,1) would write output byte 320
        over input byte 0, which step (1,1) still has to read.
    2 demosaic: with a lead of 153597, step (1,0) would write output byte 3
        over input byte 0, which step (0,0) still has to read.
    3 sharpen: nothing, since it works in place.
    4 shrink: nothing, since it works in place.
    5 rgb565: nothing, since it works in place.

    Check passed: in 268,800 steps on labeled bytes, no needed byte was lost.

With no file, or with `-`, the chain is read from standard input. The only option besides `--help` is `--result-at-zero`, which is explained below.

    printf 'input 8x4\nstage blur window=3 pad=1\n' | tmp/overlap
    tmp/overlap --result-at-zero examples/camera.chain

## Describing a chain
The first line is `input WIDTHxHEIGHT`, in pixels. Each further line is `stage NAME`, and reads the output of the line before it. Settings follow in any order, and `#` starts a comment.

A comment may hold any bytes, except what an editor may show as a line break, since that could hide a stage. So U+2028, U+2029, U+0085, a form feed, a vertical tab and a lone CR are refused there. Lines are counted by LF.

| Setting | Meaning | Default |
|-|-|-|
| `window=N` or `WxH` | The input pixels that are read for one output pixel | 1 |
| `stride=N` or `XxY` | How far the window moves between output pixels | 1 |
| `pad=N` or `LEFT,TOP,RIGHT,BOTTOM` | How far the window may hang over each edge, where it reads nothing. Less than the window | 0 |
| `direction=forward`, `backward` or `any` | In the order of addresses, in reverse, or the planner's choice | any |
| `pixel=BYTES` | The size of an output pixel. The input line takes it too | The line before's, or 1 |
| `row=BYTES` | The size of an output row, with any slack at its end. The input line takes it too | Width times pixel, rounded up to a multiple of `align` |
| `align=N` | A power of two. Every row starts at an address that's a multiple of N, so a given `row` has to be one. The input line takes it too | The line before's, or 1 |
| `whole=byte`, `pixel` or `row` | What the region's end may not cut through. With `pixel` it falls between pixels or in a row's slack, and with `row` only between rows, slack included. The input line takes it too | The line before's, or byte |

The output has a pixel for each place where the window fits. A buffer may take up to 1 GiB, slack included.

## Reading a plan
- Stages run one after another. **Step (x,y)** reads its whole window, and then writes output pixel (x,y). So it may write over any byte that no later step reads, even in its own window. A row's last pixel is written together with the row's slack, which is never read.
- Byte n of a buffer is at `(Offset + n) % region size`. **Wraps at** is the n that lands at address 0, if the buffer crosses the region's end.
- Going forward, the output starts **Lead** + **Extra** bytes before the input starts. Going backward, it ends that many bytes after the input ends. A lead is never negative, even where -1 would be safe. Extra is 0, and has no column, unless some buffer has an `align` above 1 or a `whole` other than `byte`.
- A stage works **in place** if its Lead and Extra are 0 and its output has its input's offset. Going backward, that takes buffers of the same size.
- **Needs** is the largest of the stage's input, its output, and Lead + Extra + its reach. The reach runs from the edge of the input where the stage begins, through the farthest byte that it reads. With no Extra, that's the region that the stage would need by itself.
- "Separate input and output" is the largest sum of one stage's input and output, rounded up to a multiple of the chain's largest `align`.

## What your code has to do
A plan is safe only if your code does its part, which this program can't see:
- Each step reads and writes as "Reading a plan" says. Code that writes one channel before it has read the others has to hold the pixel in a temporary.
- Each step reads nothing outside its window. Mirroring the image at an edge can break that. If your filter mirrors, give a window and padding that cover the mirrored pixels, such as `window=3 pad=1` for `window=2 pad=1,1,0,0`.
- The region itself starts at a multiple of the chain's largest `align`, since addresses here are counted from its start.

## How directions are chosen
A direction that you fix is kept. For the open ones, three candidate plans are made:

1. Each open stage goes the way that needs less memory by itself, before any Extra. A tie goes to the smaller lead, and then to forward.
2. Every open stage goes forward.
3. Every open stage goes backward.

The one with the smallest region is printed, and a tie goes to the earliest. Without `align` and `whole`, that's always the first.

No other mix of directions is tried, so with those settings, fixing some yourself can still save a lot. This chain gets 1500 bytes, but takes 1001 with `direction=backward` on its first two stages:

    input 1000x1 whole=row
    stage smooth window=3x1 pad=1,0,1,0
    stage halve  window=2x1 stride=2x1
    stage widen  pixel=2

## How the buffers are placed
Each candidate is placed in the same way. Its directions and leads come first, and the input is at offset 0, though `--result-at-zero` may move it afterward. In a region of a given size, the outputs are placed in order, and each Extra is the fewest bytes that suit that output's `align` and `whole`. The region is the smallest multiple of the largest `align` in which no Needs is then above the region's size. Without those settings, that's just the largest Needs.

If no size works, up to the figure for separate input and output, the region is that figure and the buffers alternate. The first output ends at the region's end, the second starts at 0, and so on. Each Extra is then whatever puts its output there.

The region isn't always the smallest possible. With `align` or `whole`, a mix of directions that isn't tried may need less. And a stage that leaves some input unread might fit in less at an offset that isn't tried.

With `input 320x240 align=32 whole=row`, the camera's chain takes 230752 bytes, which is 352 more. Its open stages all go backward, and no buffer wraps.

## Putting the result at offset 0
A display or a library may need the result as one plain block of memory. With `--result-at-zero`, the last stage's output has offset 0, so it never wraps. The option takes no value, may come before or after the file's name, and works with standard input too.

The region is a circle, so a plan can be turned: the result's offset is taken from every buffer's offset, modulo the region's size. The camera's offsets become 323, 2, 0, 0, 0 and 0. The input is turned like the others, so it needn't be at 0, and it may wrap. Turning changes only "Offset" and "Wraps at", and the check runs on the offsets that are printed.

Turning can misalign a buffer whose `align` is larger than the result's, or bring the region's end into a row or pixel that `whole` protects. So the plan that's printed is the smallest of the three candidates that can be turned without that, and a tie goes to the earliest. It may have other directions and a larger region than the plan without the option. If no candidate can be turned, no plan is printed, and the exit code is 2. The message is about the plan that you'd get without the option:

    $ printf 'input 8x4 align=8\nstage blur window=3 pad=1 align=1\n' | tmp/overlap --result-at-zero
    overlap: --result-at-zero would put buffer "input" at offset 9, which breaks its `align=8`

No other placing is tried. A chain can always be turned if it doesn't use `whole` and no buffer has a larger `align` than its result.

## Exit codes, time and memory
| Exit code | Meaning |
|-|-|
| 0 | The check passed, or `--help` was printed |
| 1 | The check failed, which would be a bug in this program |
| 2 | The command line or the chain has a mistake, the file couldn't be read, or `--result-at-zero` would break an `align` or a `whole` |
| 3 | The output couldn't be written |
| 101 | The program panicked, which would be a bug in it too |
| 102 | Memory ran out. If it was the check that couldn't get its memory, the plan has been printed, but not checked |
| 141 | The output's reader went away, as with `\| head` |

A system that promises more memory than it has may kill the check instead of refusing it. So take a plan as checked only if the exit code is 0.

Planning usually takes a few milliseconds. You can expect well under a second for twenty stages on a 4000x3000 frame, or for a few on a 1000000x1 signal, with any settings, and with `--result-at-zero` too. Without `align` and `whole`, the image's size makes no difference.

There's one known exception. With those settings the region's size has to be searched for, and the search never settles for a larger region to save time. So a rare chain, in which millions of sizes each miss by a few bytes, may take seconds to plan. examples/slowest.chain takes about 2 s, and there may be slower ones.

The check takes 4 bytes of memory for each byte of the region, and time in proportion to the buffers, whatever the windows: about 0.3 s for two stages on a 12-megapixel frame, and about 20 to 30 s and up to 8 GiB for a stage at the limit.

## What's proved, and what's tested
The program makes three promises, and Stet's compiler proves each of them for every chain, with `--result-at-zero` or without.

1. **No write lands on a byte that a later step still has to read.** That holds even where a buffer wraps around the region's end, and every buffer fits in the region.
2. **Each lead is the smallest safe one for its direction, and comes with the access that forces it.** Every smaller lead, down to 0, is unsafe. Any lead above 0 comes with a write and a later read that the stage really makes, and that would share an address with one byte less.
3. **The plan never needs more memory than keeping input and output separate.** The plan's first line gives both figures. The second is rounded up to a multiple of the largest `align`, so separate buffers that you placed by hand might save that rounding.

The proofs are about the chain once it has been read, and the plan's numbers before they're printed. They rely on your code doing its part, as "What your code has to do" says.

### What else is proved
**The plan follows the rules on this page.** An output has a pixel for each place where the window fits, and no others. Directions that you fix are kept, and the candidates and the choice among them are as described, so without the option, fixing every open direction the same way wouldn't let the outputs be placed in less. The region and the Extras are as described too: the search skips no size that works, and the buffers alternate only if none does. Before any turning, the input is at offset 0, and the offsets use exactly the leads plus the Extras. Every row is aligned, and the region's end cuts nothing that `whole` protects.

**The figures mean what they say.** Each Needs is as "Reading a plan" gives it, and none is above the region's size. For a stage with no Extra, it's the smallest region in which that stage is safe with its direction and lead. "Wraps at" is the byte that lands at address 0, and there's none unless the buffer crosses the region's end.

**Without `align` and `whole`, nothing is moved.** Every Extra is 0, and the region is the largest Needs. No other choice of the open directions, each at its smallest safe lead, would fit in less than the first candidate does.

**`--result-at-zero` puts the result at offset 0, in one piece.** Turning changes only the offsets. That it breaks no `align` or `whole` is checked on every turn. The option is refused only if no candidate passes that check, so never for a chain without those settings, and the turn that's refused is of the plan without the option.

**The labeled check fails if a needed byte is lost, and passes otherwise,** whatever the region, offsets and directions. A byte is needed if a step reads it, or if it's part of the chain's result. It's lost if its own buffer wraps around onto it, or if a stage writes over it before a later step reads it. The check doesn't look at `align` or `whole`. It's run on the plan that was printed, for the chain that was read, and the planner's own plans always pass. Exit code 0 means that it ran and passed, unless you asked for help or the command line was refused. A failed check gives 1, if its report can be written.

**The program doesn't crash, as long as memory doesn't run out.** Reading, planning and turning always finish, without a panic or an overflow, and printing never panics. The check always finishes too. It could panic only in its loop over the stages, as it would if its count of steps reached 2^63.

### What's only tested
- **Reading** is only tested. That covers opening the file that you name, the defaults and rounded rows, which comments are refused, and which mistake is reported.
- **Printing** is only tested after the plan's first line. That covers sending the text to standard output, each number's place, the Extra column, which stages are said to work in place, and what the check's line says: the count of steps, or the byte and step at fault.
- **Exiting** with the code that was worked out is only tested, and so are the codes 2, 3 and 141. Code 102 was only tried by hand.
- **Three things about `--result-at-zero`** are only tested: that it changes no text outside the table of buffers, that a refusal names the first buffer at fault and the right setting, and that a chain without `whole` can be turned if its result has the largest `align`.
- **That the first candidate is printed** for a chain without `align` and `whole` is only tested.
- **The time that planning takes** is tested on 200 drawn chains and some hard ones. Other tests show that the largest buffers, windows and chains get through.

The proofs' terms, such as "reads" and "safe", are defined for single bytes in src/rules.stet. In case those have a slip, the tests also compare the planner and the check with a separate model in src/model.tests, which lists every access and tries every size and offset.

## Working on the program
`stet prove --thorough` checks the proofs, and `stet test --thorough --scripts` runs the tests. NOTES.md has the rules that must always hold.

| In src/ | What it does |
|-|-|
| main.stet | It reads a chain (parse.stet), chooses a plan, turns it if asked (turn.stet), prints it (report.stet) and checks it (check.stet). |
| choose.stet | It chooses among the three candidates. |
| plan.stet | It plans one candidate, from its leads and directions (lead.stet, passes.stet), its region's size (region.stet, search/) and its offsets (placing.stet, layout.stet). |
| search/ | It finds the smallest region. Start at the top of search/search.stet. |
| command/ | It tests what the command prints, rule by rule. |

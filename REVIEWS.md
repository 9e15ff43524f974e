# Reviews

## 2027-01-09, at f0cd5b3
**No bug was found.**

### What was tried
- 20,000 random small chains that use every setting, with and without `--result-at-zero`, against a new brute-force model that lists every access and tries every lead, size and Extra. Every printed figure, forcing access and refusal agreed, and running each plan on labeled bytes lost nothing. The buffers alternated in 13 of the chains, and the turn was refused in 2,808.
- Odd text: a byte order mark, CR LF, lone CRs, UTF-16, Latin-1 in a comment, control characters, wide and long names, malformed and huge numbers, two chains in one file, a file cut short, and a plan piped back in.
- Odd command lines: the option repeated, misspelled or given a value, and a link, a folder, a closed standard input and a file name that isn't UTF-8.
- The limits: 1 GiB buffers, an `align` and a window of 2^30, a region of 2 GiB less a byte, and too little memory for the check, which prints the plan and exits with 102.
- A search for chains that are slow to plan. The worst took about 0.01 s for 20 stages on 4000x3000, 0.25 s for five on 1000000x1, and 1 s for five on 10000000x1. The slowest check took 31 s. README.md gives 0.14 s for the second and about 20 s for the check.

### For the owner to decide
These follow the written rules, but could hurt a user. The worst is first.

1. **`--result-at-zero` refuses ordinary chains that use `whole=row`.** This is the open question in NOTES.md. It refused 51 of the 150 chains of two or three common stages that were tried on `input 320x240 whole=row`. One is `stage edge window=3` and then `stage rgb pixel=3`. With `direction=backward` on `rgb`, that chain is accepted, and takes less memory too (227052 bytes, not 227370). The refusal doesn't hint at that. Should other directions be tried, or suggested?
2. **With `whole=row`, the chosen direction can double the region.** `input 1000x1 whole=row` and `stage smooth window=3x1 pad=1,0,1,0` gets 2000 bytes, which saves nothing. With `direction=backward` it gets 1001. Rule 5 chooses before any Extra, and the plan doesn't say that there's a better choice.
3. **A filter that mirrors the image at its edges may not be safe in a plan that passed.** `pad` is taken to read nothing, and a chain can't say otherwise. `input 8x4` and `stage sharpen window=2 pad=1,1,0,0` is said to work in place, going backward. If the code reads column 1 in place of column -1, step (0,y) reads a pixel that step (1,y) has just written over. The camera example has two such windows.
4. **Rounding can take the region above what separate buffers need.** `input 8x1 whole=row` and `stage smooth window=3x1 pad=1,0,1,0 align=16` gets 32 bytes, where the 16-byte output and then the 8-byte input would fit in 24. Rule 4 allows that, though SPEC.md's last promise reads as if it didn't. The excess is less than the largest `align`.
5. **A stage can be hidden in a comment.** A lone CR there is refused, but U+2028, U+0085 and a form feed aren't, and some editors show those as line breaks. With U+2028 between `stage a # x` and `stage b pixel=3`, only `a` is planned, and the exit code is 0.

Also seen, and already settled by the owner: a stage that leaves input unread may get more than it could fit in. `input 9x1` and `stage s window=1x4 stride=7x1 pad=0,2,0,3` gets 12 bytes.

## 2027-01-09, second review, at 4233c52
**One bug was found, and it's a mild one:** some chains take seconds to plan. No wrong or unsafe plan was found.

### Bug: 20 stages on a 4000x3000 frame can take seconds to plan
The input is a chain with `whole=pixel` whose last stage makes one block from the whole frame, as an encoder does:

    {
      echo 'input 4000x3000 pixel=4 whole=pixel'
      printf 'stage gray pixel=1\nstage color window=3 pad=1 pixel=4\n%.0s' 1 2
      yes 'stage blur window=3 pad=1' | head -n 15
      echo 'stage pack window=4000x3000 pixel=48000000'
    } | tmp/main

- **The right answer** is a plan that's printed at once. NOTES.md says that planning takes "well under a second for 20 stages on a 4000x3000 frame", "whatever `align` and `whole` are". README.md says about a millisecond.
- **The program** prints nothing for 2.4 s, in each of three runs on an idle machine. Then it gives a region of 72248058 bytes, and the check passes. With `whole=row` or `whole=byte` in the first line, the plan comes in under 0.01 s.
- **It can be worse.** With `pixel=12` in place of each `pixel=4`, and `pixel=144000000` in the last stage, it takes 5 s. A search among 20-stage chains that end this way found one that takes 6 s with just 3x3 and 5x5 windows, pixels of 1 to 4 bytes before the last stage, and open directions. Its slowest took 16 s.

Without such a last stage, the same search found nothing above 0.01 s for 20 stages on that frame. Five stages on 1000000x1 took at most 0.21 s.

### What else was tried
These were chosen because the first review left them out. None showed a bug.
- 18,880 random chains of 2 to 25 stages, on images up to 48x32, 500x1 and 1x300, and the 8,872 of them that `--result-at-zero` accepted. Each was run as firmware would run it, with real bytes and addresses taken from the printed Offset and "Wraps at". Every read matched a run in separate buffers, and every `align` and `whole` held.
- Streams: a terminal, one that hangs up, a named pipe, non-blocking pipes that are fed and drained slowly, and a file that's replaced again and again while it's read. Also a limit on the output file's size, and signals during reading and during the check. No run that was cut short exited with 0.
- Names in right-to-left and joining scripts, emoji and invisible characters. Settings that are nearly right, such as `window=3×3`, `row=1k` or two joined by a no-break space, were all refused.
- File names that look like options, with and without `--`.
- A chain of a million stages, which took under 4 s and about 740 MiB.

There's nothing new for the owner to decide. The first review's five cases still stand.

# Reviews

## 2027-01-08, at 9b8d9a8: no bug found

### What was tried
- **854 whole games on new seeds, asking `why` about all 147 pairs at every prompt** (1.4 million replies). The player followed the hints or `why`'s advice, studied everything, guessed at random, guessed always right or always wrong, or piled wrong claims on a few signs.
  - No pair was called proved or ruled out against the answer. `why` never pointed to a studied fragment, and all 8,035 pairs whose advice was followed were then settled.
  - `notes`, `journal` and `fragments` agreed with the moves at every prompt, and each game played out the same with the questions left out.
  - test/referee.py passed the 170 games that it was given. No line was over 80 columns, and the slowest reply took 0.12 s.
- **3,966 more games of random moves,** with seeds from the whole 64-bit range. All came to an end, with no panic and no wrong "proven" paper.
- **Odd input:** CR LF, tabs, capitals, NUL, non-ASCII look-alikes, huge and signed numbers, repeated moves, a 200 MB line, no last newline, Ctrl-D and an arrow key in a terminal, a folder or nothing as input, a full disk as output, the program piped into itself, and the smallest, largest and malformed seeds.

### For the owner to decide
These are all deliberate, but a player could be misled. The counts in 1 and 3 come from seeds 1 to 100, played by their hints.

1. **`why` often points to no fragment when one study would in fact settle the pair.** This is the open question in NOTES.md: it names only a fragment that's sure to work, so as not to give away what's under a crust.
   - With `--seed 1`, on the first turn, `why ba <>` ends "I can't point to a fragment that would settle it." After `study 1`, the pair is ruled out.
   - With `--seed 4`, after `study 4`, `why ra ##` points to fragment 3, though `study 2` rules the pair out.
   - In a sample of 2,822 open replies, 1,963 pointed to none, and one study would have settled 1,540 of those. Of the 859 that named a fragment, 177 passed over a lower one that would have worked. Neither the reply nor `help` tells the player that only sure fragments count.
2. **`notes` calls a pair "still open" that `why` rules out,** since the grids follow no chains. With `--seed 1`, after `study 1`, `study 2` and `study 3`, the grid has `?` for `==` and `AX`, and `why == AX` rules it out. That was so for about one `?` in ten over the 854 games. The legend says that chains prove more, but not that they rule out more, and a guess at such a pair is sure to cost 3 points.
3. **A rival's estimate can be contradicted two lines later.** With `--seed 10`, after `study 3`, `study 8` and `study 11`, Dr. Orlo says "I doubt this helps either of you", and then comes "That unlocks 1 match for you!" That followed 8 of 488 such remarks. README.md says that estimates may be off.
4. **A rare explanation explains nothing.** With `--seed 12`, after `study 2`, `study 9` and `study 8`, the only step of `why ke <>` is that it "takes trying each case". In the games played by their hints, that was 118 of 88,035 explanations of a ruled-out pair and none of 2,093 proofs, well within the one in fifty that NOTES.md allows.

## 2027-01-08, second review, at 989efd1: no bug found
This one looked where the review above didn't.

### What was tried
- **Old seeds.** On 500 seeds, mixed moves and questions gave the same output as the builds from before each of the last two tickets (cb4ff83 and df5e872), apart from what those tickets added.
- **Leaving early.** `quit` at each of 1,525 prompts in 150 games gave the right glossary rows, totals and HOW IT WAS READ, by test/referee.py's solver. The end of input gave the same page.
- **The stones.** 9,000 seeds, including negative ones and ones that differ only in a high bit, made 9,000 different stones, and each pair was true about one time in seven. On 500, each verse of THE STONE READS had just its fragment's nouns.
- **The quality of the hints and the rivals,** against the referee's solver, in 1,200 games. None of 4,816 "most telling" fragments was one whose crust the player could already work out. "0% likely" and "100% likely" were right all 28,239 times. No conjecture went against its author's evidence, and 412 of 858 were right.
- **A search for the worst case,** by mutating lists of studies and wrong claims (about 4,900 games) towards the slowest reply or the longest explanation. The slowest took 0.11 s, and the longest had 30 steps. The referee passed three of the longest, and no answer to a question was over 80 columns.
- **Waiting.** Eleven minutes' pause in the middle of a line, and eleven with nobody reading the output, lost nothing. The game also carried on after being stopped and resumed, a resize signal, Ctrl-S and Ctrl-Q, and on a non-blocking terminal.

### For the owner to decide
None of these breaks a rule.

1. **Ctrl-C loses a random stone for good.** The seed is printed only after the glossary, and an interrupt ends the program without it. `quit` and Ctrl-D do print it.
2. **Dr. Orlo sometimes studies a fragment that can tell her nothing,** to avoid publishing a link. That was 21 of her 5,890 studies. It's in character, but it amounts to a pass. With `--seed 35`, she does it with fragment 8, after `s 2`, `s 7`, `s 12`, `s 11`, `p ba AX`, `p /\ UL`, `p li |+`, `p ## AX`, `p li EZ` and `s 4`.
3. **A three-way tie reads awkwardly:** "You and Dr. Orlo and Prof. Quill share the honor." That ended 3 of the 1,200 games. One is `--seed 603`, with `s 10`, `s 4`, `s 11`, `s 6`, `p so ::`, `p ba UL`, `p ## IV` and `p do <>`.

# Reviews

## 2027-01-08, at 9b8d9a8: no bug found

### What was tried
- **854 whole games on new seeds, asking `why` about all 147 pairs at every prompt** (1.4 million replies). The player followed the hints or `why`'s advice, studied everything, guessed at random, guessed always right or always wrong, or piled wrong claims on a few signs.
  - No pair was called proved or ruled out against the answer. `why` never pointed to a studied fragment, and all 8,035 pairs whose advice was followed were then settled.
  - `notes`, `journal` and `fragments` agreed with the moves at every prompt, and each game played out the same with the questions left out.
  - test/referee.py passed the 170 games that it was given. No line was over 80 columns, and the slowest reply took 0.12 s.
- **3,966 more games of random moves,** with seeds from the whole 64-bit range. All came to an end, with no panic and no wrong "proven" paper.
- **Odd input:** CR LF, tabs, capitals, NUL, non-ASCII look-alikes, huge and signed numbers, repeated moves, a 200 MB line, no last newline, Ctrl-D and an arrow key in a terminal, a folder or nothing as input, a full disk as output, the program piped into itself, and the smallest, largest and malformed seeds.

### For the owner to decide
These are all deliberate, but a player could be misled. The counts in 1 and 3 come from seeds 1 to 100, played by their hints.

1. **`why` often points to no fragment when one study would in fact settle the pair.** This is the open question in NOTES.md: it names only a fragment that's sure to work, so as not to give away what's under a crust.
   - With `--seed 1`, on the first turn, `why ba <>` ends "I can't point to a fragment that would settle it." After `study 1`, the pair is ruled out.
   - With `--seed 4`, after `study 4`, `why ra ##` points to fragment 3, though `study 2` rules the pair out.
   - In a sample of 2,822 open replies, 1,963 pointed to none, and one study would have settled 1,540 of those. Of the 859 that named a fragment, 177 passed over a lower one that would have worked. Neither the reply nor `help` tells the player that only sure fragments count.
2. **`notes` calls a pair "still open" that `why` rules out,** since the grids follow no chains. With `--seed 1`, after `study 1`, `study 2` and `study 3`, the grid has `?` for `==` and `AX`, and `why == AX` rules it out. That was so for about one `?` in ten over the 854 games. The legend says that chains prove more, but not that they rule out more, and a guess at such a pair is sure to cost 3 points.
3. **A rival's estimate can be contradicted two lines later.** With `--seed 10`, after `study 3`, `study 8` and `study 11`, Dr. Orlo says "I doubt this helps either of you", and then comes "That unlocks 1 match for you!" That followed 8 of 488 such remarks. README.md says that estimates may be off.
4. **A rare explanation explains nothing.** With `--seed 12`, after `study 2`, `study 9` and `study 8`, the only step of `why ke <>` is that it "takes trying each case". In the games played by their hints, that was 118 of 88,035 explanations of a ruled-out pair and none of 2,093 proofs, well within the one in fifty that NOTES.md allows.

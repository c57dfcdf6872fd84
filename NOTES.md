# Notes

## Open questions
None.

## Rules that must always hold
1. Each sign has exactly one counterpart in each other script.
2. No fragment lies: its two lines have the same words.
3. Only the first correct claim of a match earns credit.
4. A rival calls a match proven only when its own evidence forces it, so a proven match is never wrong.
5. Nobody sees what I found in private, and no rival peeks at the answer.
6. Every stone can be read without guessing, and every game comes to an end.
7. An explanation never lies: its sources force its conclusion, and each step follows from what it names.
8. `why` and `nudge` tell me nothing beyond my own evidence, and asking changes nothing in the game.
9. If `why` points to a fragment and I study it next, the pair is no longer open.
10. `why` never points to a fragment that I've already studied.
11. The game never tells me that a pair is open when my evidence settles it.
12. However I leave a game from the prompt, by `quit`, Ctrl-D or Ctrl-C, I'm told its seed, once, and never before I leave or the game ends.

## Other rules
- You move first, then Dr. Orlo, then Prof. Quill. Nobody may pass.
- Any scholar may study any fragment, once. Everyone sees which one they took.
- A mistyped command, a repeated study, or a claim that's already in the journal (right or wrong) costs nothing, and keeps the turn.
- A match that the journal already implies can still be claimed, as a footnote. Those that nobody has claimed when the game ends earn nothing.
- A wrong claim costs the turn as well as points, and everyone learns that the two signs differ.
- A rival may publish what they can't prove, but calls it a conjecture.
- Your own claims are marked proven or conjecture by the same test as the rivals'. The mark doesn't change the credit.
- The grids of `notes` cross out only what a single fragment or paper rules out. A `?` is a pair that's neither crossed out nor published, and the legend says to check it with `why`, since chains may settle it.
- Each prompt says how many unpublished matches you could prove, but not which. Hints are free, and don't change what the rivals do.
- You're told when a rival studies although they could prove a match that's worth more than a footnote. When they publish, you're told what they estimated, and how many matches it unlocks for you. What your own papers unlocked is secret until the glossary.
- A rival's estimates, and the paper that goes into a drawer, come from their own evidence, and may hint at it.
- The rivals share one stream of random numbers, so Dr. Orlo's private evidence can change which move Prof. Quill picks. He learns nothing from it, and your evidence plays no part.
- A breakthrough tells everyone its word's English.
- The glossary's Unlocked counts the unpublished matches that a paper newly let someone other than its author prove, each once. The paper that ends the game unlocks none. A rival's estimate and a hint's count in the same way, so a match that's new to one scholar counts even if the other had it.
- Scholars who tie for the most credit share the win.
- The end of input is the same as `quit`: the glossary is shown, nobody wins, and the exit code is 0.
- Ctrl-C prints a line break and then the seed's line, and the program ends by the interrupt, so a shell reports 130. A reply that wasn't yet printed is dropped. If output is stuck because nobody is reading it, the program ends after about a second, without the seed.

### Explanations
- A conclusion's sources are fragments that the scholar has studied and papers in the journal, wrong ones included. They're enough to force it, and none can be left out.
- Where several lists would do, one that takes few steps is preferred. The same evidence always gives the same list, in whatever order the fragments were studied, but a new fragment or paper may change it.
- A pair that's in the journal rests on its own paper alone. Otherwise no fragment is listed if the journal alone is enough, and failing that, no paper if the fragments alone are. Fragments come first, by number, and then papers, oldest first, with their authors.
- `why` reads its signs and refuses mistakes as `publish` does. It says whether your evidence proves the pair, rules it out or leaves it open, with the signs in a paper's order.
- For an open pair, it lists exactly what each sign could still mean in the other's script. Otherwise it lists the sources, with both lines of each fragment, and then numbered steps, unless the pair is in the journal.
- An open pair's reply ends, unindented, with "Studying fragment 4 would settle it." That's the lowest fragment that you haven't studied which, added to your evidence, proves the pair or rules it out in every reading that fits that evidence. Chains count, and it doesn't matter whether a rival has studied it. If there's none, the line is "No single study is sure to settle it." A fragment that would settle the pair only by luck is passed over, since naming it would break rule 8.
- A step states one fact, and names the sources or earlier steps that it follows from: what a fragment or paper allows, a sign that's taken (or two, by two others between them), what's left, or a chain through the third script. Every source is used, and every step leads to the conclusion, which is the last.
- Where such steps fall short, the last says that it takes trying each case. In ordinary games, at most one explanation in fifty does. That's counted over those with steps, for every pair at every prompt of a game that's played by its hints, with proved and ruled-out pairs apart.
- `nudge` takes the unpublished match that you can prove which earns most, and the first in `hint`'s order on a tie. It gives the first sign, the script to look in, the credit and the sources that `why` would give, with fragments by number alone. It doesn't state the match. With nothing to prove, it says what `hint` says.
- HOW IT WAS READ comes between the glossary's table and THE STONE READS, also after `quit`. It has each link and breakthrough that was published as proven, in order, with its author and its sources among what they held just before, fragments by number alone. With nothing to list, there's no heading.
- Lines fit 80 columns, and each reply takes under a second, even with a journal full of wrong claims.

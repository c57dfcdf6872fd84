# Notes

## Rules that must always hold
1. Each sign has exactly one counterpart in each other script, and no fragment lies: its two lines have the same words.
2. Only the first correct claim of a match earns credit.
3. A rival calls a match proven only when its own evidence forces it, so a proven match is never wrong.
4. Nobody sees what I found in private, and no rival peeks at the answer.
5. Every stone can be read without guessing, and every game comes to an end.
6. The game never lies about my evidence. An explanation's sources force its conclusion, each step follows from what it names, and no pair is called open when my evidence settles it.
7. `why` and `nudge` tell me nothing beyond my own evidence, and asking changes nothing in the game.
8. If `why` points to a fragment, I haven't studied it, and if I study it next, the pair is no longer open.
9. However I leave a game from the prompt, by `quit`, Ctrl-D or Ctrl-C, I'm told its seed, once, and never before I leave or the game ends.

## Other rules

### Moves
- You move first, then Dr. Orlo, then Prof. Quill. Nobody may pass.
- Any scholar may study any fragment, once. Everyone sees which one they took.
- A mistyped command, a repeated study, or a claim that's already in the journal (right or wrong) costs nothing, and keeps the turn.
- A wrong claim costs the turn as well as points, and everyone learns that the two signs differ.
- A claim that its author can't prove, whether yours or a rival's, is marked as a conjecture. The mark doesn't change the credit.
- A breakthrough tells everyone its word's English.

### What you're told
- Each prompt says how many unpublished matches you could prove, but not which.
- You're told when a rival studies although they could prove a match that's worth more than a footnote. When they publish, you're told what they estimated, and how many matches it unlocks for you. What your own papers unlocked is secret until the glossary.
- A paper *unlocks* the unpublished matches that it newly lets someone other than its author prove. Each counts once, and one that's new to one scholar counts even if the other had it. The paper that ends the game unlocks none. The glossary's Unlocked column, a rival's estimate and a hint all count in this way.
- An estimate is an average over 24 imagined readings that fit its maker's evidence, given which fragments the others were seen to take. It's exact when its maker knows all that the others have read, and otherwise it may be off.
- A hint doesn't change what the rivals do.
- The grids of `notes` cross out only what a single fragment or paper rules out. A `?` is a pair that's neither crossed out nor published, and the legend says to check it with `why`, since chains may settle it.

### Explanations
- A conclusion's sources may include wrong papers. A pair that's in the journal rests on its own paper alone. Otherwise no fragment is listed if the journal alone is enough, and failing that, no paper if the fragments alone are.
- Where several lists would still do, one that takes few steps is preferred. The same evidence always gives the same list, in whatever order the fragments were studied, but a new fragment or paper may change it. Fragments come first, by number, and then papers, oldest first, with their authors.
- `why` reads its signs and refuses mistakes as `publish` does, and replies with the signs in a paper's order. For a settled pair, it lists the sources, with both lines of each fragment, and then numbered steps, unless the pair is in the journal.
- A step states one fact, and names the sources or earlier steps that it follows from: what a fragment or paper allows, a sign that's taken (or two, by two others between them), what's left, or a chain through the third script. Every source is used, and every step leads to the conclusion, which is the last.
- Where such steps fall short, the last says that it takes trying each case. In ordinary games, at most one explanation in fifty does. That's counted over those with steps, for every pair at every prompt of a game that's played by its hints, with proved and ruled-out pairs apart.
- For an open pair, `why` lists exactly what each sign could still mean in the other's script, and ends, unindented, with a line such as "Studying fragment 4 would settle it." That's the lowest fragment that would settle the pair whatever is under its crust. Chains count, and it doesn't matter whether a rival has studied it. If there's none, the line is "No single study is sure to settle it." A fragment that would settle the pair only by luck is passed over, since naming it would break rule 7.
- `nudge` takes the unpublished match that you can prove which earns most, and the first in `hint`'s order on a tie. It gives the first sign, the script to look in, the credit and the sources that `why` would give, with fragments by number alone. With nothing to prove, it says what `hint` says.

### The end of a game
- Matches that nobody has claimed earn nothing, and scholars who tie for the most credit share the win.
- HOW IT WAS READ comes between the glossary's table and THE STONE READS, also after `quit`. It has each link and breakthrough that was published as proven, in order, with its author and its sources among what they held just before, fragments by number alone. With nothing to list, there's no heading.
- The end of input is the same as `quit`: nobody wins, and the exit code is 0.
- Ctrl-C prints a line break and then the seed's line, and the program ends by the interrupt, so a shell reports 130. A reply that wasn't yet printed is dropped. If output is stuck because nobody is reading it, the program ends after about a second, without the seed.

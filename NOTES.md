# Notes

## Open questions
SPEC.md is a brief, so these were decided here. The owner may want another answer.

- **Can a match be claimed when the journal already implies it?** Yes, since the first correct claim earns credit. But it's a *footnote*, worth the least.
- **What does a wrong claim cost?** Points and the turn, and everyone learns that the two signs differ. Otherwise guessing would beat deducing.
- **May a rival publish what it can't prove?** Yes, but it calls that a conjecture.
- **When does the game end?** When the journal alone forces every match. Footnotes that nobody has claimed by then earn nothing.
- **May a rival's words hint at what they studied?** Yes. Their estimates, and the paper that goes into a drawer, come from their own evidence. Dropping those would tell you less, but nothing would show that they estimate at all.
- **Should each rival have their own random numbers?** They share one stream, so Dr. Orlo's private evidence can change which move Prof. Quill picks, though he learns nothing from it and your evidence plays no part. A stream each would end that, but would change the game for every seed.

## Rules that must always hold
1. Each sign has exactly one counterpart in each other script.
2. No fragment lies: its two lines have the same words.
3. Only the first correct claim of a match earns credit.
4. A rival calls a match proven only when its own evidence forces it, so a proven match is never wrong.
5. Nobody sees what I studied in private, and no rival peeks at the answer.
6. Every stone can be read without guessing, and every game comes to an end.

## Other rules
- You move first, then Dr. Orlo, then Prof. Quill. Nobody may pass.
- Any scholar may study any fragment, once. Everyone sees which one they took.
- A mistyped command, a repeated study, or a claim that's already in the journal (right or wrong) costs nothing, and keeps the turn.
- Your own claims are marked proven or conjecture by the same test as the rivals'. The mark doesn't change the credit.
- Each prompt says how many unpublished matches you could prove, but not which. Hints are free, and don't change what the rivals do.
- You're told when a rival studies although they could prove a match that's worth more than a footnote. When they publish, you're told what they estimated, and how many matches it unlocks for you. What your own papers unlocked is secret until the glossary.
- A breakthrough tells everyone its word's English.
- The glossary's Unlocked counts the unpublished matches that a paper newly let someone other than its author prove, each once. The paper that ends the game unlocks none. A rival's estimate and a hint's count in the same way, so a match that's new to one scholar counts even if the other had it.
- Scholars who tie for the most credit share the win.
- The end of input is the same as `quit`: the glossary is shown, nobody wins, and the exit code is 0.

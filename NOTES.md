# Notes

## Open questions
SPEC.md is a brief, so these were decided here. The owner may want another answer.

- **Can a match be claimed when the journal already implies it?** Yes, since the first correct claim earns credit. But it's a *footnote*, worth the least.
- **What does a wrong claim cost?** Points and the turn, and everyone learns that the two signs differ. Otherwise guessing would beat deducing.
- **May a rival publish what it can't prove?** Yes, but it calls that a conjecture.
- **When does the game end?** When the journal alone forces every match. Footnotes that nobody has claimed by then earn nothing.

## Rules that must always hold
1. Each sign has exactly one counterpart in each other script.
2. No fragment lies: its two lines have the same words.
3. Only the first correct claim of a match earns credit.
4. A rival calls a match proven only when its own evidence forces it, so a proven match is never wrong.
5. Nobody sees what I studied in private, and no rival peeks at the answer.
6. Every stone can be read without guessing, and every game comes to an end.

# First to Read the Stone

A deduction race for the terminal. One stone carries the same text in three invented scripts, and it lies in twelve fragments. You and two computer scholars take turns to study a fragment in private, or to publish a claim that two signs mean the same. Publishing earns credit, and may hand a rival the link that they were missing. A game takes about ten rounds.

    stet build
    tmp/main             # a new stone
    tmp/main --seed 1    # the same stone, with the same rivals, every time

## How to play
Each sign has exactly one counterpart in each other script. A fragment has the same two or three words in two scripts, in no set order. Everyone can read its face, and a study shows you the line under its crust. On stone 1, `study 1`, `study 2` and `study 3` find:

    li ra  has the same words as  <> ##
    ke mu  has the same words as  == |+
    ke li  has the same words as  <> ==

The last two share only `ke` and `==`, so those match, and `mu` must be `|+`. Meanwhile Prof. Quill has published that `mu` means `AX`. So `publish mu |+` ties that word across all three scripts, for 5 points.

| Claim | Credit |
|-|-|
| A *link*, the first match known for its word | +2 |
| A *breakthrough*, the word's second | +5 |
| A *footnote*, which already follows from the journal | +1 |
| A wrong claim | -3 |

When the journal settles every sign, the glossary credits each discovery, you get to read the text, and the most credit wins.

`fragments`, `notes`, `journal`, `hint` and `help` don't use your turn, and `quit` shows the answer. `s`, `p`, `f`, `n` and `j` are short for study, publish, fragments, notes and journal.

Before each move, a rival imagines readings that fit their own evidence, and works out what a claim would let the others prove from the fragments that they were seen to take. Dr. Orlo never guesses, and sits on a match that would give too much away. Prof. Quill publishes sooner, and sometimes risks a conjecture.

## What's proved
- Each sign has exactly one counterpart in each other script, and both lines of every fragment have the same words.
- While the game lasts, the first claim of a match is accepted, and no later one is. A claim in the journal earns credit if it's correct, and only then.
- A claim is recorded as proven only if it holds in every reading that fits its author's evidence, which is just the journal and the fragments that they studied. So it's never wrong.
- The view that a scholar is given doesn't depend on the answer, or on what's under a crust that they haven't cleaned, except through the journal.

## What's only tested or checked
- That every forced match is found. The solver is compared with trying every pairing, on stones where three words are given.
- That a stone can be read without guessing. Each is checked as it's made, and thrown away if it can't.
- How much a correct claim earns, the totals, the winner, and that games come to an end.
- The rivals' estimates and choices, and that each is handed their own view.
- All that's printed, including the word "proven". test/play.py plays whole games, and compares the glossary with what was announced.

# First to Read the Stone

A deduction race for the terminal. One stone carries the same text in three invented scripts, and it lies in twelve fragments. You and two computer scholars take turns to study a fragment in private, or to publish a claim that two signs mean the same. Publishing earns credit, and may hand a rival the link that they were missing. A game takes about ten rounds.

    stet build
    tmp/main             # a new stone
    tmp/main --seed 1    # the same stone, with the same rivals, every time

## How to play
Each sign has exactly one counterpart in each other script. A fragment has the same two or three words in two scripts, in no set order. Everyone can read its face, and a study shows you the line under its crust. On stone 1, `study 1`, `study 2` and `study 3` find:

    li ra  has the same words as  <> ##
    ke mu  has the same words as  == |+
    ke li  has the same words as  <> ==

The last two share only `ke` and `==`, so those match, and `mu` must be `|+`. Meanwhile Prof. Quill has published that `mu` means `AX`. So `publish mu |+` ties that word across all three scripts, for 5 points.

| Claim | Credit |
|-|-|
| A *link*, the first match known for its word | +2 |
| A *breakthrough*, the word's second | +5 |
| A *footnote*, which already follows from the journal | +1 |
| A wrong claim | -3 |

When the journal settles every sign, the glossary credits each discovery and shows what each proven link and breakthrough rested on, you get to read the text, and the most credit wins.

`fragments`, `notes`, `journal`, `hint`, `nudge`, `why` and `help` don't use your turn, and `quit` shows the answer. `s`, `p`, `f`, `n`, `j` and `w` are short for study, publish, fragments, notes, journal and why.

If you're stuck, `nudge` says which sign to look at, and which fragments and papers to use. `why` says whether your evidence proves a pair, rules it out or leaves it open. Here's `why mu |+`:

    Your evidence proves that mu means |+.
    That rests on:
      fragment 2:  ke mu  has the same words as  == |+
      fragment 3:  ke li  has the same words as  <> ==
    Step by step:
      1. mu means == or |+, because mu is on fragment 2.
      2. mu doesn't mean <> or ==, because fragment 3 has <> and == but not mu.
      3. mu means |+, the only Wedge sign left for mu by steps 1 and 2.

If the pair is open, `why` says what to study. Here's `why ba >>`:

    Your evidence leaves open whether ba means >>.
      ba could mean /\, >> or ::.
      >> could mean ba, do or so.
    Studying fragment 4 would settle it.

That's the lowest fragment that you haven't studied which is sure to prove the pair or rule it out, whatever is under its crust. If there's none, the line is "I can't point to a fragment that would settle it." A study may still settle the pair by luck, but `why` can't see under a crust any more than you can.

Before each move, a rival imagines readings that fit their own evidence, and works out what a claim would let the others prove from the fragments that they were seen to take. Dr. Orlo never guesses, and sits on a match that would give too much away. Prof. Quill publishes sooner, and sometimes risks a conjecture.

## What's proved
These cover every call that returns. Only the solver's search is also proved not to panic, apart from running out of stack.

**The stone**
- Each sign has exactly one counterpart in each other script, and both lines of every fragment have the same words.
- Every stone can be read without guessing: its fragments force every match. That holds because each new stone is checked, and thrown away if they don't.
- The solver calls a match forced if it holds in every reading that fits the evidence, and only then.

**The race**
- While the game lasts, a scholar's first study of a fragment and the first claim of a match are accepted, and no later one is. An accepted move is recorded for the scholar who made it, and the turn moves on. A refused one changes nothing.
- The move that's made for you is the one that was read from your line, and it's made unless the rules refuse it. Nothing else that you type changes the game.
- A claim earns what the table above says. A scholar's total is the credit of their own papers, and the leaders are those with the most.
- A claim is recorded as proven just when its author's evidence forces it, so a proven claim is never wrong. That evidence is the journal and the fragments that they studied.
- The game is over just when the journal forces every match, and play stops with that reply. Until then, each scholar has a fragment left to study or a match that they can prove.
- No game has more than 183 moves. Working out a reply always comes to an end, and leaves it your turn unless the game has ended or you've quit.
- A rival never chooses to repeat a study or a claim, and one who takes no chances publishes only what they can prove.
- The count that's recorded as a paper's Unlocked is the number of unpublished matches that it newly let another scholar prove. It's 0 for the paper that ends the game.

**Explanations**
- A pair is found to be proved, ruled out or open just when it is, by the same evidence that judges your claims. The meanings that are found for a sign are just those that it could still have.
- The fragment that's found for an open pair is one that you haven't studied, and once you have, the pair is proved or ruled out, whatever the rivals do meanwhile. It's the lowest that would settle the pair whatever your evidence allows its crust to hide, and none is found only if there's no such fragment.
- The sources that are chosen for a conclusion are among the scholar's own, they force it, and none can be left out. They're the pair's own paper if that's enough, or else just papers if the journal is enough, or else just fragments if those are.
- Each step follows from the sources and earlier steps that it names. Every source is named, every step but the last is named by a later one, and the last is the conclusion. That's checked on every call, by the proved solver, and the program would stop before it showed steps that failed.
- What's recorded for HOW IT WAS READ is what each paper's author held just before publishing.
- `why` and `nudge` change nothing, not even the rivals' random numbers. Like every reply, they keep the secrets below.

**Secrets**
- The view that a scholar is given doesn't depend on the answer, or on what's under a crust that they haven't cleaned, except through the journal. A paper tells only its author, match, verdict and basis, and a breakthrough's noun.
- Until the game ends or you quit, the opening and each reply depend only on your view, what you typed, and each rival's move, estimate and whether they're holding back. Those three do come from the rival's own evidence, so they can hint at it.
- Each rival's move is the one that they chose from their own view of the game as it stood. The two draw on one stream of random numbers, which nothing else touches during play, though where one leaves it can depend on their own evidence.

## What's only tested
- That making a stone soon finds one that can be read, and that a fragment's lines spell out its verse.
- That a rival always comes up with a move, which temper each has, how good their choices are, and when they're said to hold back.
- The estimates, in remarks and hints. The deduction inside them is proved to find just the forced matches, given a reading that fits. What it's given and what's counted are tested: an estimate has to be exact when its maker knows all that the others have read. Otherwise it's an average over 24 imagined readings, and may be off.
- That steps which pass the check are always found, that each is simple enough to check by eye, and that at most one explanation in fifty takes trying each case. Over 300 games played by their hints, that was none of 6,222 proofs, and about 1 in 720 of those that ruled a pair out.
- Which match a nudge picks, which papers HOW IT WAS READ lists, the order of the sources, and that the words of all three are true to what was worked out, including the line that says what to study. test/questions.py asks about every pair in whole games, and test/reasons.py checks a sample of the printed replies, a step at a time. slow/many_questions.sh plays more games.
- That lines fit 80 columns, and that a reply takes under a second. test/crowded_journal.stet tries up to 100 wrong claims.
- Reading what you type, and that the program prints the replies and nothing more than the seed.
- That the printed words are true to the record, including "proven", the hints, the winner and the glossary. test/play.py plays whole games against the built program. test/referee.py, which has a solver of its own, works out what each prompt, announcement, hinted price and glossary row should be.
- That "forced", as the proofs define it, means what it should. It's compared with trying every pairing where three words are given, and with the referee's solver on whole games.

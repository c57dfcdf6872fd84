# First to Read the Stone

A deduction race for the terminal. One stone carries the same text in three invented scripts, and it lies in twelve fragments. You and two computer scholars take turns to study a fragment in private, or to publish a claim that two signs mean the same. Publishing earns credit, and may hand a rival the link that they were missing. A game takes about ten rounds.

    stet build
    tmp/main             # a new stone
    tmp/main --seed 1    # the same stone, with the same rivals, every time

## How to play
Each sign has exactly one counterpart in each other script. A fragment has the same two or three words in two scripts, in no set order. Everyone can read its face, and a study shows you the line under its crust. On stone 1, `study 1`, `study 2` and `study 3` find:

    li ra  has the same words as  <> ##
    ke mu  has the same words as  == |+
    ke li  has the same words as  <> ==

The last two share only `ke` and `==`, so those match, and `mu` must be `|+`. Meanwhile Prof. Quill has published that `mu` means `AX`. So `publish mu |+` ties that word across all three scripts, for 5 points.

| Claim | Credit |
|-|-|
| A *link*, the first match known for its word | +2 |
| A *breakthrough*, the word's second | +5 |
| A *footnote*, which already follows from the journal | +1 |
| A wrong claim | -3 |

When the journal settles every sign, the glossary credits each discovery and shows what each proven link and breakthrough rested on, you get to read the text, and the most credit wins.

`fragments`, `notes`, `journal`, `hint`, `nudge`, `why` and `help` don't use your turn, and `quit` shows the answer. `s`, `p`, `f`, `n`, `j` and `w` are short for study, publish, fragments, notes, journal and why.

To leave a stone and try it again later, press Ctrl-C. That prints "To play this stone again, use --seed N." and gives nothing else away. `quit` and Ctrl-D print the same line, but after the answer.

If you're stuck, `nudge` says which sign to look at, and which fragments and papers to use. `why` says whether your evidence proves a pair, rules it out or leaves it open. Here's `why mu |+`:

    Your evidence proves that mu means |+.
    That rests on:
      fragment 2:  ke mu  has the same words as  == |+
      fragment 3:  ke li  has the same words as  <> ==
    Step by step:
      1. mu means == or |+, because mu is on fragment 2.
      2. mu doesn't mean <> or ==, because fragment 3 has <> and == but not mu.
      3. mu means |+, the only Wedge sign left for mu by steps 1 and 2.

If the pair is open, `why` says what to study. Here's `why ba >>`:

    Your evidence leaves open whether ba means >>.
      ba could mean /\, >> or ::.
      >> could mean ba, do or so.
    Studying fragment 4 would settle it.

That's the lowest fragment that you haven't studied which is sure to prove the pair or rule it out, whatever is under its crust. If there's none, the line is "No single study is sure to settle it." A study may still settle the pair by luck, but `why` can't see under a crust any more than you can.

Before each move, a rival imagines readings that fit their own evidence, and works out what a claim would let the others prove from the fragments that they were seen to take. Dr. Orlo never guesses, and sits on a match that would give too much away. Prof. Quill publishes sooner, and sometimes risks a conjecture.

## What's proved
The proofs are about what the program works out and records. Reading what you type, and getting those results onto the screen in the right words, are only tested. Nor do the proofs rule out a crash, except in the solver's search, which could only run out of stack.

A scholar's *evidence* is the journal and the fragments that they've studied. A *reading* is one way to match up all the signs, and evidence *forces* a match if every reading that fits it has that match.

**The stone**
- Each sign has exactly one counterpart in each other script, and both lines of every fragment have the same words.
- Every stone can be read without guessing: its fragments force every match. That's checked for each new stone, which is thrown away if they don't.
- The solver finds every forced match, and no others.

**The race**
- While the game lasts, a scholar's first study of a fragment and the first claim of a match are accepted, and repeats are refused. An accepted move is recorded for the scholar who made it, and the turn moves on. A refused one changes nothing.
- The move that was read from your line is the one that's made, unless the rules refuse it. Nothing else that you type changes the game, apart from `quit`, which ends it.
- A claim earns what the table above says. A scholar's total is the credit of their own papers, and the leaders are those with the most.
- A claim is recorded as proven just when its author's evidence forces it, so a proven claim is never wrong.
- The game ends as soon as the journal forces every match, and no sooner unless you quit. Until then, each scholar has a fragment left to study or a match that they can prove.
- No game has more than 183 moves, and working out a reply never goes on forever. After each reply it's your turn, unless the game has ended.
- A rival never chooses to repeat a study or a claim. One who takes no chances publishes only what they can prove, but that Dr. Orlo is such a rival is only tested.
- A paper's count for the glossary's Unlocked column is the number of unpublished matches that it newly let another scholar prove. It's 0 for the paper that ends the game.

**Explanations**
- `why` finds a pair proved if your evidence forces it, ruled out if no reading that fits has it, and otherwise open. For an open pair, it finds just the meanings that each sign could still have. The grids of `notes` follow no chains, so they can show `?` for a pair that `why` rules out.
- The fragment that `why` picks is one that you haven't studied. Once you have, the pair is proved or ruled out, whatever the rivals do meanwhile.
- It picks the lowest fragment that's sure to settle the pair, whatever is under the crust, and picks none only if none is sure. Another fragment may still settle it by luck.
- The fragments and papers that a conclusion rests on come from the scholar's own evidence. They're enough, and none can be left out. The first choice is the pair's own paper, then papers alone, then fragments alone, and last a mix.
- Each step follows from the fragments, papers and earlier steps that it names. All that's listed is used, and every step leads to the last, which is the conclusion. That's checked for each explanation, and the program would stop before it showed steps that failed.
- For HOW IT WAS READ, each paper is recorded with the evidence that its author had just before publishing.
- `why` and `nudge` change nothing, not even the rivals' random numbers.

**Secrets**
- A scholar's *view* is just the fragments' faces, which script each crust hides, the lines that they've uncovered themselves, who has studied what, and the journal.
- A paper tells only its author, its match, its credit, whether it was proven, and for a breakthrough, the word's English.
- Until the game ends or you quit, the opening and each reply depend only on your view, what you typed, and what the rivals do and say. That includes `why`, `nudge` and `hint`.
- Each rival chooses their move from their own view of the game as it stands, and from random numbers that only the two rivals draw on.
- A rival can still give you hints. Their moves, their estimates, whether they hold a paper back and whether they call one proven all come from their own evidence. And since the two share their random numbers, one's evidence can change which numbers the other gets.

## What's only tested
- That making a stone soon finds one that can be read, and that a fragment's lines spell out its verse.
- That a rival always comes up with a move, which of them takes chances, how good their choices are, and when they're said to hold back.
- The estimates, in remarks and hints. The deduction inside them is proved to find just the forced matches, given a reading that fits. What it's given and what's counted are tested: an estimate has to be exact when its maker knows all that the others have read. Otherwise it's an average over 24 imagined readings, and may be off.
- That steps which pass the check are always found, that each is simple enough to check by eye, and that at most one explanation in fifty takes trying each case. Over 300 games played by their hints, that was none of 6,222 proofs, and about 1 in 720 of those that ruled a pair out.
- Which match a nudge picks, which papers HOW IT WAS READ lists, the order of the sources, and that the words of all three are true to what was worked out, including the line that says what to study. test/questions.py asks about every pair in whole games, and test/reasons.py checks a sample of the printed replies, a step at a time. slow/many_questions.sh plays more games.
- That nothing but `why` calls a pair open.
- That lines fit 80 columns, and that a reply takes under a second. test/crowded_journal.stet tries up to 100 wrong claims.
- Reading what you type, and that the program prints the replies and nothing more than the seed.
- That `quit`, Ctrl-D and Ctrl-C each tell you the seed once, and that Ctrl-C shows nothing else. test/leaving.py tries them at a real terminal.
- That the printed words are true to the record, including "proven", the hints, the grids of `notes` and their legend, the winner and the glossary. test/play.py plays whole games against the built program. test/referee.py, which has a solver of its own, works out what each prompt, announcement, hinted price and glossary row should be.
- That "forced", as the proofs define it, means what it should. It's compared with trying every pairing where three words are given, and with the referee's solver on whole games.

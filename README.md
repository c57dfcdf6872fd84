# First to Read the Stone

This is a deduction game for the terminal. One stone carries the same text in three invented scripts, and it lies in twelve fragments. You race two computer scholars to work out which signs mean the same. Publishing a match earns you credit, but it may hand a rival the link that they were missing. A game takes about ten rounds.

## Building it
You need the Stet toolchain. Run `stet build` in this folder, and then `tmp/main` to play a new stone. Add `--seed 1`, or any other number, to get the same stone and the same rivals every time.

## How to play
Each script has seven signs, and each sign has exactly one counterpart in each other script. A fragment has the same two or three words in two scripts, in no set order. Everyone can read its face, but the other line is under a crust.

On your turn, you either `study` a fragment, to read that line in private, or `publish` a claim that two signs mean the same. Then your rivals move. Dr. Orlo never guesses, and sits on a match that would give too much away. Prof. Quill publishes sooner, and sometimes takes a risk. Only the first correct claim of a match earns credit.

| Claim | Credit |
|-|-|
| A *link*, the first match known for its word | +2 |
| A *breakthrough*, the word's second | +5 |
| A *footnote*, which already follows from what's been published | +1 |
| A wrong claim | -3 |

Every claim goes in a public journal. When the journal settles every sign, a glossary credits each discovery, you get to read the text, and the scholar with the most credit wins.

### An example
Run `tmp/main --seed 1`. It prints the rules and the fragments, and asks for your move. Type the four lines that are marked with `>` here, without the mark.

```
> study 2
You study fragment 2:  ke mu  has the same words as  == |+
Dr. Orlo studies fragment 10.
Prof. Quill studies fragment 12.

-- Round 2: You 0, Dr. Orlo 0, Prof. Quill 0 --
You can't prove anything new yet. Your move?
> study 3
You study fragment 3:  ke li  has the same words as  <> ==
Dr. Orlo studies fragment 9.
Prof. Quill studies fragment 9.

-- Round 3: You 0, Dr. Orlo 0, Prof. Quill 0 --
You could prove 3 unpublished matches. Your move?
> why mu |+
Your evidence proves that mu means |+.
That rests on:
  fragment 2:  ke mu  has the same words as  == |+
  fragment 3:  ke li  has the same words as  <> ==
Step by step:
  1. mu means == or |+, because mu is on fragment 2.
  2. mu doesn't mean <> or ==, because fragment 3 has <> and == but not mu.
  3. mu means |+, the only Wedge sign left for mu by steps 1 and 2.
> publish mu |+
You publish that mu means |+, and your evidence proves it.
  A new link: +2.
Dr. Orlo publishes that mu means AX, and calls it proven.
  "By my estimate this gives away 1 match. So be it."
  A breakthrough: +5. The word is read at last, and it's "heron".
  That unlocks 1 match for you!
Prof. Quill publishes that so means UL, and calls it proven.
  "By my estimate this gives away 1 match. So be it."
  A new link: +2.

-- Round 4: You 2, Dr. Orlo 5, Prof. Quill 2 --
You could prove 3 unpublished matches. Your move?
```

Your link earned 2 points, and it turned Dr. Orlo's match into a breakthrough worth 5.

### Getting help, and leaving
These commands don't use your turn. Your *evidence* is the journal and the fragments that you've studied.

- `fragments` lists the pieces, and who has studied each.
- `notes` draws grids of what each fragment or paper rules out.
- `journal` lists what has been published.
- `hint` lists what you can prove, or else suggests a fragment.
- `nudge` says where to look for a match, without giving it away.
- `why ba ##` says whether your evidence proves that pair, rules it out or leaves it open. It then gives the reasons, or tries to suggest a fragment to study.
- `help` repeats the rules.

You can type `s`, `p`, `f`, `n`, `j`, `w` and `?` for study, publish, fragments, notes, journal, why and help.

`quit` and Ctrl-D end the game and show the answer. Ctrl-C ends it and gives nothing away. All three tell you the seed, so that you can play that stone again. [NOTES.md](NOTES.md) has the finer rules.

## What's proved
`stet prove` shows that these hold in every game.

- **The stone is fair.** Each sign has one counterpart in each other script, and no fragment lies. Each new stone is checked, and thrown away unless it can be read without guessing.
- **The rules are kept.** Your move is made unless it's a repeat, claims earn what the table says, and a claim is marked as proven just when its author's evidence forces it. The glossary's Unlocked counts are worked out correctly.
- **The game ends.** Unless you quit, it ends just when the journal settles every sign, within 183 moves. Until then, nobody is stuck or has to guess.
- **`why` is right** about whether a pair is proved, ruled out or open. The fragments and papers that it cites are your own evidence, and are enough, with none to spare. A fragment that it suggests does settle the pair, and if it suggests none, no single study is sure to. Its steps are checked on every call, and the program would stop rather than show a bad one.
- **Nobody peeks.** Each rival chooses a move from their own evidence, what's public, and random numbers. Until the game ends, the replies that you get depend only on your evidence, what's public, what you type, and what the rivals do and say. Asking `why` or `nudge` changes nothing.

The proofs have limits. They cover what the program works out, and not how it reads your typing or words its replies. They don't rule out a crash. A rival's moves and remarks can still hint at what that rival knows. And the two rivals share their random numbers, so one's private evidence can change which move the other picks. Yours can't.

## What's only tested
`stet test --scripts` runs the tests, which include whole games that are checked by a referee with a solver of its own. For more games, run `stet build` and then `slow/many_questions.sh`. Only tests cover the following.

- The program understands what you type, prints words that are true to what it worked out, and tells you the seed however you leave.
- A readable stone is soon found, and its fragments spell out its text.
- A rival always comes up with a move and chooses sensibly, and Dr. Orlo never guesses.
- The estimates in remarks and hints are sensible, a nudge picks the best match, and the glossary traces the right discoveries.
- `why` always finds steps that pass the check, and they're nearly always simple enough to follow by eye.
- Lines fit 80 columns, and each reply takes under a second, even with a journal full of wrong claims.
- What the proofs call "forced" agrees with trying every pairing in small puzzles, and with the referee in whole games.

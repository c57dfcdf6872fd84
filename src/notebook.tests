import random
import ./game { Game }
import ./helpers {
  after_random_moves, after_three_guesses, after_three_studies, new_game, pair, session_after,
  squeezed_lines,
}
import ./signs { word_count }

// You've read `li ra` with `<> ##`, and `ke li` with `<> ==`. The journal has one right and one
// wrong claim.
fn sample_game() -> Game {
  var game = new_game(1)
  game.play(:study(0))
  game.play(:publish(pair("li", "EZ")))
  game.play(:publish(pair("##", "AX")))
  game.play(:study(2))
  game
}

test "the notes cross out what each clue says, and follow no chain" {
  lines = squeezed_lines(notes(sample_game().view(:you)))
  expect lines[1] == `<> ## /\ == >> |+ :: AX EZ IV OK UL YR ET ba do ke li mu ra so`
  expect lines[2] == "ba . . ? . ? ? ? <> ? ? ? ? ? ? ? AX ? ? ? . ? ? ?"
  expect lines[3] == "do . . ? . ? ? ? ## . ? ? ? ? ? ? EZ . . . P . . ."
  expect lines[5] == "li ? . . . . . . == ? ? ? ? ? ? ? OK ? ? ? . ? ? ?"
}

test "the legend warns that a ? may be a pair that chains settle" {
  var session = after_three_studies()
  expect session.respond("why == AX").starts_with("Your evidence rules out")
  expect session.respond("why ke ==").starts_with("Your evidence proves")
  expect session.respond("notes").lines() == [
    "     River to Wedge            Wedge to Tower            Tower to River",
    `     <> ## /\ == >> |+ ::      AX EZ IV OK UL YR ET      ba do ke li mu ra so`,
    "  ba .  .  ?  .  ?  .  ?    <> ?  ?  ?  ?  ?  ?  ?    AX .  .  .  .  P  .  .",
    "  do .  .  ?  .  ?  .  ?    ## ?  ?  ?  ?  ?  ?  ?    EZ ?  ?  ?  ?  .  ?  ?",
    `  ke .  .  .  ?  .  .  .    /\ ?  ?  ?  ?  ?  ?  ?    IV ?  ?  ?  ?  .  ?  ?`,
    "  li ?  .  .  .  .  .  .    == ?  ?  ?  ?  ?  ?  ?    OK ?  ?  ?  ?  .  ?  ?",
    "  mu .  .  .  .  .  ?  .    >> ?  ?  ?  ?  ?  ?  ?    UL ?  ?  ?  ?  .  ?  ?",
    "  ra .  ?  .  .  .  .  .    |+ ?  ?  ?  ?  ?  ?  ?    YR ?  ?  ?  ?  .  ?  ?",
    "  so .  .  ?  .  ?  .  ?    :: ?  ?  ?  ?  ?  ?  ?    ET ?  ?  ?  ?  .  ?  ?",
    "  P published   . ruled out by one of your fragments, or a paper   ? neither",
    "  A lone ? in a row or a column is a match. Chains across the grids prove more,",
    "  and rule out more, so check a ? with the why command before you guess at it.",
  ]
}

test "the opening and help describe the notes by what they rule out" {
  var session = session_after(1, [])
  for page in [session.opening(), session.respond("help")] {
    expect page.lines().has("  notes            grids of what each fragment or paper rules out")
  }
}

// Reads the mark of each pair off the printed grids.
fn marks_in(page: Str) -> Map<Match, Text> {
  rows = page.lines().map(line => line.words().map(word => "{word}"))
  var marks = Map<Match, Text>()
  for row in rows[2..2 + word_count] {
    for at, cells in row.chunks(1 + word_count) {
      for place, shown in cells[1..] {
        marks[pair(cells[0], rows[1][at * word_count + place])] = shown
      }
    }
  }

  marks
}

// What a player would take a legend's words to promise about a pair.
fn is_true_of(meaning: Str, view: View, asked: Match) -> Bool {
  is_published = view.papers.any(paper => paper.pair == asked and paper.verdict != :wrong)
  is_crossed_out = view.evidence().any(clue => deduction.rules_out([clue], asked))
  match meaning {
    "published" => is_published
    "ruled out by one of your fragments, or a paper" => is_crossed_out
    "neither" => not is_published and not is_crossed_out
    else => panic("say here what the legend promises by: {meaning}")
  }
}

test "what the legend says of a mark is true of every pair that has it" (seed: Int) {
  set_time_limit(120s)
  var rng = random.new(seed)
  view = after_random_moves(seed, edit rng).view(:you)
  page = notes(view)
  legend = page.lines()[2 + word_count].trim().split_text("   ").list()
  marks = marks_in(page)
  expect marks.size == helpers.all_pairs().size
  for asked, shown in marks {
    entry = legend.first_where(entry => entry.starts_with("{shown} "))
      else panic("{shown} isn't explained")
    expect is_true_of(entry[2..], view, asked)
  }
}

test "a hint lists what you can prove, with what it earns" {
  rows = squeezed_lines(hint(sample_game().view(:you)))[1..].map(row => row.cut_text(" about ").0)
  expect rows.sorted() == ["<> means EZ +5", "ke means == +2", "li means <> +5", "ra means ## +2"]
}

test "with nothing to prove, a hint names a fragment" {
  expect hint(new_game(1).view(:you))
    == "Nothing new is forced yet. Fragment 4 looks the most telling."
}

test "a nudge points to the match that earns most, and to the first of them in a hint" {
  var session = after_three_studies()
  expect session.respond("nudge") == """
    Look for mu in Wedge. That match would earn +5.
    It follows from fragments 2 and 3.
    """
}

test "a nudge names the papers that a footnote follows from" {
  var session = after_three_guesses()
  expect session.respond("nudge") == """
    Look for ra in Tower. That match would earn +1.
    It follows from your paper that ra means ==,
      and Dr. Orlo's paper that == means EZ.
    """
}

test "with nothing to prove, a nudge is a hint" {
  expect nudge(new_game(1).view(:you))
    == "Nothing new is forced yet. Fragment 4 looks the most telling."
}

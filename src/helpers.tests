// Lets tests write signs, matches and clues as a player sees them, set up games, and read replies.
import random { Rng }
import ./clues { Clue, Line }
import ./game { Game, Move, Study, View }
import ./journal { Paper, Scholar, Verdict }
import ./session { Session }
import ./signs { Match, Sign, word_count }
import ./sources { Source }
import ./stone { Exhibit, Fragment, FragmentId, Stone }

pub fn sign(glyph: Str) -> Sign { Sign.parse(glyph) else panic("there's no sign {glyph}") }

pub fn pair(a: Str, b: Str) -> Match {
  Match.between(sign(a), sign(b)) else panic("{a} and {b} are in the same script")
}

pub fn all_pairs() -> List<Match> {
  [(0, 1), (0, 2), (1, 2)].flat_map(
    ((first, second)) => signs.signs_of(first)
      .flat_map(a => signs.signs_of(second).map(b => Match.joining(a, b)))
  )
}

pub fn line(glyphs: Str) -> Line {
  found = glyphs.words().map(glyph => sign(glyph))
  var has = [false; word_count]
  for each_sign in found { has[each_sign.place] = true }
  Line { script: found[0].script, has }
}

pub fn parallel(a: Str, b: Str) -> Clue { :parallel(line(a), line(b)) }

pub fn fragment(number: Int, face: Str, crusted: Str) -> Source {
  :fragment(number - 1, Fragment { face: line(face), crusted: line(crusted) })
}

pub fn paper(a: Str, b: Str, verdict: Verdict) -> Source {
  :paper(Paper { author: :you, pair: pair(a, b), verdict, is_proven: false })
}

pub fn new_game(seed: Int) -> Game {
  var rng = random.new(seed)
  Game.new(Stone.carve(edit rng))
}

// The chances that a random move is a study, or a true match. Any other move is a blind guess.
pub data Odds { study: F64, true_match: F64 }

// A move that the rules allow, for whoever's turn it is.
pub fn random_move(game: Game, odds: Odds, edit rng: Rng) -> Move {
  require not game.is_over()

  loop {
    drawn = rng.float()
    move: Move = if drawn < odds.study {
      :study(rng.below(stone.fragment_count))
    } else {
      pairs = if drawn < odds.study + odds.true_match {
        game.stone.truth.matches()
      } else {
        all_pairs()
      }

      :publish(pairs[rng.below(pairs.size)])
    }

    if game.refusal(move) is none { return move }
  }
}

// Up to six rounds of studies and blind guesses. It may be anyone's turn.
pub fn after_random_moves(seed: Int, edit rng: Rng) -> Game {
  var game = new_game(seed)
  for _ in 0..rng.below(18) {
    if game.is_over() { break }
    game.play(random_move(game, Odds { study: 0.7, true_match: 0.0 }, edit rng))
  }

  game
}

pub fn session_after(seed: Int, lines: [Str]) -> Session {
  var session = Session(seed)
  for typed in lines { _ = session.respond(typed) }
  session
}

// On stone 1, Prof. Quill has by then published that mu means AX.
pub fn after_three_studies() -> Session { session_after(1, ["study 1", "study 2", "study 3"]) }

// On stone 7, the last two of these are wrong, and Dr. Orlo then publishes that == means EZ.
pub fn after_three_guesses() -> Session {
  session_after(7, ["publish ra ==", "publish do |+", "publish |+ ET"])
}

// Wrong papers that leave these River signs with just these Wedge signs.
pub fn confined(river: Str, wedge: Str) -> List<Source> {
  river.words()
    .list()
    .flat_map(one => line(wedge).others().signs().map(other => paper(one, other.glyph(), :wrong)))
}

// ba and do use up <> and ##, which leaves only == for ke. Following chains doesn't find that.
pub fn papers_that_take_a_search() -> List<Source> {
  confined("ba do", "<> ##") + confined("ke", "<> ## ==")
}

// Dr. Orlo has studied the first two fragments, which prove do ##, ba == and ke <>. The fragments
// after those have `next_faces`, and every crust hides Wedge.
pub fn orlo_view(next_faces: [Text], studied_by_you: [FragmentId]) -> View {
  var faces: List<Text> = ["ba do", "do ke"] + next_faces
  faces.grow_to(stone.fragment_count, "do so")
  var studies = [0, 1].map(id => Study { scholar: :orlo, fragment: id })
  for id in studied_by_you { studies.push(Study { scholar: :you, fragment: id }) }

  var cleaned: List<Line?> = [line("## =="), line("<> ##")]
  cleaned.grow_to(stone.fragment_count, none)
  View {
    me: :orlo,
    exhibits: faces.map(face => Exhibit { face: line(face), crusted_script: 1 }),
    cleaned,
    studies,
    papers: [],
  }
}

// The scholar's view, if they could see under every crust and nobody knew it.
pub fn all_seeing_view(game: Game, me: Scholar) -> View {
  View { ..game.view(me), cleaned: game.stone.fragments.map(piece => some(piece.crusted)) }
}

// A reply's lines, with one space between words, so that a test needn't know a table's widths.
pub fn squeezed_lines(reply: Str) -> List<Text> {
  reply.lines().map(printed => printed.words().list().join(" "))
}

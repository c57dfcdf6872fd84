// Times the explanations with more wrong claims than the rivals would ever leave time for.
import random
import /src/explanation
import /src/game { Game }
import /src/glossary { Backstory }
import /src/notebook
import /src/signs { Match, Sign, match_count, sign_count, word_count }
import /src/sources
import /src/stone { Stone }

fn all_pairs() -> List<Match> {
  signs = List.filled_by(sign_count, at => Sign { script: at / word_count, place: at % word_count })
  signs.flat_map(a => signs.filter(b => a.script < b.script).map(b => Match.joining(a, b)))
}

fn time_reply(edit slowest: Duration, reply: fn() -> Text) {
  start = Clock.monotonic()
  text = reply()
  slowest = max(slowest, Clock.monotonic() - start)
  if text.lines().any(line => line.size > 80) { panic("a line is too long") }
}

// Each scholar studies some fragments. Then they publish wrong claims, and at last the true ones.
fn slowest_reply(seed: Int, study_count: Size, wrong_count: Size) -> Duration {
  var rng = random.new(seed), slowest = 0s
  var game = Game(Stone.carve(edit rng)), backstories = Map<Match, Backstory>()
  for id in rng.sample(List.filled_by(stone.fragment_count, id => id), study_count) {
    for _ in 0..3 { game.play(:study(id)) }
  }

  wrong = rng.sample(all_pairs().filter(pair => not game.stone.truth.has(pair)), wrong_count)
  for at, claimed in wrong + rng.sample(game.stone.truth.matches(), match_count) {
    if game.is_over() { break }
    view = game.view(game.turn)
    if at == wrong_count {
      time_reply(edit slowest, () => notebook.nudge(view))
      for pair in all_pairs() { time_reply(edit slowest, () => explanation.why(view, pair)) }
    }

    backstories[claimed] = Backstory { held: sources.held_by(view), unlocked: 0 }
    game.play(:publish(claimed))
  }

  time_reply(edit slowest, () => glossary.page(game, backstories))
  slowest
}

fn main() -> u8 {
  var slowest = 0s
  for seed in 0..2 {
    for study_count in [0, 4, 12] {
      for wrong_count in [30, 60, 80, 100] {
        slowest = max(slowest, slowest_reply(seed, study_count, wrong_count))
      }
    }
  }

  Console.print("The slowest reply took {slowest}.")
  if slowest < 1s { 0 } else { 1 }
}

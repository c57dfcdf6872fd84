// A game as the player meets it: each line that they type gets some lines in reply.
import random { Rng }
import ./command
import ./game { Game, Move }
import ./glossary
import ./journal { Scholar }
import ./notebook
import ./pages
import ./report
import ./rival { Decision, Temper }
import ./signs { Match }
import ./stone { Stone }

pub type Session {
  game: Game,
  rng: Rng,
  unlocked: Map<Match, Int> = Map(),  // What each paper gave away. It's secret until the glossary.
  answers: List<Decision> = [],  // What the rivals did and said after the player's latest move.
  pub readonly is_finished: Bool = false,
}

table temper_of(scholar: Scholar) -> Temper? {
  :you   => none
  :orlo  => rival.guarded
  :quill => rival.bold
}

pub fn Session.new(seed: Int) -> Session {
  var carving = random.stream(seed, 0)
  Session { game: Game(Stone.carve(edit carving)), rng: random.stream(seed, 1) }
}

pub fn Session.opening(self) -> Text {
  view = @game.view(:you)
  "{pages.introduction}\n\n{pages.help()}\n\n{pages.fragments(view)}\n\n{pages.prompt(view)}"
}

pub fn Session.respond(edit self, line: Str) -> Text {
  view = @game.view(:you)
  if line.is_blank() { return pages.prompt(view) }
  typed = command.parse(line) catch mistake { return mistake.message }
  match typed {
    :play(move) => @answer_move(move)
    :fragments => pages.fragments(view)
    :notes => notebook.notes(view)
    :journal => pages.papers(view)
    :hint => notebook.hint(view)
    :help => pages.help()
    :quit => @finish()
  }
}

pub fn Session.finish(edit self) -> Text {
  @is_finished = true
  glossary.page(@game, @unlocked)
}

fn Session.answer_move(edit self, move: Move) -> Text {
  @play_round(move) catch refusal { return report.refusal(refusal) }
  view = @game.view(:you)
  news = report.round(view, move, @answers)
  if @game.is_over() {
    "{news}\n\nWith that, the journal settles every sign.\n\n{@finish()}"
  } else {
    "{news}\n\n{pages.prompt(view)}"
  }
}

// Makes the player's move and then the rivals', or fails with a Refusal.
fn Session.play_round(edit self, move: Move) {
  @play(move)
  @answers = []
  while not @game.is_over() {
    temper = temper_of(@game.turn) else break
    decision = rival.decide(@game.view(@game.turn), temper, edit @rng)
    @play(decision.move) catch _ { panic("a rival chose a move that isn't allowed") }
    @answers.push(decision)
  }
}

// Makes a move, and notes what it gave away.
fn Session.play(edit self, move: Move) {
  before = @game
  @game.play(move)
  :publish(pair) = move else return
  others = Scholar.all.filter(scholar => scholar != before.turn)
  unlocked = others.flat_map(scholar => @game.view(scholar).newly_provable(before.view(scholar)))
  @unlocked[pair] = Set.of(unlocked).size
}

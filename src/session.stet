// A game as the player meets it: each line that they type gets some lines in reply.
import random { Rng }
import ./command
import ./game { Game, Move, Refusal }
import ./glossary
import ./journal { Paper, Scholar }
import ./notebook
import ./pages
import ./rival { Decision, Temper }
import ./signs { Match }
import ./stone { Stone }

pub type Session {
  game: Game,
  rng: Rng,
  unlocked: Map<Match, Int> = Map(),  // What each paper gave away. It's secret until the glossary.
  pub readonly is_finished: Bool = false,
}

table temper_of(scholar: Scholar) -> Temper? {
  :you   => none
  :orlo  => rival.guarded
  :quill => rival.bold
}

pub fn Session.new(seed: Int) -> Session {
  var carving = random.stream(seed, 0)
  Session { game: Game(Stone.carve(edit carving)), rng: random.stream(seed, 1) }
}

pub fn Session.opening(self) -> Text {
  view = @game.view(:you)
  "{pages.introduction}\n\n{pages.help()}\n\n{pages.fragments(view)}\n\n{pages.prompt(view)}"
}

pub fn Session.respond(edit self, line: Str) -> Text {
  view = @game.view(:you)
  if line.is_blank() { return pages.prompt(view) }
  typed = command.parse(line) catch mistake { return mistake.message }
  match typed {
    :play(move) => @play_round(move)
    :fragments => pages.fragments(view)
    :notes => notebook.notes(view)
    :journal => pages.papers(view)
    :hint => notebook.hint(view)
    :help => pages.help()
    :quit => @finish()
  }
}

pub fn Session.finish(edit self) -> Text {
  @is_finished = true
  glossary.page(@game, @unlocked)
}

fn Session.play_round(edit self, move: Move) -> Text {
  @play(move) catch refusal { return explain(refusal) }
  var lines = @own_report(move)
  while not @game.is_over() {
    temper = temper_of(@game.turn) else break
    lines.append(@play_rival(temper))
  }

  if @game.is_over() {
    lines.push("\nWith that, the journal settles every sign.\n\n{@finish()}")
  } else {
    lines.push("\n{pages.prompt(@game.view(:you))}")
  }

  lines.join("\n")
}

// Makes a move, and notes what it gave away.
fn Session.play(edit self, move: Move) {
  before = @game
  @game.play(move)
  :publish(pair) = move else return
  others = Scholar.all.filter(scholar => scholar != before.turn)
  @unlocked[pair] = Set.of(others.flat_map(scholar => newly_provable(before, @game, scholar))).size
}

fn newly_provable(before: Game, after: Game, scholar: Scholar) -> List<Match> {
  if after.is_over() { return [] }  // It's too late to publish them.

  known = before.view(scholar).provable()
  after.view(scholar).provable().filter(pair => not known.has(pair))
}

fn explain(refusal: Refusal) -> Text {
  match refusal {
    :already_studied => "You've studied that one. Type fragments to see it again."
    :already_published(paper) if paper.verdict == :wrong => "That has already been refuted."
    :already_published(paper) =>
      "{paper.author.title} published that already, and only the first claim counts."
    :game_over => "The stone has been read."
  }
}

fn Session.own_report(self, move: Move) -> List<Text> {
  match move {
    :study(id) => {
      fragment = @game.stone.fragments[id]
      ["You study fragment {id + 1}:  {fragment.face}  has the same words as  {fragment.crusted}"]
    }
    :publish(pair) => {
      paper = @latest_paper()
      basis = if paper.is_proven { "and your evidence proves it" } else { "as a conjecture" }
      ["You publish that {pair}, {basis}.", @outcome(paper)]
    }
  }
}

fn Session.play_rival(edit self, temper: Temper) -> List<Text> {
  name = @game.turn.title
  before = @game
  decision = rival.decide(@game.view(@game.turn), temper, edit @rng)
  @play(decision.move) catch _ { panic("a rival chose a move that isn't allowed") }
  if decision.move is :study(id) {
    aside = if decision.is_holding_back { " slips a finished paper into a drawer, and" } else { "" }
    return ["{name}{aside} studies fragment {id + 1}."]
  }

  paper = @latest_paper()
  basis = if paper.is_proven { "and calls it proven" } else { "as a conjecture" }
  var lines: List<Text> = [
    "{name} publishes that {paper.pair}, {basis}.",
    "  \"{remark(decision)}\"",
    @outcome(paper),
  ]

  unlocked = newly_provable(before, @game, :you).size
  if unlocked > 0 {
    lines.push("  That unlocks {unlocked.with_noun("match", "matches")} for you!")
  }

  lines
}

// A rival's estimate of what their claim gives away.
fn remark(decision: Decision) -> Text {
  count = decision.giveaway.round().to_int() else panic("an estimate is a small number")
  if count == 0 { return "I doubt this helps either of you." }
  "By my estimate this gives away {count.with_noun("match", "matches")}. So be it."
}

fn Session.latest_paper(self) -> Paper { @game.papers.last() else panic("nothing is published") }

fn Session.outcome(self, paper: Paper) -> Text {
  points = pages.points(paper.verdict)
  match paper.verdict {
    :link => "  A new link: {points}."
    :footnote => "  A footnote, since the journal implied it: {points}."
    :wrong => "  Wrong: {points}. Now everyone knows that those signs differ."
    :breakthrough => {
      word = @game.stone.truth.word(paper.pair.first)
      "  A breakthrough: {points}. The word is read at last, and it's \"{@game.stone.text.nouns[word]}\"."
    }
  }
}

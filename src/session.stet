// A game as the player meets it: each line that they type gets some lines in reply. Nothing here
// may use a port, so the replies are all that can reach them.
import random { Rng }
import ./command
import ./explanation
import ./game { Game, Move }
import ./glossary { Backstory }
import ./journal { Scholar }
import ./notebook
import ./pages
import ./report
import ./rival { Decision, Temper }
import ./signs { Match }
import ./sources
import ./stone { Stone }

pub type Session {
  game: Game,
  rng: Rng,
  backstories: Map<Match, Backstory> = Map(),  // One for each paper, secret until the glossary.
  // What the rivals did and said after the player's latest move.
  rival_decisions: List<Decision> = [],
  pub readonly is_finished: Bool = false,
}

table temper_of(scholar: Scholar) -> Temper? {
  :you   => none
  :orlo  => rival.guarded
  :quill => rival.bold
}

pub spec fn Session.awaits_player(self) -> Bool { not @is_finished and @game.turn == :you }

pub fn Session.new(seed: Int) -> Session uses nothing {
  claim result.awaits_player()

  var carving = random.stream(seed, 0)
  Session { game: Game(Stone.carve(edit carving)), rng: random.stream(seed, 1) }
}

pub fn Session.opening(self) -> Text uses nothing {
  view = @game.view(:you)
  "{pages.introduction}\n\n{pages.help()}\n\n{pages.fragments(view)}\n\n{pages.prompt(view)}"
}

pub fn Session.respond(edit self, line: Str) -> Text uses nothing {
  proved require @awaits_player()
  claim @is_finished or @awaits_player()
  claim terminates
  claim never uses Game.play except [Session.play]

  // The player's move is the one that they typed, and it's made unless the rules refuse it.
  claim before Game.play(game, move) {
    if game.turn == :you {
      command.parse(line) returns :play(move) and identical(game, old @game)
    }
  }

  claim if not line.is_blank()
      and command.parse(line) returns :play(move)
      and (old @game).refusal(move) is none {
    @game.move_count() > (old @game).move_count()
  } else {
    identical(@game, old @game)
  }

  // Asking for a reason or a nudge changes nothing at all.
  claim if command.parse(line) returns :why(_) | :nudge { identical(self, old self) }

  // A rival's move is the one that they chose from their own view of the game as it stood.
  claim before Game.play(game, move) {
    game.turn == :you
      or (last rival.decide(seen, temper, _) returned decision
        and seen == game.view(game.turn)
        and temper == temper_of(game.turn)
        and move == decision.move)
  }

  // Nor can a secret reach them in their random numbers, which only their own decisions draw on.
  claim before rival.decide(_, _, rng) {
    (rival.decide never called and rng == old @rng)
      or (last rival.decide(_, _, left) returned _ and rng == left)
  }

  claim (rival.decide never called and @rng == old @rng)
    or (last rival.decide(_, _, left) returned _ and @rng == left)

  // What they're reported to say is what they decided.
  claim identical(@rival_decisions, old @rival_decisions) or every reported in @rival_decisions {
    any rival.decide(_, _, _) returned decision { identical(decision, reported) }
  }

  // The glossary, which shows the answer, comes only when the game is over or the player quits.
  claim if @is_finished { @game.is_over() or command.parse(line) returns :quit }

  // Play stops with the reply in which the game ends, whoever ended it.
  claim if @game.is_over() and not (old @game).is_over() { @is_finished }

  view = @game.view(:you)
  if line.is_blank() { return pages.prompt(view) }
  typed = command.parse(line) catch mistake { return mistake.message }
  match typed {
    :play(move) => @respond_to_move(move)
    :fragments => pages.fragments(view)
    :notes => notebook.notes(view)
    :journal => pages.papers(view)
    :hint => notebook.hint(view)
    :nudge => notebook.nudge(view)
    :why(pair) => explanation.why(view, pair)
    :help => pages.help()
    :quit => @finish()
  }
}

pub fn Session.finish(edit self) -> Text uses nothing {
  claim @is_finished

  @is_finished = true
  glossary.page(@game, @backstories)
}

// Take two games that look the same to the player before and after they type a line, and in which
// the rivals said the same. Whatever else differs, the reply is the same, until the glossary.
pub fn replies_keep_secrets(take a: Session, take b: Session, line: Str) -> ProofOnly<Bool>
    fails nothing {
  proved require a.awaits_player() and b.awaits_player()
  claim result

  were_alike = look_alike(a, b)
  reply_a = a.respond(line)
  reply_b = b.respond(line)
  are_alike = look_alike(a, b) and not a.is_finished and not b.is_finished
  proof_only(
    if were_alike and are_alike and say_the_same(a.rival_decisions, b.rival_decisions) {
      reply_a == reply_b
    }
  )
}

pub proof fn openings_keep_secrets(a: Session, b: Session) {
  claim if look_alike(a, b) { a.opening() == b.opening() }
}

fn look_alike(a: Session, b: Session) -> Bool { a.game.view(:you) == b.game.view(:you) }

// This names each thing that a rival may say, so that nothing else in a Decision can be printed.
spec fn say_the_same(a: [Decision], b: [Decision]) -> Bool {
  a.size == b.size and every i in 0..a.size {
    a[i].move == b[i].move
      and identical(a[i].giveaway, b[i].giveaway)
      and a[i].is_holding_back == b[i].is_holding_back
  }
}

fn Session.respond_to_move(edit self, move: Move) -> Text {
  claim if old @game.turn == :you { @is_finished or @game.turn == :you }
  claim if @is_finished and not old @is_finished { @game.is_over() }
  claim match (old @game).refusal(move) {
    some(reason) => result == report.refusal(reason)
    none =>
      @is_finished or result == report.round_and_prompt(@game.view(:you), move, @rival_decisions)
  }

  @play_round(move) catch refusal { return report.refusal(refusal) }
  view = @game.view(:you)
  if not @game.is_over() { return report.round_and_prompt(view, move, @rival_decisions) }
  news = report.round(view, move, @rival_decisions)
  "{news}\n\nWith that, the journal settles every sign.\n\n{@finish()}"
}

// Makes the player's move and then the rivals', or fails with a Refusal.
fn Session.play_round(edit self, move: Move) {
  claim if fails { identical(self, old self) } else { @game.is_over() or @game.turn == :you }
  claim if fails reason {
    (old @game).refusal(move) == reason
  } else {
    (old @game).refusal(move) is none
  }

  @play(move)
  @rival_decisions = []
  while not @game.is_over() {
    decreases match @game.turn {
      :orlo => 2
      :quill => 1
      :you => 0
    }

    temper = temper_of(@game.turn) else break
    decision = rival.decide(@game.view(@game.turn), temper, edit @rng)
    @play(decision.move) catch _ { panic("a rival chose a move that isn't allowed") }
    @rival_decisions.push(decision)
  }
}

// Makes a move, and notes what it gave away and what its author knew.
fn Session.play(edit self, move: Move) {
  claim if succeeds { @game.turn == (old @game.turn).next() }
  claim if succeeds and move is :publish(pair) {
    @backstories.get(pair) is some(backstory)
      and backstory.held == sources.held_by((old @game).view(old @game.turn))
      and backstory.unlocked == unlocked_between(old @game, @game).size
  }

  claim every pair: Match {
    if fails or move != :publish(pair) { @backstories.get(pair) == (old @backstories).get(pair) }
  }

  before = @game
  @game.play(move)
  if move is :publish(pair) {
    @backstories[pair] = Backstory {
      held: sources.held_by(before.view(before.turn)),
      unlocked: unlocked_between(before, @game).size,
    }
  }
}

// The matches that a paper newly let anyone but its author prove, in time to publish them.
fn unlocked_between(before: Game, after: Game) -> Set<Match> {
  claim every pair: Match {
    result.has(pair) == any scholar: Scholar {
      scholar != before.turn and after.view(scholar).has_gained(before.view(scholar), pair)
    }
  }

  others = Scholar.all.filter(scholar => scholar != before.turn)
  Set.of(others.flat_map(scholar => after.view(scholar).newly_provable(before.view(scholar))))
}

// The rules of the race. Every scholar's move, human or not, goes through Game.play.
part proofs/game

import ./clues { Clue, Line, fits, is_forced }
import ./deduction
import ./journal { Paper, Scholar, Verdict }
import ./reading { Reading }
import ./signs { Match }
import ./stone { Exhibit, Fragment, FragmentId, Stone }

pub type Move = study(FragmentId) | publish(Match)

pub type Refusal = already_studied | already_published(Paper) | game_over

// Everyone sees who takes which fragment, though not what they find on it.
pub data Study { scholar: Scholar, fragment: FragmentId }

// All that one scholar knows. The rivals decide from this, and never get the Game.
pub data View {
  me: Scholar,
  exhibits: List<Exhibit>,
  cleaned: List<Line?>,  // What's under each fragment's crust, if they've studied it.
  studies: List<Study>,
  papers: List<Paper>,
} where exhibits.size == stone.fragment_count and cleaned.size == stone.fragment_count

pub type Game {
  pub readonly stone: Stone,
  pub readonly studies: List<Study> = [],
  pub readonly papers: List<Paper> = [],
  pub readonly turn: Scholar = :you,
}
  // No match is published twice, so none earns credit twice.
  claim every i in 0..@papers.size {
    every j in 0..i { @papers[i].pair != @papers[j].pair }
  }
  // Nobody studies a fragment twice.
  claim every i in 0..@studies.size {
    every j in 0..i { @studies[i] != @studies[j] }
  }
  // Every correct claim in the journal has earned credit, and no wrong one has.
  claim every paper in @papers { (paper.verdict.credit > 0) == @stone.truth.has(paper.pair) }
  // What was called proven is true.
  claim every paper in @papers {
    if paper.is_proven { @stone.truth.has(paper.pair) }
  }

pub fn Game.new(take stone: Stone) -> Game {
  claim result.turn == :you and result.move_count() == 0

  Game { stone }
}

pub fn Game.has_studied(self, scholar: Scholar, fragment: FragmentId) -> Bool {
  @studies.has(Study { scholar, fragment })
}

pub fn Game.evidence(self, scholar: Scholar) -> List<Clue> {
  // A scholar's evidence is the journal and their own fragments, and nothing else.
  claim every clue in result {
    (any paper in @papers { clue == paper.clue() })
      or (any study in @studies {
        study.scholar == scholar and clue == @stone.clue(study.fragment)
      })
  }

  // None of it is left out.
  claim every paper in @papers { result.has(paper.clue()) }
  claim every id in 0..stone.fragment_count {
    if @has_studied(scholar, id) { result.has(@stone.clue(id)) }
  }

  claim fits(@stone.truth, result)

  @view(scholar).evidence()
}

fn Game.cleaned_line(self, scholar: Scholar, id: FragmentId) -> Line? {
  if @has_studied(scholar, id) { @stone.fragments[id].crusted } else { none }
}

pub fn Game.view(self, me: Scholar) -> View {
  View {
    me,
    exhibits: @stone.exhibits(),
    cleaned: List.filled_by(stone.fragment_count, id => @cleaned_line(me, id)),
    studies: @studies,
    papers: @papers,
  }
}

// Both lines of a fragment, if this scholar has studied it.
pub fn View.fragment(self, id: FragmentId) -> Fragment? {
  Fragment { face: @exhibits[id].face, crusted: try @cleaned[id] }
}

// What the journal and this scholar's own fragments say.
pub fn View.evidence(self) -> List<Clue> {
  claim every clue: Clue {
    result.has(clue)
      == ((any paper in @papers { clue == paper.clue() })
        or (any id in 0..stone.fragment_count {
          @fragment(id) is some(fragment) and clue == fragment.clue()
        }))
  }

  var evidence = journal.public_evidence(@papers)
  for id in 0..stone.fragment_count {
    if @fragment(id) is some(fragment) { evidence.push(fragment.clue()) }
  }

  evidence
}

// Whether the match is unpublished, and this scholar's evidence forces it.
pub spec fn View.can_prove(self, pair: Match) -> Bool {
  is_forced(@evidence(), pair) and every paper in @papers { paper.pair != pair }
}

// The matches that this scholar could publish as proven.
pub fn View.provable(self) -> List<Match> {
  claim every pair: Match { result.has(pair) == @can_prove(pair) }

  deduction.forced_matches(@evidence()).filter(pair => journal.paper_on(@papers, pair) is none)
}

// Whether this scholar can prove the match now and couldn't before, and may still publish it.
pub spec fn View.has_gained(self, before: View, pair: Match) -> Bool {
  @can_prove(pair)
    and not before.can_prove(pair)
    and not clues.settles(journal.public_evidence(@papers))
}

pub fn View.newly_provable(self, before: View) -> List<Match> {
  claim every pair: Match { result.has(pair) == @has_gained(before, pair) }

  if deduction.is_conclusive(journal.public_evidence(@papers)) { return [] }
  known = before.provable()
  @provable().filter(pair => not known.has(pair))
}

// What this scholar would know if the journal stopped after this many papers.
pub fn View.with_first_papers(self, count: Size) -> View {
  View { ..self, papers: @papers[..count] }
}

pub fn View.unstudied(self) -> List<FragmentId> {
  claim every fragment: FragmentId {
    result.has(fragment) == not @studies.has(Study { scholar: @me, fragment })
  }

  all: List<FragmentId> = List.filled_by(stone.fragment_count, id => id)
  all.filter(fragment => not @studies.has(Study { scholar: @me, fragment }))
}

// Change the answer, or what's under any crust that I haven't cleaned, and my view is the same.
pub proof fn views_keep_secrets(a: Game, b: Game, me: Scholar) {
  require a.studies == b.studies, a.papers == b.papers
  require every id in 0..stone.fragment_count {
    a.stone.fragments[id].face == b.stone.fragments[id].face
      and a.stone.fragments[id].crusted.script == b.stone.fragments[id].crusted.script
      and if a.has_studied(me, id) {
        a.stone.fragments[id].crusted == b.stone.fragments[id].crusted
      }
  }

  claim a.view(me) == b.view(me)
}

// The stone has been read once the journal alone forces every match.
pub fn Game.is_over(self) -> Bool {
  claim result == every pair: Match {
    if @stone.truth.has(pair) { is_forced(journal.public_evidence(@papers), pair) }
  }

  prove fits(@stone.truth, journal.public_evidence(@papers))
  prove if every pair: Match {
    if @stone.truth.has(pair) { is_forced(journal.public_evidence(@papers), pair) }
  } {
    clues.settles(journal.public_evidence(@papers))
  } by {
    deduction.one_reading_settles(journal.public_evidence(@papers), @stone.truth)
  }

  deduction.is_conclusive(journal.public_evidence(@papers))
}

// Whether the scholar has a fragment left to study, or a proof to publish.
pub spec fn View.has_sure_move(self) -> Bool {
  (any fragment in 0..stone.fragment_count { not @studies.has(Study { scholar: @me, fragment }) })
    or (any pair: Match { @can_prove(pair) })
}

// While the game lasts, nobody is stuck or has to guess.
pub proof fn nobody_has_to_guess(game: Game, me: Scholar) {
  claim if game.view(me) returns view
      and view.evidence() returns _
      and game.is_over() returns false {
    view.has_sure_move()
  }

  if game.view(me) returns view
      and view.evidence() returns _
      and game.is_over() returns false
      and every id in 0..stone.fragment_count { game.has_studied(me, id) } {
    prove every pair: Match {
      if game.stone.truth.has(pair) and not is_forced(journal.public_evidence(game.papers), pair) {
        view.has_sure_move()
      }
    } by {
      all_fragments_force(game, me, pair)
    }
  }
}

pub spec fn Game.move_count(self) -> Int { @studies.size + @papers.size }

// Every move adds one to the count, so every game comes to an end. Three scholars can each study
// twelve fragments, and there are 147 pairs of signs to claim.
pub proof fn games_are_short(game: Game) {
  claim game.move_count() <= 3 * 12 + 147

  pigeonhole_in_range(game.studies, study => Int(study.scholar) * 12 + study.fragment, 0, 36)
  pigeonhole_in_range(game.papers, paper => match_number(paper.pair), 0, 147)
}

pub fn Game.refusal(self, move: Move) -> Refusal? {
  if @is_over() { return :game_over }
  match move {
    :study(fragment) => if @has_studied(@turn, fragment) { :already_studied } else { none }
    :publish(pair) => :already_published(try journal.paper_on(@papers, pair))
  }
}

// What a claim earns, by the table in README.md.
pub spec fn Game.price(self, pair: Match) -> Int {
  public = journal.public_evidence(@papers)
  if not @stone.truth.has(pair) { return -3 }
  if is_forced(public, pair) { return 1 }
  is_word_linked = any other: Match {
    @stone.truth.word(other.first) == @stone.truth.word(pair.first) and is_forced(public, other)
  }

  if is_word_linked { 5 } else { 2 }
}

// Makes a move for the scholar whose turn it is, or fails with a Refusal.
pub fn Game.play(edit self, move: Move) {
  claim if fails { identical(self, old self) }
  claim if fails reason {
    (old self).refusal(move) == reason
  } else {
    (old self).refusal(move) is none
  }

  claim identical(@stone, old @stone)
  claim if succeeds {
    @turn == (old @turn).next() and @move_count() == (old self).move_count() + 1
  }

  claim if move is :study(fragment) {
    // A scholar's first study of a fragment is always taken, and a later one never is.
    succeeds == (not (old self).is_over() and not (old self).has_studied(old @turn, fragment))
  }

  claim if succeeds and move is :study(fragment) {
    @studies == old @studies + [Study { scholar: old @turn, fragment }] and @papers == old @papers
  }

  claim if move is :publish(pair) {
    // The first claim of a match is always taken, and a later one never is.
    succeeds == (not (old self).is_over() and every paper in old @papers { paper.pair != pair })
  }

  claim if succeeds and move is :publish(pair) {
    @papers.last() is some(paper)
      and @papers == old @papers + [paper]
      and @studies == old @studies
      and paper.verdict.credit == (old self).price(pair)
      // Everyone reads the journal, so this is all that a paper may tell.
      and paper == Paper {
        author: old @turn,
        pair,
        verdict: paper.verdict,
        is_proven: is_forced((old self).evidence(old @turn), pair),
        noun: if paper.verdict == :breakthrough { @stone.noun(pair.first) } else { none },
      }
  }

  // A total changes only when its own scholar publishes, and then by the price.
  claim every scholar: Scholar {
    journal.score(@papers, scholar) - journal.score(old @papers, scholar)
      == if succeeds and scholar == old @turn and move is :publish(pair) {
        (old self).price(pair)
      } else {
        0
      }
  }

  if @refusal(move) is some(reason) { fail reason }
  match move {
    :study(fragment) => @studies.push(Study { scholar: @turn, fragment })
    :publish(pair) => {
      is_proven = deduction.forces(@evidence(@turn), pair)
      verdict = @judge(pair)
      noun: Text? = if verdict == :breakthrough { @stone.noun(pair.first) } else { none }
      @papers.push(Paper { author: @turn, pair, verdict, is_proven, noun })
    }
  }

  @turn = @turn.next()
}

fn Game.judge(self, pair: Match) -> Verdict {
  claim result.credit == @price(pair)

  if not @stone.truth.has(pair) { return :wrong }
  public = journal.public_evidence(@papers)
  spec word_matches = @stone.truth.matches_for(@stone.truth.word(pair.first))

  prove (any other in word_matches { is_forced(public, other) }) == any other: Match {
    @stone.truth.word(other.first) == @stone.truth.word(pair.first) and is_forced(public, other)
  }

  Verdict.of_correct(pair, @stone.truth, other => deduction.forces(public, other))
}

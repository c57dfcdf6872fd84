// A scholar's estimates of what a move would gain or give away.
//
// The scholar imagines several readings that fit their own evidence. They saw which fragments the
// others took, so in each of those worlds they can work out what the others would know.
import random { Rng }
import ./clues { Clue, agrees, fits, is_forced }
import ./deduction
import ./game { View }
import ./grid { Grid }
import ./journal { Scholar, Verdict }
import ./reading { Reading }
import ./signs { Match, match_count, word_count }
import ./stone { Exhibit, FragmentId }

const world_count = 24

// `others` has what each other scholar would have worked out, if this reading were the true one.
type World { reading: Reading, unpublished: List<Match>, others: List<Grid> }

pub type Outlook { exhibits: List<Exhibit>, public: Grid, own: Grid, worlds: List<World> }

// How many matches a claim would newly let the other scholars prove, on average, and how much more
// credit would be within their reach.
pub data Giveaway { matches: F64, credit: F64 }

pub fn Outlook.new(view: View, edit rng: Rng) -> Outlook {
  claim every pair in result.hunches() {
    every paper in view.papers { paper.pair != pair }
  }

  evidence = view.evidence()
  var worlds = List<World>()
  for _ in 0..world_count {
    worlds.push(world_of(view, deduction.imagine(evidence, edit rng)))
  }

  Outlook {
    exhibits: view.exhibits,
    public: worked_out(journal.public_evidence(view.papers), worlds[0].reading),
    own: worked_out(evidence, worlds[0].reading),
    worlds,
  }
}

fn world_of(view: View, reading: Reading) -> World {
  claim every pair in result.unpublished {
    every paper in view.papers { paper.pair != pair }
  }

  others = Scholar.all.filter(scholar => scholar != view.me).map(scholar => {
    theirs = view.studies.filter(study => study.scholar == scholar)
    imagined = theirs.map(study => imagined_clue(view.exhibits[study.fragment], reading))
    worked_out(journal.public_evidence(view.papers) + imagined, reading)
  })

  unpublished = reading.matches().filter(pair => journal.paper_on(view.papers, pair) is none)
  World { reading, unpublished, others }
}

fn imagined_clue(exhibit: Exhibit, reading: Reading) -> Clue {
  :parallel(exhibit.face, exhibit.face.translated(reading, exhibit.crusted_script))
}

// The estimates read what a scholar can prove off their grid, so it has to pin just that.
fn worked_out(evidence: [Clue], reading: Reading) -> Grid {
  claim every pair: Match {
    if fits(reading, evidence) { result.pins(pair) == is_forced(evidence, pair) }
  }

  var grid = Grid.of(evidence)
  deduction.pin_forced(edit grid, reading)
  grid
}

fn World.after(self, take grid: Grid, clue: Clue) -> Grid {
  claim every pair: Match {
    if (old grid).allows(@reading) and agrees(@reading, clue) {
      result.pins(pair) == result.forces(pair)
    }
  }

  grid.note(clue)
  deduction.pin_forced(edit grid, @reading)
  grid
}

// What a claim would earn in this world, if the journal had shown what's in `public`.
fn World.credit(self, public: Grid, pair: Match) -> Int {
  if not @reading.has(pair) { return Verdict.wrong.credit }
  Verdict.of_correct(pair, @reading, other => public.pins(other)).credit
}

// The most that another scholar could earn with one of a word's matches. They aren't added up,
// since a word has only one breakthrough.
fn World.best_offer(self, public: Grid, others: [Grid], pairs: [Match]) -> Int {
  pairs.filter(pair => can_prove(others, pair)).map(pair => @credit(public, pair)).max() else 0
}

fn can_prove(scholars: [Grid], pair: Match) -> Bool { scholars.any(grid => grid.pins(pair)) }

// Whether anyone can prove the match who couldn't before, even if someone else already could.
fn is_unlocked(pair: Match, before: [Grid], now: [Grid]) -> Bool {
  for at, grid in now {
    if grid.pins(pair) and not before[at].pins(pair) { return true }
  }

  false
}

fn average(total: Int) -> F64 { F64(total) / F64(world_count) }

// What a claim can be expected to earn now.
pub fn Outlook.credit(self, pair: Match) -> F64 {
  average(@worlds.sum(world => world.credit(@public, pair)))
}

// The unpublished matches of one possible reading. A likely match is likely to be among them.
pub fn Outlook.hunches(self) -> List<Match> { @worlds[0].unpublished }

pub fn Outlook.chance_of(self, pair: Match) -> F64 {
  average(@worlds.count(world => world.reading.has(pair)))
}

// The chance that someone else can already prove it, and so may publish first.
pub fn Outlook.chance_of_scoop(self, pair: Match) -> F64 {
  average(@worlds.count(world => can_prove(world.others, pair)))
}

// A wrong claim gives something away too, so this counts the worlds in which it's refuted.
pub fn Outlook.giveaway(self, pair: Match) -> Giveaway {
  var matches = 0, credit = 0
  for world in @worlds {
    news: Clue = if world.reading.has(pair) { :confirmed(pair) } else { :refuted(pair) }
    public = world.after(@public, news)

    // The game would end, so nobody gains.
    if public.uncrossed_pair_count() == match_count { continue }

    informed = world.others.map(grid => world.after(grid, news))
    for word in 0..word_count {
      at_stake = world.reading.matches_for(word).filter(m => m != pair and world.unpublished.has(m))
      matches += at_stake.count(m => is_unlocked(m, world.others, informed))
      credit += world.best_offer(public, informed, at_stake)
        - world.best_offer(@public, world.others, at_stake)
    }
  }

  Giveaway { matches: average(matches), credit: average(credit) }
}

// How many candidates a study would cross out, and the credit that it would put within reach.
pub data Prospect { crossed_out: F64, credit: F64 }

pub fn Outlook.prospect(self, fragment: FragmentId) -> Prospect {
  var crossed_out = 0, credit = 0
  for world in @worlds {
    informed = world.after(@own, imagined_clue(@exhibits[fragment], world.reading))
    crossed_out += @own.uncrossed_pair_count() - informed.uncrossed_pair_count()
    for pair in world.unpublished {
      if informed.pins(pair) and not @own.pins(pair) { credit += world.credit(@public, pair) }
    }
  }

  Prospect { crossed_out: average(crossed_out), credit: average(credit) }
}

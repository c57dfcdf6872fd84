// How a computer scholar chooses a move.
import random { Rng }
import ./clues { is_forced }
import ./deduction
import ./game { Move, Study, View }
import ./journal { Verdict }
import ./outlook { Outlook }
import ./signs { Match }
import ./stone { FragmentId }

// `caution` is what a point that's handed to others costs, against one of the scholar's own.
// `least_chance` is how likely an unproven match has to be for them to risk it, if they ever do.
pub data Temper { caution: F64, least_chance: F64? }

pub const guarded = Temper { caution: 0.8, least_chance: none }
pub const bold = Temper { caution: 0.25, least_chance: 0.45 }

// A claim that someone else could make first may not keep, so it counts for up to this much more.
const scoop_premium = 0.5

// A study earns nothing until later turns publish what it found, one match at a time. So however
// much it promises, it's worth less than publishing a link now.
const study_value_limit = F64(Verdict.link.credit)

// A study that promises this many points, which is two links, is worth half of that limit.
const promise_for_half_value = 4.0

// A study that proves nothing still narrows things down. Crossing out this many pairs counts as a
// point of promise.
const crossings_per_point = 10.0

// `giveaway` is how many matches a claim is expected to unlock for the others.
pub data Decision { move: Move, giveaway: F64 = 0.0, is_holding_back: Bool = false }

data Option { decision: Decision, value: F64 }

// A rival never makes a move that would be refused, and one who takes no chances never guesses.
spec fn may_choose(view: View, temper: Temper, move: Move) -> Bool {
  match move {
    :study(fragment) => not view.studies.has(Study { scholar: view.me, fragment })
    :publish(pair) => (every paper in view.papers { paper.pair != pair })
      and if temper.least_chance is none { is_forced(view.evidence(), pair) }
  }
}

// There has to be a move left to make, as there is in any game that isn't over.
pub fn decide(view: View, temper: Temper, edit rng: Rng) -> Decision {
  claim may_choose(view, temper, result.move)

  outlook = Outlook(view, edit rng)
  proven = view.provable()
  var options = proven.map(pair => claim_option(outlook, temper, pair))
  if temper.least_chance is some(least) {
    for pair in outlook.hunches() {
      if outlook.chance_of(pair) >= least and not proven.has(pair) {
        options.push(claim_option(outlook, temper, pair))
      }
    }
  }

  has_news = has_more_than_footnotes(view, proven)
  for fragment in view.unstudied() {
    invariant every option in options { may_choose(view, temper, option.decision.move) }

    decision = Decision { move: :study(fragment), is_holding_back: has_news }
    options.push(Option { decision, value: study_value(outlook, fragment) })
  }

  rng.shuffle(edit options)  // This breaks ties.

  // The fragments force every match, so whoever has studied them all has something to publish.
  best = options.max_by(option => option.value) else panic("there's no move left")
  best.decision
}

// The player is told this as a fact, so it isn't left to an estimate.
fn has_more_than_footnotes(view: View, proven: [Match]) -> Bool {
  public = journal.public_evidence(view.papers)
  proven.any(pair => not deduction.forces(public, pair))
}

fn claim_option(outlook: Outlook, temper: Temper, pair: Match) -> Option {
  claim result.decision.move == :publish(pair)

  urgency = 1.0 + scoop_premium * outlook.chance_of_scoop(pair)
  giveaway = outlook.giveaway(pair)
  Option {
    decision: Decision { move: :publish(pair), giveaway: giveaway.matches },
    value: outlook.credit(pair) * urgency - temper.caution * giveaway.credit,
  }
}

// Rises with what the study promises, and levels off.
fn study_value(outlook: Outlook, fragment: FragmentId) -> F64 {
  prospect = outlook.prospect(fragment)
  promise = prospect.credit + prospect.crossed_out / crossings_per_point
  study_value_limit * promise / (promise + promise_for_half_value)
}

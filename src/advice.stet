// What to study next, for a scholar who cares about one open pair.
//
// They can't see under a crust, so the advice mustn't depend on what's there. A fragment is only
// suggested if it would settle the pair whatever it turned out to say.
part proofs/advice

import ./clues { Clue, Line, agrees, fits, have_same_words, is_forced, is_ruled_out }
import ./deduction
import ./game { Game, Study, View }
import ./journal { Scholar }
import ./reading { Reading }
import ./signs { Match, Place, Script, Sign, word_count }
import ./stone { Exhibit, FragmentId }

// Whether the readings that fit both the evidence and this clue are of one mind about the pair.
spec fn would_settle(clue: Clue, evidence: [Clue], pair: Match) -> Bool {
  every a: Reading, b: Reading {
    if fits(a, evidence) and fits(b, evidence) and agrees(a, clue) and agrees(b, clue) {
      a.has(pair) == b.has(pair)
    }
  }
}

// Whether the fragment would settle the pair, whatever is under its crust.
spec fn always_settles(exhibit: Exhibit, evidence: [Clue], pair: Match) -> Bool {
  every crusted: Line {
    if crusted.script == exhibit.crusted_script {
      would_settle(:parallel(exhibit.face, crusted), evidence, pair)
    }
  }
}

spec fn is_worth_study(view: View, id: FragmentId, pair: Match) -> Bool {
  not view.studies.has(Study { scholar: view.me, fragment: id })
    and id < view.exhibits.size
    and always_settles(view.exhibits[id], view.evidence(), pair)
}

// The first unstudied fragment that's sure to prove the pair or rule it out.
pub fn fragment_to_settle(view: View, pair: Match) -> FragmentId? {
  claim match result {
    some(id) => is_worth_study(view, id, pair)
      and every lower in 0..id { not is_worth_study(view, lower, pair) }
    none => every id: FragmentId { not is_worth_study(view, id, pair) }
  }

  unstudied = view.unstudied()
  evidence = view.evidence()
  for id in 0..stone.fragment_count {
    if unstudied.has(id) and is_sure_to_settle(view.exhibits[id], evidence, pair) { return id }
  }

  none
}

// The fragment is new to me. Once I've studied it the pair isn't open, whatever else has happened.
pub proof fn advice_pays_off(now: Game, later: Game, me: Scholar, pair: Match) {
  require later.stone == now.stone
  require every paper in now.papers { later.papers.has(paper) }
  require every study in now.studies { later.studies.has(study) }
  claim if now.view(me) returns view
      and fragment_to_settle(view, pair) returns some(id)
      and later.evidence(me) returns evidence {
    not now.has_studied(me, id)
      and if later.has_studied(me, id) { is_forced(evidence, pair) or is_ruled_out(evidence, pair) }
  }

  if now.view(me) returns view
      and fragment_to_settle(view, pair) returns some(id)
      and later.evidence(me) returns evidence
      and later.has_studied(me, id) {
    spec found = now.stone.fragments[id]
    prove every clue in view.evidence() { evidence.has(clue) }
    prove every reading: Reading {
      if fits(reading, evidence) {
        fits(reading, view.evidence()) and agrees(reading, :parallel(found.face, found.crusted))
      }
    }
  }
}

fn is_sure_to_settle(exhibit: Exhibit, evidence: [Clue], pair: Match) -> Bool {
  claim result == always_settles(exhibit, evidence, pair)

  prove every reading: Reading, crusted: Line {
    if have_same_words(reading, exhibit.face, crusted) { crusted.size() == exhibit.face.size() }
  } by {
    same_words_same_size(reading, exhibit.face, crusted)
  }

  lines_of(exhibit.crusted_script, exhibit.face.size())
    .all(crusted => settles_pair(:parallel(exhibit.face, crusted), evidence, pair))
}

// A clue that contradicts the evidence fits no reading, so it counts as ruling the pair out.
fn settles_pair(clue: Clue, evidence: [Clue], pair: Match) -> Bool {
  claim result == would_settle(clue, evidence, pair)

  informed = evidence + [clue]
  deduction.rules_out(informed, pair) or deduction.forces(informed, pair)
}

// Every line that has this many of the script's signs.
fn lines_of(script: Script, size: Size) -> List<Line> {
  claim every line: Line {
    result.has(line) == (line.script == script and line.size() == size)
  }

  var lines: List<Line> = [Line { script, has: [false; word_count] }]
  for place in 0..word_count {
    invariant every line: Line {
      lines.has(line)
        == (line.script == script and every later in place..word_count { not line.has[later] })
    }

    longer = lines.map(line => with_sign(line, place, true))
    prove every line: Line {
      if line.has[place] and lines.has(with_sign(line, place, false)) { longer.has(line) }
    }

    lines.append(longer)
  }

  lines.filter(line => line.size() == size)
}

fn with_sign(take line: Line, place: Place, has: Bool) -> Line {
  line.has[place] = has
  line
}

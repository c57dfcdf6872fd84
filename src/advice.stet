// What to study next, for a scholar who cares about one open pair.
//
// They can't see under a crust, so the advice mustn't depend on what's there. A fragment is only
// suggested if it would settle the pair whatever it turned out to say.
import ./clues { Clue, Line }
import ./deduction
import ./game { View }
import ./signs { Match, Script, word_count }
import ./stone { Exhibit, FragmentId }

// The first unstudied fragment that's sure to prove the pair or rule it out.
pub fn fragment_to_settle(view: View, pair: Match) -> FragmentId? {
  for id in view.unstudied() {
    if is_sure_to_settle(view.evidence, view.exhibits[id], pair) { return id }
  }

  none
}

// A line that contradicts the evidence fits no reading, so it counts as ruling the pair out.
fn is_sure_to_settle(evidence: [Clue], exhibit: Exhibit, pair: Match) -> Bool {
  lines_of(exhibit.crusted_script, exhibit.face.size()).all(crusted => {
    informed = evidence + [Clue.parallel(exhibit.face, crusted)]
    deduction.rules_out(informed, pair) or deduction.forces(informed, pair)
  })
}

// Every line that has this many of the script's signs.
fn lines_of(script: Script, size: Size) -> List<Line> {
  var lines: List<Line> = [Line { script, has: [false; word_count] }]
  for place in 0..word_count {
    var longer = lines
    for edit line in longer { line.has[place] = true }
    lines.append(longer)
  }

  lines.filter(line => line.size() == size)
}

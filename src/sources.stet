// What a conclusion rests on: some of a scholar's fragments, and some papers in the journal.
import ./clues { Clue, agrees, fits }
import ./deduction
import ./game { Game, View }
import ./journal { Paper, Scholar }
import ./reading { Reading }
import ./signs { Match }
import ./stone { Fragment, FragmentId }

pub type Source = fragment(FragmentId, Fragment) | paper(Paper)

// That two signs mean the same, or that they don't.
pub data Conclusion { pair: Match, is_match: Bool }

pub fn Source.clue(self) -> Clue {
  match self {
    :fragment(_, fragment) => fragment.clue()
    :paper(paper) => paper.clue()
  }
}

pub fn Source.is_paper(self) -> Bool { self is :paper(_) }

pub fn Source.is_paper_on(self, pair: Match) -> Bool {
  self is :paper(paper) and paper.pair == pair
}

// A scholar's fragments, by number, and then the papers, oldest first.
pub fn held_by(view: View) -> List<Source> {
  claim every source: Source {
    result.has(source) == match source {
      :fragment(id, fragment) =>
        view.cleaned[id] == fragment.crusted and view.exhibits[id].face == fragment.face
      :paper(paper) => view.papers.has(paper)
    }
  }

  var held = List<Source>()
  for id in 0..stone.fragment_count {
    if view.fragment(id) is some(fragment) { held.push(:fragment(id, fragment)) }
  }

  held + view.papers.map(paper => Source.paper(paper))
}

// An explanation draws on just the evidence by which the game judges what a scholar can prove.
pub proof fn sources_are_the_evidence(game: Game, me: Scholar, reading: Reading) {
  claim if game.view(me) returns view
      and held_by(view) returns held
      and game.evidence(me) returns evidence {
    all_agree(reading, held) == fits(reading, evidence)
  }

  if game.view(me) returns view
      and held_by(view) returns held
      and game.evidence(me) returns evidence {
    prove every paper in game.papers { held.has(:paper(paper)) }
    prove every study in game.studies {
      if study.scholar == me {
        held.has(:fragment(study.fragment, game.stone.fragments[study.fragment]))
      }
    }

    prove every source in held { evidence.has(source.clue()) }
    if all_agree(reading, held) {
      prove every clue in evidence { agrees(reading, clue) }
    }
  }
}

pub spec fn all_agree(reading: Reading, sources: [Source]) -> Bool {
  every source in sources { agrees(reading, source.clue()) }
}

// Whether there's no way to read the stone that fits the sources and goes against the conclusion.
pub spec fn are_enough(sources: [Source], conclusion: Conclusion) -> Bool {
  every reading: Reading {
    if all_agree(reading, sources) { reading.has(conclusion.pair) == conclusion.is_match }
  }
}

pub fn evidence_in(sources: [Source]) -> List<Clue> {
  claim every reading: Reading { fits(reading, result) == all_agree(reading, sources) }

  sources.map(source => source.clue())
}

pub fn force(sources: [Source], conclusion: Conclusion) -> Bool {
  claim result == are_enough(sources, conclusion)

  evidence = evidence_in(sources)
  if conclusion.is_match {
    deduction.forces(evidence, conclusion.pair)
  } else {
    deduction.rules_out(evidence, conclusion.pair)
  }
}

// Returns none if the sources leave the pair open.
pub fn conclude(held: [Source], pair: Match) -> Conclusion? {
  claim match result {
    some(conclusion) => conclusion.pair == pair and are_enough(held, conclusion)
    none => every is_match: Bool { not are_enough(held, Conclusion { pair, is_match }) }
  }

  for is_match in [true, false] {
    if force(held, Conclusion { pair, is_match }) { return Conclusion { pair, is_match } }
  }

  none
}

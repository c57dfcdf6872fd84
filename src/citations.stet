// Chooses which of a scholar's sources to cite for a conclusion.
import ./derivation
import ./sources { Conclusion, Source, are_enough, force }

spec fn is_needed(left_out: Source, sources: [Source], conclusion: Conclusion) -> Bool {
  not are_enough(sources.filter(source => source != left_out), conclusion)
}

pub spec fn are_all_needed(sources: [Source], conclusion: Conclusion) -> Bool {
  every source in sources { is_needed(source, sources, conclusion) }
}

// Picks the sources to list for a conclusion, and keeps them in order.
pub fn choose(held: [Source], conclusion: Conclusion) -> List<Source> {
  claim every source in result { held.has(source) }
  claim if are_enough(held, conclusion) { are_enough(result, conclusion) }
  claim are_all_needed(result, conclusion)

  // The pair's own paper is preferred, then the journal alone, and then the fragments alone.
  claim if are_enough(held.filter(source => source.is_paper_on(conclusion.pair)), conclusion) {
    every source in result { source.is_paper_on(conclusion.pair) }
  } else if are_enough(held.filter(source => source.is_paper()), conclusion) {
    every source in result { source.is_paper() }
  } else if are_enough(held.filter(source => not source.is_paper()), conclusion) {
    every source in result { not source.is_paper() }
  } else {
    true
  }

  without_spares(on_short_route(eligible(held, conclusion), conclusion), conclusion)
}

fn eligible(held: [Source], conclusion: Conclusion) -> List<Source> {
  own_paper = held.filter(source => source.is_paper_on(conclusion.pair))
  if force(own_paper, conclusion) { return own_paper }
  papers = held.filter(source => source.is_paper())
  if force(papers, conclusion) { return papers }
  fragments = held.filter(source => not source.is_paper())
  if force(fragments, conclusion) { fragments } else { copy held }
}

// Many lists may do, so this looks for one that a few simple steps can explain.
fn on_short_route(sources: [Source], conclusion: Conclusion) -> List<Source> {
  claim every source in result { sources.has(source) }
  claim if are_enough(sources, conclusion) { are_enough(result, conclusion) }

  route = derivation.simple_steps(sources, conclusion) else []
  used = sources.filter(source => route.any(step => step.sources.has(source)))
  if force(used, conclusion) { used } else { copy sources }
}

// One pass will do, since a source that's needed is still needed once others have gone.
fn without_spares(sources: [Source], conclusion: Conclusion) -> List<Source> {
  claim every source in result { sources.has(source) }
  claim if are_enough(sources, conclusion) { are_enough(result, conclusion) }
  claim are_all_needed(result, conclusion)

  var kept = copy sources
  for at, left_out in sources {
    invariant every done in sources[..at] {
      if kept.has(done) { is_needed(done, kept, conclusion) }
    }

    rest = kept.filter(source => source != left_out)
    prove every source in kept {
      if is_needed(source, kept, conclusion) { is_needed(source, rest, conclusion) }
    } by {
      stays_needed(source, kept, rest, conclusion)
    }

    if force(rest, conclusion) { kept = rest }
  }

  kept
}

proof fn stays_needed(left_out: Source, more: [Source], fewer: [Source], conclusion: Conclusion) {
  require every source in fewer { more.has(source) }
  claim if is_needed(left_out, more, conclusion) { is_needed(left_out, fewer, conclusion) }
}

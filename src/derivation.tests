import random
import ./grid { Grid }
import ./helpers { line, pair, paper }
import ./journal
import ./steps { Rule }

fn rules_for(listed: [Source], a: Str, b: Str) -> List<Rule> {
  conclusion = sources.conclude(listed, pair(a, b)) else panic("the pair is open")
  find_steps(listed, conclusion).map(step => step.rule)
}

test "a fragment can rule a pair out in one step" {
  expect rules_for([helpers.fragment(3, "ke li", "<> ==")], "li", "##") == [:allowed]
}

test "a sign that's taken leaves the other one on a fragment" {
  listed = [helpers.fragment(2, "ke mu", "== |+"), paper("ke", "==", :link)]
  expect rules_for(listed, "mu", "|+")
    == [:allowed, :allowed, :taken(line("=="), [helpers.sign("ke")]), :left]
}

test "six wrong papers leave one sign" {
  listed = line("AX").others().signs().map(sign => paper("ba", sign.glyph(), :wrong))
  expect rules_for(listed, "ba", "AX") == List.filled(6, Rule.allowed) + [Rule.left]
}

test "where simple steps fall short, it takes trying each case" {
  // Three signs use up three others, though nothing says which is which.
  expect rules_for(helpers.confined("ba do li", "<> ## =="), "ke", "<>") == [:cases]
}

test "a pair is ruled out when both of its signs have other matches" {
  held = [paper("ba", "<>", :link), paper("do", "##", :link)]
  found = simple_steps(held, Conclusion { pair: pair("ba", "##"), is_match: false })
  expect found is some([_, last]) and last.rule is :taken(_, _)
}

test "two matches make a chain" {
  listed = [paper("ra", "==", :link), paper("==", "EZ", :link)]
  expect rules_for(listed, "ra", "EZ") == [:allowed, :allowed, :chain(line("=="))]
}

test "a chain can go by way of several signs" {
  listed = [helpers.fragment(1, "li ra", "<> ##"), helpers.fragment(5, "<> ## ==", "AX EZ IV")]
  expect rules_for(listed, "li", "OK") is [_, _, _, :chain(via)] and via.size() == 2
}

test "simple steps reach all that the grid's chains do" (seed: Int) {
  set_time_limit(120s)
  var rng = random.new(seed)
  stone = helpers.new_game(seed).stone
  var held =
    rng.sample(List.filled_by(12, id => Source.fragment(id, stone.fragments[id])), rng.below(6))
  for claimed in rng.sample(helpers.all_pairs(), rng.below(60)) {
    verdict: journal.Verdict = if stone.truth.has(claimed) { :link } else { :wrong }
    held.push(paper(claimed.first.glyph(), claimed.second.glyph(), verdict))
  }

  var grid = Grid.of(sources.evidence_in(held))
  grid.follow_chains()
  for asked in rng.sample(helpers.all_pairs(), 3) + rng.sample(stone.truth.matches(), 2) {
    conclusion = Conclusion { pair: asked, is_match: stone.truth.has(asked) }
    found = simple_steps(held, conclusion)
    if grid.pins(asked) or not grid.may_match(asked.first, asked.second) {
      expect found is not none
    }

    if found is some(route) {
      expect steps.check(route, route.flat_map(step => step.sources), conclusion)
    }
  }
}

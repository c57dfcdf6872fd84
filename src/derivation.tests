import ./helpers { line, pair, paper }
import ./steps { Rule }

fn rules_for(listed: [Source], a: Str, b: Str) -> List<Rule> {
  conclusion = sources.conclude(listed, pair(a, b)) else panic("the pair is open")
  explain(listed, conclusion).map(step => step.rule)
}

test "a fragment can rule a pair out in one step" {
  expect rules_for([helpers.fragment(3, "ke li", "<> ==")], "li", "##") == [:allowed]
}

test "a sign that's taken leaves the other one on a fragment" {
  listed = [helpers.fragment(2, "ke mu", "== |+"), paper("ke", "==", :link)]
  expect rules_for(listed, "mu", "|+") == [:allowed, :allowed, :taken(helpers.sign("ke")), :left]
}

test "six wrong papers leave one sign" {
  listed = line("AX").others().signs().map(sign => paper("ba", sign.glyph(), :wrong))
  expect rules_for(listed, "ba", "AX") == List.filled(6, Rule.allowed) + [Rule.left]
}

test "where simple steps fall short, it takes trying each case" {
  // ba and do use up <> and ##, though nothing says which is which.
  listed = line("<> ##")
    .others()
    .signs()
    .flat_map(sign => [paper("ba", sign.glyph(), :wrong), paper("do", sign.glyph(), :wrong)])
  expect rules_for(listed, "ke", "<>") == [:cases]
}

// Help with the player's own reasoning. It knows no more than they do.
import ./citations
import ./deduction
import ./game { View }
import ./grid { Grid }
import ./journal { Verdict }
import ./outlook { Outlook }
import ./signs { Match, Script, Sign, script_names }
import ./sources { Conclusion }
import ./wording

// Does the bookkeeping, and leaves the chains of deduction to the player.
pub fn notes(view: View) -> Text {
  grid = Grid.of(view.evidence())
  blocks = [block(view, grid, 0, 1), block(view, grid, 1, 2), block(view, grid, 2, 0)]
  rows = List.filled_by(blocks[0].size, at => "{blocks[0][at]}   {blocks[1][at]}   {blocks[2][at]}")
  """
    {rows.map(row => "  {row.trim_end()}").join("\n")}
      P published   . ruled out by one of your fragments, or a paper   ? neither
      A lone ? in a row or a column is a match. Chains across the grids prove more,
      and rule out more, so check a ? with the why command before you guess at it.
    """
}

// One pair of scripts, as lines of equal width.
fn block(view: View, grid: Grid, down: Script, across: Script) -> List<Text> {
  headings = signs.signs_of(across)
  heading = "   {headings.map(sign => sign.glyph()).join(" ")}"
  var lines: List<Text> = [
    "   {script_names[down]} to {script_names[across]}".pad_end(heading.size),
    heading,
  ]
  for sign in signs.signs_of(down) {
    lines.push(
      "{sign.glyph()} {headings.map(other => "{mark(view, grid, sign, other)} ").join(" ")}"
    )
  }

  lines
}

fn mark(view: View, grid: Grid, a: Sign, b: Sign) -> Char {
  if not grid.may_match(a, b) { return '.' }
  if view.papers.any(paper => Match.between(a, b) == paper.pair) { 'P' } else { '?' }
}

// A match that the player can prove, and how it would be judged if they published it now.
data Offer { pair: Match, verdict: Verdict }

fn offers(view: View) -> List<Offer> {
  // Whatever the journal forces is in every reading that fits, so any of them gives the same
  // verdict.
  reading = deduction.any_reading(view.evidence())
  public = deduction.forced_matches(journal.public_evidence(view.papers))
  view.provable().map(pair => Offer {
    pair,
    verdict: Verdict.of_correct(pair, reading, other => public.has(other)),
  })
}

// Lists what the player can prove, with the estimates that a rival would make in their place.
pub fn hint(view: View) -> Text {
  var rng = deduction.fixed_rng()
  outlook = Outlook(view, edit rng)
  provable = offers(view)
  if provable.is_empty() {
    best = view.unstudied().max_by(id => outlook.prospect(id).crossed_out)
      else panic("the fragments force every match")
    return "Nothing new is forced yet. Fragment {best + 1} looks the most telling."
  }

  var rows: List<List<Text>> = [
    ["You can prove", "Earns", "Unlocks for rivals", "A rival has it too"],
  ]
  for offer in provable {
    Offer { pair, verdict } = offer
    rows.push([
      "{pair}",
      wording.points(verdict),
      "about {outlook.giveaway(pair).matches.to_fixed(1)}",
      "{(100.0 * outlook.chance_of_scoop(pair)).to_fixed(0)}% likely",
    ])
  }

  wording.columns(rows)
}

// Points to the provable match that earns most, and stops short of naming its second sign.
pub fn nudge(view: View) -> Text {
  provable = offers(view)
  Offer { pair, verdict } = provable.max_by(offer => offer.verdict.credit) else return hint(view)
  chosen = citations.choose(sources.held_by(view), Conclusion { pair, is_match: true })
  script = script_names[pair.second.script]
  """
    Look for {pair.first.glyph()} in {script}. That match would earn {wording.points(verdict)}.
    {wording.wrapped("It follows from {wording.in_brief(chosen)}.", indent: 2)}
    """
}

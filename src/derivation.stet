// Finds a few simple steps from sources to a conclusion. Read sources.stet and steps.stet first.
//
// It starts with what each source allows. Each round then lists the steps that could come next, by
// the rules at the end of this file, and adds those that have the fewest steps behind them. So the
// conclusion is reached by a short route, and the steps that aren't on that route are dropped.
import ./clues { Line }
import ./signs { Script, Sign, sign_count, word_count }
import ./sources { Conclusion, Source }
import ./steps { Fact, Step }

// A step's place in the Derivation, and what a reader can see at a glance that it leaves for a
// sign.
data Entry { at: Size, options: Line }

type Derivation {
  steps: List<Step> = [],
  routes: List<List<Size>> = [],  // All the steps that lead to each step, ending with itself.
  entries: Map<(Sign, Script), List<Entry>>,  // What's known of each sign in each other script.
}

// Each round adds an entry that's narrower than any before it, or crosses a sign out. Either can
// happen just so often for each sign and each other script.
const most_rounds = 2 * word_count * (sign_count * 2)

// The sources have to force the conclusion, with none to spare.
pub fn find_steps(listed: [Source], conclusion: Conclusion) -> List<Step> {
  claim steps.is_explanation(result, listed, conclusion)

  by_cases = Step { fact: steps.statements_of(conclusion)[0], rule: :cases, sources: copy listed }
  found = simple_steps(listed, conclusion) else [by_cases]
  if not steps.check(found, listed, conclusion) { panic("the steps don't explain the conclusion") }
  found
}

// Returns none if simple steps fall short.
pub fn simple_steps(listed: [Source], conclusion: Conclusion) -> List<Step>? {
  var derivation = Derivation()
  for source in listed {
    for fact in allowed_by(source) {
      derivation.add(Step { fact, rule: :allowed, sources: [source] })
    }
  }

  for _ in 0..most_rounds {
    if derivation.steps_to(conclusion) is some(found) { return found }
    if not derivation.advance(conclusion) { return none }
  }

  panic("there's only so much to work out")
}

fn allowed_by(source: Source) -> List<Fact> {
  match source {
    :paper(paper) => [Fact.about(paper.pair.first, paper.pair.second, paper.verdict != :wrong)]
    :fragment(_, fragment) =>
      compare(fragment.face, fragment.crusted) + compare(fragment.crusted, fragment.face)
  }
}

// A sign that's on one line means a sign on the other, and one that isn't doesn't.
fn compare(line: Line, other: Line) -> List<Fact> {
  signs.signs_of(line.script)
    .map(sign => Fact { sign, options: if line.has[sign.place] { other } else { other.others() } })
}

fn Derivation.new() -> Derivation {
  var entries = Map<(Sign, Script), List<Entry>>()
  for script in 0..3 {
    for sign in signs.signs_of(script) {
      for offset in 1..3 { entries[(sign, (script + offset) % 3)] = [] }
    }
  }

  Derivation { entries }
}

fn Derivation.known(self, sign: Sign, script: Script) -> [Entry] {
  @entries.get((sign, script)) else panic("a sign is only matched in other scripts")
}

// Adds one round of steps. Returns false if there's nothing more to work out.
fn Derivation.advance(edit self, conclusion: Conclusion) -> Bool {
  next = @shortest_of(@next_steps())
  if @closing_step(conclusion) is some(closing)
      and next.all(step => @route_to(closing).size <= @route_to(step).size) {
    @add(closing)
    return true
  }

  // Each was new when it was listed, but an earlier one of this round may have said as much.
  for step in next {
    if @is_new(step.fact) { @add(step) }
  }

  not next.is_empty()
}

// Keeps the steps that tie for the shortest route, in order.
fn Derivation.shortest_of(self, take candidates: List<Step>) -> List<Step> {
  var shortest = List<Step>(), least = Int.max_value()
  for step in take candidates {
    length = @route_to(step).size
    if length < least {
      shortest.clear()
      least = length
    }

    if length == least { shortest.push(step) }
  }

  shortest
}

fn Derivation.add(edit self, step: Step) {
  at = @steps.size
  @routes.push(@route_to(step) + [at])
  @steps.push(step)
  for fact in from_both_sides(step.fact) {
    @entries.get_or_insert((fact.sign, fact.options.script), [])
      .push(Entry { at, options: fact.options })
  }
}

// A fact can be read from either side. But it takes a step to say that a match leaves other signs
// without its two.
fn from_both_sides(fact: Fact) -> List<Fact> {
  reversed = match fact.options.signs() {
    [only] => [Fact.about(only, fact.sign, true)]
    else => fact.options.others().signs().map(other => Fact.about(other, fact.sign, false))
  }

  [fact] + reversed
}

// The steps that lead to this one, in an order that keeps each near to where it's used.
fn Derivation.route_to(self, step: Step) -> List<Size> {
  var route = List<Size>()
  for earlier in step.earlier {
    for at in @routes[earlier] { route.push_unique(at) }
  }

  route
}

// Whether no single entry says as much already.
fn Derivation.is_new(self, fact: Fact) -> Bool {
  @known(fact.sign, fact.options.script)
    .all(entry => entry.options.signs().any(sign => not fact.options.has[sign.place]))
}

// Returns the steps that end in the conclusion, numbered afresh, if it has been reached.
fn Derivation.steps_to(self, conclusion: Conclusion) -> List<Step>? {
  for at, step in @steps {
    for fact in steps.statements_of(conclusion) {
      if not says(step.fact, fact) { continue }
      route = @routes[at]
      var found = route.map(on_route => Step {
        ..@steps[on_route],
        earlier: @steps[on_route].earlier.map(
          earlier => route.find(earlier) else panic("it's on the route")
        ),
      })

      found[found.size - 1].fact = fact  // The step may have said more than was asked.
      return found
    }
  }

  none
}

// Whether the first fact says the second outright. A match says nothing but itself.
fn says(known: Fact, fact: Fact) -> Bool {
  known == fact
    or (known.sign == fact.sign
      and known.options.script == fact.options.script
      and known.options.size() > 1
      and known.options.signs().all(sign => fact.options.has[sign.place]))
}

// A step that rules the pair out because one of its signs is taken. It needn't be new: if both
// signs have other matches, it's no news that they differ, but a step still has to say so.
fn Derivation.closing_step(self, conclusion: Conclusion) -> Step? {
  if conclusion.is_match { return none }
  steps.statements_of(conclusion)
    .flat_map(fact => @taken(fact.sign, fact.options.others()))
    .min_by(step => @route_to(step).size)
}

// Every step that one of the rules allows now, and that says something new.
fn Derivation.next_steps(self) -> List<Step> {
  var next = List<Step>()
  for (sign, script), known in @entries {
    options = left_by(known, script)
    for via in @known(sign, signs.third_script(sign.script, script)) {
      next.append(@steps_via(sign, via, options))
    }

    next.append(@taken(sign, options))
    if @left(Fact { sign, options }) is some(step) { next.push(step) }
  }

  next.filter(step => @is_new(step.fact))
}

fn left_by(entries: [Entry], script: Script) -> Line {
  var has = [true; word_count]
  for place in 0..word_count { has[place] = entries.all(entry => entry.options.has[place]) }
  Line { script, has }
}

// Crosses out a sign that another has taken, or two that two others have between them.
fn Derivation.taken(self, sign: Sign, options: Line) -> List<Step> {
  var found = List<Step>()
  others = signs.signs_of(sign.script).filter(other => other != sign)
  for first in others {
    for entry in @known(first, options.script) {
      gone = entry.options
      if gone.size() > 2 or not gone.signs().any(one => options.has[one.place]) { continue }

      var takers = List<Sign>(), earlier = List<Size>()
      for taker in others {
        if @known(taker, gone.script).first_where(same => same.options == gone) is some(same) {
          takers.push(taker)
          earlier.push(same.at)
        }
      }

      if takers.size == gone.size() {
        fact = Fact { sign, options: gone.others() }
        found.push(Step { fact, rule: :taken(gone, takers), earlier })
      }
    }
  }

  found
}

// Follows a sign by way of the third script, to its match or to cross out some of its options.
fn Derivation.steps_via(self, sign: Sign, via: Entry, options: Line) -> List<Step> {
  // If two signs have no option in common, then one has few, and the chain can start from that one.
  if not (Fact { sign, options: via.options }).has_few_options() { return [] }
  var found = options.signs().filter_map(
    other => @chain_step(sign, via, options.script, onward => not onward.has[other.place])
  )
  if via.options.size() == 1
      and @chain_step(sign, via, options.script, onward => onward.size() == 1) is some(step) {
    found.insert(0, step)
  }

  found
}

// Goes on from each sign that this one may mean in the third script, by an entry that's useful.
fn Derivation.chain_step(
  self,
  sign: Sign,
  via: Entry,
  script: Script,
  is_useful: fn(Line) -> Bool,
) -> Step? {
  var has = [false; word_count], earlier: List<Size> = [via.at]
  for middle in via.options.signs() {
    useful = @known(middle, script).filter(entry => is_useful(entry.options))
    onward = try useful.min_by(entry => (@routes[entry.at].size, entry.options.size()))
    for other in onward.options.signs() { has[other.place] = true }
    earlier.push_unique(onward.at)
  }

  Step { fact: Fact { sign, options: Line { script, has } }, rule: :chain(via.options), earlier }
}

// Puts together what's known of a sign, once there are few enough options to follow by eye.
fn Derivation.left(self, fact: Fact) -> Step? {
  if not fact.has_few_options() or not @is_new(fact) { return none }

  // The entries that take the most steps for what they cross out are the first to be spared.
  known = @known(fact.sign, fact.options.script)
    .sorted_by(entry => F64(@routes[entry.at].size) / F64(word_count - entry.options.size()))
  var needed = copy known
  for spare in known.reversed() {
    rest = needed.filter(entry => entry != spare)
    if left_by(rest, fact.options.script) == fact.options { needed = rest }
  }

  Step { fact, rule: :left, earlier: needed.map(entry => entry.at) }
}

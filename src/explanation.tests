import random
import ./helpers {
  after_random_moves, after_three_guesses, after_three_studies, confined, pair, session_after,
}
import ./signs { word_count }
import ./stone { Exhibit }

fn reply_to(typed: Str) -> Text {
  var session = after_three_studies()
  session.respond(typed)
}

test "why answers from your evidence, with the signs in a paper's order" {
  expect reply_to("why |+ mu").lines()[0] == "Your evidence proves that mu means |+."
  expect reply_to("w AX means |+").lines()[0] == "Your evidence proves that |+ means AX."
  expect reply_to("why li ##").lines()[0] == "Your evidence rules out that li means ##."
  expect reply_to("why <> AX").lines()[0] == "Your evidence rules out that <> means AX."
}

test "an open pair lists what each sign could mean, whether or not it's true" {
  wedge = each(">>", "::")
  expect reply_to("why ba {wedge}").lines() == [
    "Your evidence leaves open whether ba means {wedge}.",
    `  ba could mean /\, >> or ::.`,
    "  {wedge} could mean ba, do or so.",
    "Studying fragment 4 would settle it.",
  ]
}

test "an open pair's lists take chains into account" {
  expect reply_to("why <> EZ").lines() == [
    "Your evidence leaves open whether <> means EZ.",
    "  <> could mean EZ, IV, OK, UL, YR or ET.",
    `  EZ could mean <>, ##, /\, ==, >> or ::.`,
    "No single study is sure to settle it.",
  ]
}

const no_fragment: Text = "\nNo single study is sure to settle it."

fn pointer_to(number: Int) -> Text { "\nStudying fragment {number} would settle it." }

test "the fragment that why points to may prove the pair or rule it out" {
  var session = after_three_studies()
  expect session.respond(each("why ba >>", "why :: ba")).ends_with(pointer_to(4))
  _ = session.respond("study 4")
  expect session.respond("why ba >>").starts_with("Your evidence proves")
  expect session.respond("why :: ba").starts_with("Your evidence rules out")
}

test "a fragment may settle a pair with the help of a paper" {
  expect reply_to("why so UL").ends_with(pointer_to(11))
}

test "or by a chain, though it shows neither sign" {
  var session = session_after(1, ["study 1", "study 2", "study 3", "publish mu |+", "study 7"])
  expect session.respond("why do ::").ends_with(pointer_to(4))
  _ = session.respond("study 4")
  expect session.respond("why do ::").starts_with("Your evidence proves")
}

test "of two fragments that would settle a pair, why takes the lower" {
  var session = session_after(7, ["study 2"])
  expect session.respond("why mu <>").ends_with(pointer_to(3))
  _ = session.respond("study {each(3, 4)}")
  expect not session.respond("why mu <>").contains("leaves open")
}

test "on the first turn, no fragment is sure to settle any pair" {
  var session = session_after(1, [])
  for asked in helpers.all_pairs() { expect session.respond("why {asked}").ends_with(no_fragment) }
}

test "why passes over a fragment that would settle the pair only by luck" {
  // The lucky study turns out to rule the pair out, but to say so would give away what it hides.
  (start, question, ending, lucky_study) = each(
    (session_after(1, []), "why ba <>", no_fragment, "study 1"),
    (after_three_studies(), "why ba EZ", no_fragment, "study 10"),
    (after_three_studies(), "why ba UL", pointer_to(11), "study 10"),
    (session_after(4, ["study 4"]), "why ra ##", pointer_to(3), "study 2"),
  )

  var session = start
  expect session.respond(question).ends_with(ending)
  _ = session.respond(lucky_study)
  expect session.respond(question).starts_with("Your evidence rules out")
}

// Tries every line that the crust could hide, and not by the way that advice.stet lists them.
fn is_sure_to_settle(view: View, id: FragmentId, asked: Match) -> Bool {
  Exhibit { face, crusted_script } = view.exhibits[id]
  held = sources.held_by(view)
  for bits in 0..1 << word_count {
    var crusted = Line { script: crusted_script, has: [false; word_count] }
    for place in 0..word_count { crusted.has[place] = ((bits >> place) & 1) == 1 }
    if crusted.size() != face.size() { continue }
    found = sources.Source.fragment(id, Fragment { face, crusted })
    if sources.conclude(held + [found], asked) is none { return false }
  }

  true
}

test "why names the first study that's sure to settle a pair, or says that none is" (seed: Int) {
  set_time_limit(120s)
  var rng = random.new(seed)
  game = after_random_moves(seed, edit rng)
  view = game.view(game.turn)
  for asked in rng.sample(helpers.all_pairs(), 3) {
    if sources.conclude(sources.held_by(view), asked) is not none { continue }
    reply = why(view, asked)
    id = view.unstudied().first_where(one => is_sure_to_settle(view, one, asked)) else {
      expect reply.ends_with(no_fragment)
      continue
    }

    expect reply.ends_with(pointer_to(id + 1))
    var later = copy game
    later.play(:study(id))
    expect sources.conclude(sources.held_by(later.view(view.me)), asked) is not none
  }
}

test "only an open pair's reply says what to study" {
  expect not reply_to(each("why mu |+", "why li ##", "why mu AX", "why ke")).contains("settle it")
}

test "why refuses mistakes as publish does" {
  expect reply_to(each("why", "why ke", "w ke == AX")) == "Name two signs, as in: why ba ##"
  signs = each("zz ==", "ke mu")
  expect reply_to("why {signs}") == reply_to("publish {signs}")
}

fn sources_in(reply: Str) -> List<Text> {
  (grounds, _) = reply.cut_text("\nStep by step:")
  grounds.lines()[2..].map(line => "{line.trim()}")
}

const fragment_1: Text = "fragment 1:  li ra  has the same words as  <> ##"
const fragment_2: Text = "fragment 2:  ke mu  has the same words as  == |+"
const fragment_3: Text = "fragment 3:  ke li  has the same words as  <> =="
const quills_paper: Text = "Prof. Quill's paper that mu means AX"

test "a proof lists just the sources that it needs, with fragments first" {
  expect sources_in(reply_to("why |+ mu")) == [fragment_2, fragment_3]
  expect sources_in(reply_to("w AX means |+")) == [fragment_2, fragment_3, quills_paper]
  expect sources_in(reply_to("why mu AX")) == [quills_paper]

  listed = sources_in(reply_to("why ke =="))
  expect listed == [fragment_1, fragment_3] or listed == [fragment_2, fragment_3]
}

test "so does a pair that's ruled out" {
  expect sources_in(reply_to("why li ##")) == [fragment_3]
  expect sources_in(reply_to("why ke AX")) == [quills_paper]
  expect sources_in(reply_to("why <> AX")) is [fragment, paper]
    and [fragment_1, fragment_2, fragment_3].has(fragment)
    and paper == quills_paper
}

test "a wrong paper is a source too" {
  var session = after_three_guesses()
  expect session.respond("why |+ do") == """
    Your evidence rules out that do means |+.
    That rests on:
      your wrong paper that do means |+
    """

  reply = session.respond("why ra EZ")
  expect reply.starts_with("Your evidence proves that ra means EZ.")
  expect sources_in(reply) == ["your paper that ra means ==", "Dr. Orlo's paper that == means EZ"]
}

test "the steps name what they follow from, and end in the conclusion" {
  expect reply_to("w AX means |+") == """
    Your evidence proves that |+ means AX.
    That rests on:
      fragment 2:  ke mu  has the same words as  == |+
      fragment 3:  ke li  has the same words as  <> ==
      Prof. Quill's paper that mu means AX
    Step by step:
      1. mu means == or |+, because mu is on fragment 2.
      2. mu doesn't mean <> or ==, because fragment 3 has <> and == but not mu.
      3. mu means |+, the only Wedge sign left for mu by steps 1 and 2.
      4. mu means AX, as Prof. Quill's paper showed.
      5. |+ means AX, because |+ means mu (step 3), and mu means AX (step 4).
    """
}

test "the last step says just what was asked" {
  expect reply_to("why ## li")
    .ends_with("step:\n  1. li doesn't mean ##, because fragment 3 has li but not ##.")
  expect reply_to("why ke AX")
    .ends_with("\n  2. ke doesn't mean AX, because AX is taken by mu (step 1).")
}

test "a pair that's in the journal needs no steps" {
  expect not reply_to("why mu AX").contains("Step")
}

test "a step that takes trying each case names every source" {
  listed = confined("ba do li", "<> ## ==")
  conclusion = sources.conclude(listed, pair("ke", "<>")) else panic("the pair is open")
  text = step_by_step(derivation.find_steps(listed, conclusion))
  expect text.starts_with("  1. ke doesn't mean <>,")
  expect text.contains("though that takes trying each case,")
  expect listed.all(source => text.contains(in_full(source)))
  expect text.lines().all(printed => printed.size <= 80)
}

test "three fragments can be enough to take trying each case" {
  var session = session_after(12, ["study 2", "study 9", "study 8"])
  expect session.respond("why ke <>").lines() == [
    "Your evidence rules out that ke means <>.",
    "That rests on:",
    `  fragment 2:  ba do li  has the same words as  ## /\ ::`,
    `  fragment 8:  <> /\ ::  has the same words as  IV OK YR`,
    "  fragment 9:  IV OK ET  has the same words as  li mu ra",
    "Step by step:",
    "  1. ke doesn't mean <>, though that takes trying each case, given fragments 2,",
    "     8 and 9.",
  ]
}

test "two signs can take two others between them" {
  listed = confined("ba do", "<> ##")
  conclusion = sources.conclude(listed, pair("ke", "<>")) else panic("the pair is open")
  expect step_by_step(derivation.find_steps(listed, conclusion)).lines().last_items(2) == [
    " 13. ke doesn't mean <>,",
    "     because <> and ## are taken by ba and do between them (steps 6 and 12).",
  ]
}

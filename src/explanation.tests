import ./helpers { after_three_guesses, after_three_studies }

fn reply_to(typed: Str) -> Text {
  var session = after_three_studies()
  session.respond(typed)
}

test "why answers from your evidence, with the signs in a paper's order" {
  expect reply_to("why |+ mu").lines()[0] == "Your evidence proves that mu means |+."
  expect reply_to("w AX means |+").lines()[0] == "Your evidence proves that |+ means AX."
  expect reply_to("why li ##").lines()[0] == "Your evidence rules out that li means ##."
  expect reply_to("why <> AX").lines()[0] == "Your evidence rules out that <> means AX."
}

test "an open pair lists what each sign could mean, whether or not it's true" {
  wedge = each(">>", "::")
  expect reply_to("why ba {wedge}").lines() == [
    "Your evidence leaves open whether ba means {wedge}.",
    `  ba could mean /\, >> or ::.`,
    "  {wedge} could mean ba, do or so.",
  ]
}

test "an open pair's lists take chains into account" {
  expect reply_to("why <> EZ").lines() == [
    "Your evidence leaves open whether <> means EZ.",
    "  <> could mean EZ, IV, OK, UL, YR or ET.",
    `  EZ could mean <>, ##, /\, ==, >> or ::.`,
  ]
}

test "why refuses mistakes as publish does" {
  expect reply_to(each("why", "why ke", "w ke == AX")) == "Name two signs, as in: why ba ##"
  signs = each("zz ==", "ke mu")
  expect reply_to("why {signs}") == reply_to("publish {signs}")
}

fn sources_in(reply: Str) -> List<Text> {
  reply.lines()[2..].filter(line => line.starts_with("  ")).map(line => "{line.trim()}")
}

const fragment_1: Text = "fragment 1:  li ra  has the same words as  <> ##"
const fragment_2: Text = "fragment 2:  ke mu  has the same words as  == |+"
const fragment_3: Text = "fragment 3:  ke li  has the same words as  <> =="
const quills_paper: Text = "Prof. Quill's paper that mu means AX"

test "a proof lists just the sources that it needs, with fragments first" {
  expect sources_in(reply_to("why |+ mu")) == [fragment_2, fragment_3]
  expect sources_in(reply_to("w AX means |+")) == [fragment_2, fragment_3, quills_paper]
  expect sources_in(reply_to("why mu AX")) == [quills_paper]

  listed = sources_in(reply_to("why ke =="))
  expect listed == [fragment_1, fragment_3] or listed == [fragment_2, fragment_3]
}

test "so does a pair that's ruled out" {
  expect sources_in(reply_to("why li ##")) == [fragment_3]
  expect sources_in(reply_to("why ke AX")) == [quills_paper]
  expect sources_in(reply_to("why <> AX")) is [fragment, paper]
    and [fragment_1, fragment_2, fragment_3].has(fragment)
    and paper == quills_paper
}

test "a wrong paper is a source too" {
  var session = after_three_guesses()
  expect session.respond("why |+ do") == """
    Your evidence rules out that do means |+.
    That rests on:
      your wrong paper that do means |+
    """

  reply = session.respond("why ra EZ")
  expect reply.starts_with("Your evidence proves that ra means EZ.")
  expect sources_in(reply) == ["your paper that ra means ==", "Dr. Orlo's paper that == means EZ"]
}

import ./helpers { after_three_studies }

fn reply_to(typed: Str) -> Text {
  var session = after_three_studies()
  session.respond(typed)
}

test "why answers from your evidence, with the signs in a paper's order" {
  expect reply_to("why |+ mu").lines()[0] == "Your evidence proves that mu means |+."
  expect reply_to("w AX means |+").lines()[0] == "Your evidence proves that |+ means AX."
  expect reply_to("why li ##").lines()[0] == "Your evidence rules out that li means ##."
  expect reply_to("why <> AX").lines()[0] == "Your evidence rules out that <> means AX."
}

test "an open pair lists what each sign could mean, whether or not it's true" {
  wedge = each(">>", "::")
  expect reply_to("why ba {wedge}").lines() == [
    "Your evidence leaves open whether ba means {wedge}.",
    `  ba could mean /\, >> or ::.`,
    "  {wedge} could mean ba, do or so.",
  ]
}

test "an open pair's lists take chains into account" {
  expect reply_to("why <> EZ").lines() == [
    "Your evidence leaves open whether <> means EZ.",
    "  <> could mean EZ, IV, OK, UL, YR or ET.",
    `  EZ could mean <>, ##, /\, ==, >> or ::.`,
  ]
}

test "why refuses mistakes as publish does" {
  expect reply_to(each("why", "why ke", "w ke == AX")) == "Name two signs, as in: why ba ##"
  signs = each("zz ==", "ke mu")
  expect reply_to("why {signs}") == reply_to("publish {signs}")
}

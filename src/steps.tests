import ./helpers { fragment, line, pair, sign }

fn fragment_2() -> Source { fragment(2, "ke mu", "== |+") }

fn fragment_3() -> Source { fragment(3, "ke li", "<> ==") }

fn mu_means(options: Str) -> Fact { Fact { sign: sign("mu"), options: line(options) } }

fn sound_steps() -> List<Step> {
  [
    Step { fact: mu_means("== |+"), rule: :allowed, sources: [fragment_2()] },
    Step { fact: mu_means(`## /\ >> |+ ::`), rule: :allowed, sources: [fragment_3()] },
    Step { fact: mu_means("|+"), rule: :left, earlier: [0, 1] },
  ]
}

fn conclusion() -> Conclusion { Conclusion { pair: pair("mu", "|+"), is_match: true } }

test "the check accepts sound steps, but only for their own sources and conclusion" {
  listed: List<Source> = [fragment_2(), fragment_3()]
  expect check(sound_steps(), listed, conclusion())
  expect not check(sound_steps(), listed, Conclusion { ..conclusion(), is_match: false })
  expect not check(sound_steps(), listed[..1], conclusion())

  unused = fragment(1, "li ra", "<> ##")
  expect not check(sound_steps(), listed + [unused], conclusion())
}

type Flaw = says_too_much | names_too_little | names_itself | leads_nowhere | stops_short | is_empty

test "the check rejects steps with a flaw" {
  var flawed = sound_steps()
  match each(Flaw.all) {
    :says_too_much => flawed[0].fact = mu_means("|+")
    :names_too_little => flawed[1].sources = []
    :names_itself => flawed[2].earlier.push(2)
    :leads_nowhere => flawed.insert(2, sound_steps()[0])
    :stops_short => flawed.truncate(2)
    :is_empty => flawed.clear()
  }

  expect not check(flawed, [fragment_2(), fragment_3()], conclusion())
}

import ./helpers { pair }

expect parse("study 1") == :play(:study(0))
expect parse("  S\t12 ") == :play(:study(11))
expect parse("p ok BA") == :play(:publish(pair("ba", "OK")))
expect parse("journal") == :journal
expect parse("dig") fails :unknown_command
expect parse("publish ba") fails :not_two_signs
expect parse("publish ba zz") fails :unknown_sign
expect parse("publish ba do") fails :same_script

test "a fragment that doesn't exist is refused" {
  number = each("", "0", "13", "-1", "one", "1 2", "-9223372036854775808", "99999999999999999999")
  expect parse("study {number}") fails :bad_fragment
}

test "a match can be typed as it's printed" (claimed: Match) {
  expect parse("publish {claimed}") == :play(:publish(claimed))
  expect parse("{each("why", "W")} {claimed}") == :why(claimed)
}

// Reads the line that the player typed.
import ./game { Move }
import ./signs { Match, Sign }
import ./stone { FragmentId, fragment_count }

pub type Command =
  | play(Move)
  | fragments
  | notes
  | journal
  | hint
  | nudge
  | why(Match)
  | help
  | quit

pub table Mistake | message: Text {
  unknown_command | "I don't know that command. Type help for the list."
  bad_fragment    | "Name one fragment from 1 to {fragment_count}, as in: study 3"
  not_two_signs   | "Name two signs, as in: publish ba ##"
  nothing_to_ask  | "Name two signs, as in: why ba ##"
  unknown_sign    | "There's no such sign. Type help to see them all."
  same_script     | "Those signs are in the same script. A match joins two scripts."
}

// Fails with a Mistake.
pub fn parse(line: Str) -> Command {
  lowered = line.lower_ascii()

  // A match can be typed as the game prints it, with "means" between its signs.
  words = lowered.words().filter(word => word != "means")
  match words {
    ["study" | "s", ..] => :play(:study(parse_fragment(words[1..])))
    ["publish" | "p", ..] => :play(:publish(parse_match(words[1..], :not_two_signs)))
    ["fragments" | "f"] => :fragments
    ["notes" | "n"] => :notes
    ["journal" | "j"] => :journal
    ["hint"] => :hint
    ["nudge"] => :nudge
    ["why" | "w", ..] => :why(parse_match(words[1..], :nothing_to_ask))
    ["help" | "?"] => :help
    ["quit"] => :quit
    else => fail Mistake.unknown_command
  }
}

fn parse_fragment(words: [Str]) -> FragmentId {
  [word] = words else fail Mistake.bad_fragment
  number = word.to_int() else fail Mistake.bad_fragment
  if not (1 <= number <= fragment_count) { fail Mistake.bad_fragment }
  number - 1
}

fn parse_match(words: [Str], if_not_two: Mistake) -> Match {
  [first, second] = words else fail if_not_two
  a = Sign.parse(first) else fail Mistake.unknown_sign
  b = Sign.parse(second) else fail Mistake.unknown_sign
  Match.between(a, b) else fail Mistake.same_script
}

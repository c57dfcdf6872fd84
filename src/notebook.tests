import ./game { Game }
import ./helpers { new_game, pair }

// You've read `li ra` with `<> ##`, and `ke li` with `<> ==`. The journal has one right and one
// wrong claim.
fn sample_game() -> Game {
  var game = new_game(1)
  game.play(:study(0))
  game.play(:publish(pair("li", "EZ")))
  game.play(:publish(pair("##", "AX")))
  game.play(:study(2))
  game
}

test "the notes cross out what each clue says, and follow no chain" {
  lines = notes(sample_game().view(:you)).lines().map(line => line.words().list().join(" "))
  expect lines[1] == `<> ## /\ == >> |+ :: AX EZ IV OK UL YR ET ba do ke li mu ra so`
  expect lines[2] == "ba . . ? . ? ? ? <> ? ? ? ? ? ? ? AX ? ? ? . ? ? ?"
  expect lines[3] == "do . . ? . ? ? ? ## . ? ? ? ? ? ? EZ . . . P . . ."
  expect lines[5] == "li ? . . . . . . == ? ? ? ? ? ? ? OK ? ? ? . ? ? ?"
}

test "a hint lists what you can prove, with what it earns" {
  rows = hint(sample_game().view(:you)).lines()[1..].map(line => line.words().list()[..4].join(" "))
  expect rows.sorted() == ["<> means EZ +5", "ke means == +2", "li means <> +5", "ra means ## +2"]
}

test "with nothing to prove, a hint names a fragment" {
  expect hint(new_game(1).view(:you))
    == "Nothing new is forced yet. Fragment 4 looks the most telling."
}

#!/usr/bin/env python3
"""Plays whole games against the built program, $PROGRAM, answering each prompt as it comes."""
import random
import re
import signal
import subprocess

from driver import PAIRS, PROGRAM, Game, hinted_move
from referee import Referee

EVERY_CLAIM = [f"publish {a} {b}" for a, b in PAIRS]
signal.alarm(120)  # A reply that's stuck in a buffer would otherwise hang the test.


def play_by_hints(seed):
    game = Game(seed)
    while not game.is_over():
        hint = game.ask("hint")
        game.transcript += hint
        game.play(hinted_move(hint))
    return game.transcript


def play_commands(seed, commands):
    typed = "\n".join(commands)
    return subprocess.run([PROGRAM, "--seed", str(seed)], input=typed, capture_output=True, text=True, check=True).stdout


def play_by_guessing(seed):
    """Claims every possible match in turn, which makes for a long game."""
    return play_commands(seed, EVERY_CLAIM)


def play_at_random(seed):
    """Mixes studies with guesses, and repeats some of each."""
    commands = EVERY_CLAIM * 2 + [f"study {number}" for number in range(1, 13)] * 25
    random.Random(seed).shuffle(commands)
    return play_commands(seed, commands)


def check(transcript):
    """The glossary has to agree with what was announced, and add up to the final credit."""
    play, glossary = transcript.split("THE GLOSSARY")
    assert re.search(r"You win|wins, and|share the honor", glossary), glossary
    announced = re.findall(r"^(.+) publish(?:es)? that (.. means ..), (.+)\.$", play, re.M)
    rows = re.findall(r"(.. means ..)  (You|Dr\. Orlo|Prof\. Quill) +(proven|conjecture) +([+-]\d)", glossary)
    assert len({row[0] for row in rows}) == len(rows)
    assert sorted(row[:3] for row in rows) == sorted(
        (match, name, "conjecture" if basis == "as a conjecture" else "proven") for name, match, basis in announced
    )
    assert all(int(credit) > 0 for _, _, basis, credit in rows if basis == "proven")
    totals = [f"{name} {sum(int(row[3]) for row in rows if row[1] == name)}" for name in ["You", "Dr. Orlo", "Prof. Quill"]]
    assert f"Final credit: {', '.join(totals)}." in glossary
    assert max(len(line) for line in transcript.splitlines()) <= 80
    assert not re.search(r"\b(and|or) (Dr\. |Prof\. )?[^ ,]+ \1 ", transcript), "a list needs commas"
    Referee(transcript).check()
    return transcript


players = [play_by_hints, play_by_guessing, play_at_random]
transcripts = [check(play(seed)) for seed in range(12) for play in players]
assert any(re.search(r"Quill publishes .* as a conjecture", text) for text in transcripts)
assert any("into a drawer" in text for text in transcripts)

# Few games end in a three-way tie, so here's one that does.
check(play_commands(603, ["s 10", "s 4", "s 11", "s 6", "p so ::", "p ba UL", "p ## IV", "p do <>"]))

# Bytes that aren't text, and a line of 10 MB, are just mistakes.
junk = subprocess.run([PROGRAM], input=b"\xff\x00\x1b\n" + b"x " * 5_000_000, capture_output=True, check=True)
assert junk.stdout.count(b"I don't know that command") == 2

#!/usr/bin/env python3
"""Asks the built program, $PROGRAM, about every pair at every prompt of whole games."""
import collections
import itertools
import os
import random
import re
import signal
import subprocess
import sys
import time

from referee import Referee
from solver import SCRIPTS

PAIRS = [pair for scripts in itertools.combinations(SCRIPTS, 2) for pair in itertools.product(*scripts)]
GAME_COUNT = int(sys.argv[1]) if sys.argv[1:] else 8
signal.alarm(30 * GAME_COUNT)


class Game:
    def __init__(self, seed):
        command = [os.environ["PROGRAM"], "--seed", str(seed)]
        self.program = subprocess.Popen(command, stdin=subprocess.PIPE, stdout=subprocess.PIPE, text=True)
        self.transcript = self.send("?!")  # This collects the opening.
        self.program.stdout.readline()

    def send(self, command):
        """Returns the reply. A mistake is sent after it, to show where it ends."""
        start, reply = time.monotonic(), ""
        self.program.stdin.write(f"{command}\n?!\n")
        self.program.stdin.flush()
        while (line := self.program.stdout.readline()) and not line.startswith("I don't know"):
            assert len(line.rstrip("\n")) <= 80, line
            reply += line
        assert time.monotonic() - start < 1, command
        return reply


def play(seed, share_of_guesses, is_refereed):
    """Plays by the hints, apart from some guesses, and returns every reply to why."""
    game, rng, all_answers = Game(seed), random.Random(seed), []
    guesses = rng.sample(PAIRS, len(PAIRS))
    while "THE GLOSSARY" not in game.transcript:
        hint, nudge = game.send("hint"), game.send("nudge")
        answers = [game.send(f"why {b} {a}") for a, b in PAIRS]
        all_answers += answers

        # The referee is slow, so it gets the proofs, the longest answers and a few of the rest.
        shown = [answer for answer in answers if " proves " in answer and "Step by step" in answer]
        shown += sorted(answers, key=len)[-2:] + rng.sample(answers, 4)
        game.transcript += hint + nudge + "".join(shown)

        fragment = re.search(r"Fragment (\d+)", hint)
        move = f"study {fragment[1]}" if fragment else "publish " + " ".join(hint.splitlines()[1].split()[:3])
        if rng.random() < share_of_guesses:
            move = "publish " + " ".join(next(pair for pair in guesses if f"that {' means '.join(pair)}, " not in game.transcript))
        game.transcript += game.send(move)
    assert game.program.wait() == 0
    if is_refereed:
        Referee(game.transcript).check()
    return all_answers


ordinary = [answer for seed in range(GAME_COUNT) for answer in play(seed, 0, is_refereed=seed < GAME_COUNT // 2)]
for seed in range(GAME_COUNT // 4):
    play(seed, 0.8, is_refereed=True)

# At most one explanation in fifty may take trying each case.
for verdict in [" proves ", " rules out "]:
    counts = collections.Counter("each case" in answer for answer in ordinary if verdict in answer and "Step by step" in answer)
    assert counts[False] > 0 and 50 * counts[True] <= counts[False] + counts[True], (verdict, counts)

#!/usr/bin/env python3
"""Asks the built program, $PROGRAM, about every pair at every prompt of whole games."""
import collections
import random
import signal
import sys

from driver import PAIRS, Game, hinted_move
from referee import Referee

GAME_COUNT = int(sys.argv[1]) if sys.argv[1:] else 8
signal.alarm(30 * GAME_COUNT)


def play(seed, share_of_guesses, is_refereed):
    """Plays by the hints, apart from some guesses, and returns every reply to why."""
    game, rng, all_replies = Game(seed), random.Random(seed), []
    guesses = rng.sample(PAIRS, len(PAIRS))
    while not game.is_over():
        hint, nudge = game.ask("hint"), game.ask("nudge")
        replies = [game.ask(f"why {b} {a}") for a, b in PAIRS]
        all_replies += replies

        # The referee is slow, so it gets the proofs, the longest replies and a few of the rest.
        shown = [reply for reply in replies if " proves " in reply and "Step by step" in reply]
        shown += sorted(replies, key=len)[-2:] + rng.sample(replies, 4)
        game.transcript += hint + nudge + "".join(shown)

        move = hinted_move(hint)
        if rng.random() < share_of_guesses:
            move = "publish " + " ".join(next(pair for pair in guesses if f"that {' means '.join(pair)}, " not in game.transcript))
        game.play(move)
    if is_refereed:
        Referee(game.transcript).check()
    return all_replies


ordinary = [reply for seed in range(GAME_COUNT) for reply in play(seed, 0, is_refereed=seed < GAME_COUNT // 2)]
for seed in range(GAME_COUNT // 4):
    play(seed, 0.8, is_refereed=True)

# At most one explanation in fifty may take trying each case.
for finding in [" proves ", " rules out "]:
    counts = collections.Counter("each case" in reply for reply in ordinary if finding in reply and "Step by step" in reply)
    assert counts[False] > 0 and 50 * counts[True] <= counts[False] + counts[True], (finding, counts)

"""Plays the built program, $PROGRAM, for play.py and questions.py."""
import itertools
import os
import re
import subprocess
import time

from solver import SCRIPTS

PROGRAM = os.environ["PROGRAM"]
PAIRS = [pair for scripts in itertools.combinations(SCRIPTS, 2) for pair in itertools.product(*scripts)]
MISTAKE = "?!"


class Game:
    """A running game. `transcript` has the opening and each move's reply, and a test may add to it."""

    def __init__(self, seed):
        start = time.monotonic()
        self.program = subprocess.Popen([PROGRAM, "--seed", str(seed)], stdin=subprocess.PIPE, stdout=subprocess.PIPE, text=True)
        self.transcript = ""
        while not self.transcript.endswith("Your move?\n"):
            line = self.read_line()
            assert line, self.transcript
            self.transcript += line
        assert time.monotonic() - start < 1

    def read_line(self):
        line = self.program.stdout.readline()
        assert len(line.rstrip("\n")) <= 80, line
        return line

    def ask(self, command):
        """Returns the reply. A mistake is sent after the command, to show where that ends."""
        start, reply = time.monotonic(), ""
        self.program.stdin.write(f"{command}\n{MISTAKE}\n")
        self.program.stdin.flush()
        while (line := self.read_line()) and not line.startswith("I don't know"):
            reply += line
        assert time.monotonic() - start < 1, command
        return reply

    def play(self, move):
        self.transcript += self.ask(move)
        if self.is_over():
            assert self.program.wait() == 0

    def is_over(self):
        return "THE GLOSSARY" in self.transcript


def hinted_move(hint):
    """Studies the fragment that a hint names, or publishes the first match that it lists."""
    if fragment := re.search(r"Fragment (\d+)", hint):
        return f"study {fragment[1]}"
    return "publish " + " ".join(hint.splitlines()[1].split()[:3])

#!/usr/bin/env python3
"""Leaves games of the built program, $PROGRAM, with a real terminal and real signals."""
import contextlib
import fcntl
import os
import pty
import signal
import subprocess
import termios
import time

COMMAND = [os.environ["PROGRAM"], "--seed", "1"]
SEED_LINE = "To play this stone again, use --seed 1."
signal.alarm(120)
signal.signal(signal.SIGINT, signal.default_int_handler)  # If it were ignored here, it would be in the game.


def read_to_prompt(output):
    while not (line := output.readline()).endswith("Your move?\n"):
        assert line and "--seed" not in line, line


def check(game, ending, is_interrupted):
    lines = ending.splitlines()
    assert lines[-1:] == [SEED_LINE] and ending.count("--seed") == 1, lines[-3:]
    assert ("THE GLOSSARY" in lines) != is_interrupted, lines[-3:]
    assert game.wait() == (-signal.SIGINT if is_interrupted else 0), game.returncode


def leave_at_terminal(keys, is_interrupted):
    """The terminal echoes the keys, so the seed's line has to start clear of them."""
    ours, theirs = pty.openpty()
    game = subprocess.Popen(
        COMMAND, stdin=theirs, stdout=theirs, stderr=theirs,
        start_new_session=True, preexec_fn=lambda: fcntl.ioctl(0, termios.TIOCSCTTY, 0),
    )
    os.close(theirs)
    with open(ours) as screen:
        read_to_prompt(screen)
        os.write(ours, keys)
        ending = ""
        with contextlib.suppress(OSError):  # That's how a terminal's output ends.
            for line in screen:
                ending += line
        check(game, ending, is_interrupted)


def start(source):
    game = subprocess.Popen(COMMAND, stdin=source, stdout=subprocess.PIPE, text=True)
    read_to_prompt(game.stdout)
    return game


def interrupt_with_lines_waiting():
    """The program never has to wait for input here, and mustn't carry on to the quit."""
    with open("typed.txt", "w+") as typed:
        typed.write("study 1\n" + "hint\n" * 5000 + "quit\n")
        typed.seek(0)
        game = start(typed)
    read_to_prompt(game.stdout)
    game.send_signal(signal.SIGINT)
    check(game, game.stdout.read(), is_interrupted=True)


def interrupt_a_pipeline():
    """In `cat | stone`, Ctrl-C ends the input too, which mustn't bring on the glossary."""
    game = start(subprocess.PIPE)
    game.send_signal(signal.SIGINT)
    game.stdin.close()
    check(game, game.stdout.read(), is_interrupted=True)


def interrupt_a_quit(delay):
    """Either may come first, and the seed is told once all the same."""
    game = start(subprocess.PIPE)
    print("quit", file=game.stdin, flush=True)
    time.sleep(delay)
    game.send_signal(signal.SIGINT)
    assert game.stdout.read().splitlines().count(SEED_LINE) == 1
    game.wait()


for keys in [b"quit\n", b"\x04"]:
    leave_at_terminal(keys, is_interrupted=False)
for keys in [b"\x03", b"stud\x03"]:
    leave_at_terminal(keys, is_interrupted=True)
interrupt_with_lines_waiting()
for attempt in range(50):
    interrupt_a_pipeline()
    interrupt_a_quit(delay=attempt / 50_000)

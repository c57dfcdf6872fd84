"""Checks the printed words of why, nudge and HOW IT WAS READ against README.md and NOTES.md.

A source is a fragment's number or a paper's match, and `held` maps each one to its clue, in the
order that they should be listed. `authors` has each paper's author, and `exhibits` has each
fragment's face and the script under its crust.
"""
import functools
import itertools
import re

from solver import SCRIPT_NAMES, SCRIPTS, clue_of, is_possible

SIGN = "(?:" + "|".join(re.escape(sign) for sign in itertools.chain(*SCRIPTS)) + ")"
SIGNS = rf"{SIGN}(?:(?:, | or | and ){SIGN})*"
STEPS = r"steps? \d+(?:(?:, | and )\d+)*"


def script_of(sign):
    return next(script for script in SCRIPTS if sign in script)


def name_of(sign):
    return SCRIPT_NAMES[SCRIPTS.index(script_of(sign))]


def series(items, conjunction):
    return items[0] if len(items) == 1 else f"{', '.join(items[:-1])} {conjunction} {items[-1]}"


def signs_in(text):
    return re.split(", | or | and ", text)


def joined(a, b):
    return tuple(sorted([a, b], key=lambda sign: SCRIPTS.index(script_of(sign))))


def crossed_out(sign, verb, others):
    """A fact, as the pairs that it crosses out for its first sign."""
    listed = signs_in(others)
    return {joined(sign, other) for other in script_of(listed[0]) if (other in listed) != (verb == "means")}


def unwrapped(lines, indent):
    return "\n".join(lines).replace("\n" + " " * indent, " ").splitlines()


@functools.cache
def is_enough(clues, match, is_true):
    return not is_possible(clues | {clue_of(match, not is_true)})


def is_open(clues, match):
    return not is_enough(clues, match, False) and not is_enough(clues, match, True)


class Evidence:
    def __init__(self, held, authors, exhibits):
        self.held, self.authors, self.exhibits = held, authors, exhibits

    def forces(self, sources, match, is_true):
        return is_enough(frozenset(self.held[source] for source in sources), match, is_true)

    def whose(self, paper):
        owner = "your" if self.authors[paper] == "You" else self.authors[paper] + "'s"
        return owner + (" paper" if self.held[paper][2] else " wrong paper")

    def in_full(self, source):
        if source in self.authors:
            return f"{self.whose(source)} that {' means '.join(source)}"
        face, crusted = (" ".join(sorted(line, key=script_of(min(line)).index)) for line in self.held[source][:2])
        return f"fragment {source}:  {face}  has the same words as  {crusted}"

    def read_brief(self, text):
        """Finds the sources that a sentence names, which has to say nothing else."""
        numbers = re.findall(r"\d+", text)
        papers = re.findall(rf"paper that ({SIGN}) means ({SIGN})", text)
        phrases = [self.in_full(paper) for paper in papers]
        if numbers:
            phrases.insert(0, f"fragment{'s' * (len(numbers) > 1)} {series(numbers, 'and')}")
        assert text == ", and ".join(filter(None, [", ".join(phrases[:-1]), phrases[-1]])), text
        return [int(number) for number in numbers] + papers

    def check_sources(self, listed, match, is_true):
        assert listed == [source for source in self.held if source in listed]
        assert self.forces(listed, match, is_true)
        assert not any(self.forces(set(listed) - {source}, match, is_true) for source in listed)
        papers = self.authors.keys()
        if match in papers:
            assert listed == [match]
        elif self.forces(papers, match, is_true):
            assert set(listed) <= papers
        elif self.forces(self.held.keys() - papers, match, is_true):
            assert papers.isdisjoint(listed)

    def what_to_study(self, match):
        clues = frozenset(self.held.values())
        for number, (face, script_name) in enumerate(self.exhibits, 1):
            face, script = frozenset(face.split()), SCRIPTS[SCRIPT_NAMES.index(script_name)]
            finds = [(face, frozenset(line), True) for line in itertools.combinations(script, len(face))]
            if number not in self.held and not any(is_open(clues | {find}, match) for find in finds):
                return f"Studying fragment {number} would settle it."
        return "No single study is sure to settle it."

    def check_why(self, match, lines):
        """Returns the sources, or None for an open pair."""
        text = " means ".join(match)
        is_true = next((truth for truth in [True, False] if self.forces(self.held, match, truth)), None)
        if is_true is None:
            expected = [f"Your evidence leaves open whether {text}."]
            for sign, other in [match, match[::-1]]:
                meanings = [one for one in script_of(other) if not self.forces(self.held, joined(sign, one), False)]
                expected.append(f"  {sign} could mean {series(meanings, 'or')}.")
            expected.append(self.what_to_study(match))
            assert lines == expected, expected
            return None

        assert lines[:2] == [f"Your evidence {'proves' if is_true else 'rules out'} that {text}.", "That rests on:"]
        end = len(lines) if match in self.authors else lines.index("Step by step:")
        source_of = {"  " + self.in_full(source): source for source in self.held}
        listed = [source_of[line] for line in lines[2:end]]
        self.check_sources(listed, match, is_true)
        if match not in self.authors:
            steps = unwrapped(lines[end + 1:], 5)
            assert steps[-1].split(". ", 1)[1].startswith(text + "," if is_true else " doesn't mean ".join(match) + ",")
            self.check_steps(steps, listed)
        return listed

    def check_steps(self, steps, listed):
        facts, used, cited = {}, set(), set()
        for number, step in enumerate(steps, 1):
            sign, verb, others, reason = re.fullmatch(rf" *{number}\. ({SIGN}) (means|doesn't mean) ({SIGNS}), (.*)\.", step).groups()
            fact = crossed_out(sign, verb, others)
            if verb == "means" and others in script_of(others[:2]):  # A match is about both its signs.
                fact |= crossed_out(others, verb, sign)
            used |= self.check_step(fact, sign, verb, others, reason, facts, number == len(steps))
            cited |= {int(earlier) for group in re.findall(STEPS, reason) for earlier in re.findall(r"\d+", group)}
            facts[number] = fact
        assert used == set(listed) and cited == set(range(1, len(steps)))

    def check_step(self, fact, sign, verb, others, reason, facts, is_last):
        """Checks a step as a reader would, with no search. Returns the sources that it names."""

        def shown(steps):
            return set().union(*(facts[int(number)] for number in re.findall(r"\d+", steps)))

        def is_within(crossed):
            return crossed_out(sign, verb, others) <= crossed or (len(others) == 2 and crossed_out(others, verb, sign) <= crossed)

        if found := re.fullmatch(rf"because {re.escape(sign)} is on fragment (\d+)", reason):
            assert verb == "means"
            assert any(sign in one and set(signs_in(others)) == other for one, other in itertools.permutations(self.held[int(found[1])][:2]))
            return {int(found[1])}
        if found := re.fullmatch(rf"because fragment (\d+) has ({SIGNS}) but not ({SIGNS})", reason):
            one, other, _ = self.held[int(found[1])]
            present, absent = signs_in(found[2]), signs_in(found[3])
            assert set(present) <= one | other and (one | other).isdisjoint(absent)
            assert {name_of(present[0]), name_of(absent[0])} == {name_of(min(one)), name_of(min(other))}
            assert fact == {joined(a, b) for a in present for b in absent}
            return {int(found[1])}
        if reason.startswith("as "):
            assert reason == f"as {self.whose((sign, others))} showed" and self.held[sign, others][2] == (verb == "means")
            return {(sign, others)}
        if found := re.fullmatch(r"though that takes trying each case, given (.*)", reason):
            assert is_last
            return set(self.read_brief(found[1]))

        if found := re.fullmatch(rf"because ({SIGNS}) (?:is|are) taken by ({SIGNS})(?: between them)? \(({STEPS})\)", reason):
            gone, takers = signs_in(found[1]), signs_in(found[2])
            assert len(set(gone)) == len(set(takers))
            assert all(crossed_out(taker, "means", found[1]) <= shown(found[3]) for taker in takers)
            assert fact <= {joined(a, b) for a in gone for b in script_of(takers[0]) if b not in takers}
        elif found := re.fullmatch(rf"the only (\w+) signs? left for ({SIGN}) by ({STEPS})", reason):
            left = others if found[2] == sign else sign
            assert verb == "means" and found[2] in (sign, others) and found[1] == name_of(left[:2])
            assert crossed_out(found[2], verb, left) <= shown(found[3])
        else:
            start, via, first, middle, onward, ends, rest = re.fullmatch(
                rf"because ({SIGN}) means ({SIGNS}) \(({STEPS})\), "
                rf"and ({SIGN}|each of those|none of those) (means|doesn't mean) ({SIGNS}) \(({STEPS})\)",
                reason,
            ).groups()
            onward = "doesn't mean" if middle == "none of those" else onward
            assert middle == via or middle.endswith("those")
            assert crossed_out(start, "means", via) <= shown(first)
            assert all(crossed_out(one, onward, ends) <= shown(rest) for one in signs_in(via))
            assert is_within(crossed_out(start, onward, ends))
        return set()

"""Works out what README.md and NOTES.md say that a game should print, with a solver of its own.

It takes the fragments' faces from the opening, the answer from the glossary and the moves from
their announcements. The rest of each line has to follow. So does an estimate, if whoever makes it
knows all that the others have read.
"""
import itertools
import re

from reasons import Evidence, name_of, series, unwrapped
from solver import SCRIPT_NAMES, SCRIPTS, clue_of, forced

SCHOLARS = ["You", "Dr. Orlo", "Prof. Quill"]
VERDICTS = {2: "link", 5: "breakthrough", 1: "footnote", -3: "wrong"}


def count_of(count, noun):
    return f"{count} {noun}" + ("" if count == 1 else "es")


class Referee:
    def __init__(self, transcript):
        play, glossary = transcript.split("THE GLOSSARY\n")
        self.lines = play[play.index("-- Round 1:"):].splitlines()
        self.faces = re.findall(r"^ +\d+ +(.+?) +\((\w+)\)$", play, re.M)
        table, self.ending = glossary.split("\n\nTHE STONE READS\n")
        table, _, self.how_it_was_read = table.partition("\n\nHOW IT WAS READ\n")
        self.rows = [re.split(r"  +", row.strip()) for row in table.splitlines()[1:]]

        # Each word has three rows, and its noun heads the first.
        self.word_of, self.noun_of = {}, {}
        for at in range(0, 21, 3):
            noun = self.rows[at].pop(0)
            word = {sign for row in self.rows[at:at + 3] for sign in row[0].split(" means ")}
            assert all(len(word & set(script)) == 1 for script in SCRIPTS), word
            for sign in word:
                self.word_of[sign], self.noun_of[sign] = word, noun
        assert len(self.word_of) == 21 and len(self.faces) == 12
        if self.rows[21:]:
            assert self.rows[21].pop(0) == "(errata)"

        self.journal = frozenset()
        self.fragments = {name: frozenset() for name in SCHOLARS}
        self.totals = {name: 0 for name in SCHOLARS}
        self.papers = {}  # The row that the glossary should have for each match that was claimed.
        self.studied = {name: {} for name in SCHOLARS}  # The clue on each fragment, by its number.
        self.discoveries = []  # What HOW IT WAS READ should list, with the author's evidence at the time.

    def expect(self, line):
        assert self.lines[0] == line, f"expected {line!r}, but got {self.lines[0]!r}"
        self.lines.pop(0)

    def take(self, pattern):
        if found := re.fullmatch(pattern, self.lines[0]):
            self.lines.pop(0)
        return found

    def is_over(self):
        return len(forced(self.journal)) == 21

    def provable(self, name):
        return forced(self.journal | self.fragments[name]) - self.papers.keys()

    def evidence(self, name):
        papers = {match: clue_of(match, self.price(match) > 0) for match in self.papers}
        held = dict(sorted(self.studied[name].items())) | papers
        return Evidence(held, {match: row[1] for match, row in self.papers.items()}, self.faces)

    def is_sure_of_others(self, name):
        own = self.fragments[name]
        return len(forced(self.journal | own)) == 21 or all(read <= own for read in self.fragments.values())

    def gains(self, author, match):
        """What each other scholar could newly prove, if the match were published."""
        journal = self.journal | {clue_of(match, self.price(match) > 0)}
        if len(forced(journal)) == 21:
            return {}
        return {
            other: forced(journal | self.fragments[other]) - self.papers.keys() - {match} - self.provable(other)
            for other in SCHOLARS if other != author
        }

    def unlocked(self, author, match):
        return len(set().union(*self.gains(author, match).values()))

    def price(self, match):
        word = self.word_of[match[0]]
        if match[1] not in word:
            return -3
        if match in forced(self.journal):
            return 1
        return 5 if any(a in word for a, _ in forced(self.journal)) else 2

    def scores(self):
        return ", ".join(f"{name} {total}" for name, total in self.totals.items())

    def check(self):
        for move in itertools.count():
            name = SCHOLARS[move % 3]
            if name == "You":
                self.check_prompt(move // 3 + 1)
            if study := re.search(r"(?:study|studies) fragment (\d+)", self.lines[0]):
                self.check_study(name, int(study[1]))
            else:
                self.check_paper(name, re.search(r"that (..) means (..)", self.lines[0]).groups())
            if self.is_over():
                break
            if name == "Prof. Quill":
                self.expect("")
        assert self.lines == ["", "With that, the journal settles every sign.", ""], self.lines
        self.check_glossary()
        self.check_how_it_was_read()

    def check_prompt(self, round_number):
        provable = self.provable("You")
        news = f"You could prove {count_of(len(provable), 'unpublished match')}."
        self.expect(f"-- Round {round_number}: {self.scores()} --")
        self.expect((news if provable else "You can't prove anything new yet.") + " Your move?")
        in_hint_order = []
        if self.take(r"  You can prove  .*"):
            hinted = set()
            while row := self.take(r"  (..) means (..) +(\+\d) +about (\d+\.\d) +(\d+)% likely"):
                match = (row[1], row[2])
                in_hint_order.append(match)
                hinted.add((match, int(row[3])))
                if self.is_sure_of_others("You"):
                    assert float(row[4]) == self.unlocked("You", match), row[0]
                    assert int(row[5]) == 100 * any(match in self.provable(rival) for rival in SCHOLARS[1:]), row[0]
            assert hinted == {(match, self.price(match)) for match in provable}, hinted
        elif hint := self.take(r"Nothing new is forced yet\. Fragment \d+ looks the most telling\."):
            assert not provable
            self.take(re.escape(hint[0]))  # A nudge would say the same.
        self.check_questions(in_hint_order)
        while self.take(
            r"That has already been refuted\.|You've studied that one\. Type fragments to see it again\."
            r"|(You|Dr\. Orlo|Prof\. Quill) published that already, and only the first claim counts\."
        ):
            pass

    def take_while(self, pattern):
        return [found[0] for found in iter(lambda: self.take(pattern), None)]

    def check_questions(self, in_hint_order):
        """A nudge may follow a hint, and then any number of whys, including one about its match."""
        evidence, nudged, answered = self.evidence("You"), {}, {}
        if self.lines[0].startswith("Look for"):
            best = max(in_hint_order, key=self.price)
            self.expect(f"Look for {best[0]} in {name_of(best[1])}. That match would earn {self.price(best):+}.")
            [sentence] = unwrapped(self.take_while("It follows from .*|  .*"), 2)
            nudged[best] = evidence.read_brief(re.fullmatch(r"It follows from (.*)\.", sentence)[1])
        while first := self.take(r"Your evidence .* (..) means (..)\."):
            lines = [first[0]] + self.take_while(r"That rests on:|Step by step:| .*|.* settle it\.")
            try:
                answered[first.groups()] = evidence.check_why(first.groups(), lines)
            except Exception as error:
                raise AssertionError("\n".join(lines)) from error
        assert nudged.items() <= answered.items()

    def check_study(self, name, number):
        face, script_name = self.faces[number - 1]
        script = SCRIPTS[SCRIPT_NAMES.index(script_name)]
        crusted = [sign for sign in script if not self.word_of[sign].isdisjoint(face.split())]
        if name == "You":
            self.expect(f"You study fragment {number}:  {face}  has the same words as  {' '.join(crusted)}")
        else:
            is_holding_back = any(self.price(match) > 1 for match in self.provable(name))
            aside = " slips a finished paper into a drawer, and" if is_holding_back else ""
            self.expect(f"{name}{aside} studies fragment {number}.")
        clue = (frozenset(face.split()), frozenset(crusted), True)
        assert clue not in self.fragments[name]
        self.fragments[name] |= {clue}
        self.studied[name][number] = clue

    def check_paper(self, name, match):
        assert match not in self.papers
        is_proven, credit, text = match in self.provable(name), self.price(match), " means ".join(match)
        gains, unlocked = self.gains(name, match), self.unlocked(name, match)
        if name == "You":
            self.expect(f"You publish that {text}, {'and your evidence proves it' if is_proven else 'as a conjecture'}.")
        else:
            assert is_proven or name == "Prof. Quill"
            self.expect(f"{name} publishes that {text}, {'and calls it proven' if is_proven else 'as a conjecture'}.")
            remark = self.take(
                r'  "(?:I doubt this helps either of you|By my estimate this gives away (\d+) match(?:es)?\. So be it)\."'
            )
            assert remark
            if is_proven and self.is_sure_of_others(name):
                assert int(remark[1] or 0) == unlocked, f"{name} on {text}, which unlocks {unlocked}:{remark[0]}"
        self.expect({
            2: "  A new link: +2.",
            5: f"  A breakthrough: +5. The word is read at last, and it's \"{self.noun_of[match[0]]}\".",
            1: "  A footnote, since the journal implied it: +1.",
            -3: "  Wrong: -3. Now everyone knows that those signs differ.",
        }[credit])

        if is_proven and credit > 1:
            self.discoveries.append((match, name, self.evidence(name)))
        self.totals[name] += credit
        self.journal |= {clue_of(match, credit > 0)}
        self.papers[match] = [text, name, "proven" if is_proven else "conjecture", f"{credit:+} {VERDICTS[credit]}"]
        if gains.get("You"):
            self.expect(f"  That unlocks {count_of(len(gains['You']), 'match')} for you!")
        if unlocked:
            self.papers[match].append(str(unlocked))

    def check_glossary(self):
        unclaimed = [[" means ".join(match), "nobody"] for match in forced(self.journal) - self.papers.keys()]
        expected = list(self.papers.values()) + unclaimed
        assert sorted(self.rows) == sorted(expected), [row for row in expected if row not in self.rows]

        leaders = [name for name in SCHOLARS if self.totals[name] == max(self.totals.values())]
        if len(leaders) > 1:
            result = series(leaders, "and") + " share the honor."
        else:
            result = "You win." if leaders == ["You"] else f"{leaders[0]} wins,"
        assert f"Final credit: {self.scores()}.\n{result}" in self.ending, self.ending

    def check_how_it_was_read(self):
        lines = unwrapped(self.how_it_was_read.splitlines(), 4)
        assert len(lines) == len(self.discoveries), lines
        for line, (match, name, evidence) in zip(lines, self.discoveries):
            start = f"  {' means '.join(match)}, by {name}, from "
            assert line.startswith(start) and line.endswith("."), line
            evidence.check_sources(evidence.read_brief(line[len(start):-1]), match, True)

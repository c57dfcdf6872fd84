"""A solver for the referee, which shares nothing with the program's."""
import functools
import itertools

SCRIPTS = ["ba do ke li mu ra so".split(), r"<> ## /\ == >> |+ ::".split(), "AX EZ IV OK UL YR ET".split()]
SCRIPT_NAMES = ["River", "Wedge", "Tower"]


# A word is a sign from each script. A clue (one, other, is_same) has two sets of signs. If is_same,
# a word has a sign in both or in neither, and otherwise no word has a sign in both.
def fits(word, clue):
    one, other, is_same = clue
    in_one, in_other = not one.isdisjoint(word), not other.isdisjoint(word)
    return in_one == in_other if is_same else not (in_one and in_other)


def find_reading(words, signs):
    """Chooses from these words so as to use each sign once, or returns None."""
    if not signs:
        return []
    for word in min(([word for word in words if sign in word] for sign in signs), key=len):
        rest = find_reading([other for other in words if set(word).isdisjoint(other)], signs - set(word))
        if rest is not None:
            return [word] + rest
    return None


def matches_in(reading):
    return {match for word in reading for match in itertools.combinations(word, 2)}


@functools.cache
def misfits(clue):
    return {word for word in itertools.product(*SCRIPTS) if not fits(word, clue)}


def words_that_fit(evidence):
    barred = set().union(*map(misfits, evidence))
    return [word for word in itertools.product(*SCRIPTS) if word not in barred]


def is_possible(evidence):
    return find_reading(words_that_fit(evidence), set(itertools.chain(*SCRIPTS))) is not None


@functools.cache
def forced(evidence):
    signs = set(itertools.chain(*SCRIPTS))
    words = words_that_fit(evidence)
    matches = matches_in(find_reading(words, signs))
    for a, b in sorted(matches):
        if (a, b) in matches:
            if other := find_reading([word for word in words if not (a in word and b in word)], signs):
                matches &= matches_in(other)
    return frozenset(matches)


def clue_of(match, is_true):
    return (frozenset(match[:1]), frozenset(match[1:]), is_true)

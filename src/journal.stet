// The scholars, and the public record of what they've claimed.
import ./clues { Clue, agrees }
import ./reading { Reading }
import ./signs { Match }

pub table Scholar | title: Str {
  you             | "You"
  orlo            | "Dr. Orlo"
  quill           | "Prof. Quill"
}

// A word has three matches. The second one published ties all three scripts together and is worth
// the most, so it's risky to publish the first.
pub table Verdict | credit: Int {
  link            | 2
  breakthrough    | 5  // The journal already forced another of the word's matches.
  footnote        | 1  // The journal already forced this match.
  wrong           | -3
}

// A paper is proven if its author's evidence forced it, and otherwise it's a conjecture.
pub data Paper {
  author: Scholar,
  pair: Match,
  verdict: Verdict,
  is_proven: Bool,
  noun: Text? = none,  // A breakthrough tells everyone the word's English.
}

pub fn Scholar.next(self) -> Scholar {
  claim result == match self {
    :you => Scholar.orlo
    :orlo => Scholar.quill
    :quill => Scholar.you
  }

  Scholar.all[(Int(self) + 1) % Scholar.all.size]
}

// Judges a correct claim. `is_known` says whether the journal already forces a match.
pub fn Verdict.of_correct(pair: Match, reading: Reading, is_known: fn(Match) -> Bool) -> Verdict {
  if is_known(pair) { return :footnote }
  if reading.matches_for(reading.word(pair.first)).any(is_known) { :breakthrough } else { :link }
}

pub fn Paper.clue(self) -> Clue {
  claim every reading: Reading {
    agrees(reading, result) == (reading.has(@pair) == (@verdict.credit > 0))
  }

  if @verdict == :wrong { :refuted(@pair) } else { :confirmed(@pair) }
}

pub fn public_evidence(papers: [Paper]) -> List<Clue> { papers.map(paper => paper.clue()) }

pub fn paper_on(papers: [Paper], pair: Match) -> Paper? {
  papers.first_where(paper => paper.pair == pair)
}

pub fn score(papers: [Paper], scholar: Scholar) -> Int {
  // A scholar's total is the credit of their own papers.
  claim result == papers.filter(paper => paper.author == scholar).sum(paper => paper.verdict.credit)

  papers.sum(paper => if paper.author == scholar { paper.verdict.credit } else { 0 })
}

pub fn leaders(papers: [Paper]) -> List<Scholar> {
  // Whoever has the most credit leads, and somebody always does.
  claim every scholar: Scholar {
    result.has(scholar) == every other: Scholar { score(papers, other) <= score(papers, scholar) }
  }

  claim not result.is_empty()

  Scholar.all.filter(
    scholar => Scholar.all.all(other => score(papers, scholar) >= score(papers, other))
  )
}

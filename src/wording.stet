// The layout and the phrases that several replies share.
import unicode
import ./journal { Paper, Scholar, Verdict }
import ./sources { Source }
import ./stone { Fragment, FragmentId }

const width = 80

// Breaks a long sentence at its commas, so that no match or name is split between two lines.
pub fn wrapped(sentence: Str, indent: Size) -> Text {
  var lines = List<Text>()
  for phrase in sentence.replace(", ", ",\n").lines() {
    if edit lines.last() is some(line) and line.size + 1 + phrase.size <= width {
      line.add(" {phrase}")
    } else {
      lines.push("{" ".repeat(if lines.is_empty() { 0 } else { indent })}{phrase}")
    }
  }

  lines.join("\n")
}

test "a line may fill the width, and no more" {
  long = "x".repeat(74)
  expect wrapped("{long}, a, b, c", indent: 2) == "{long}, a,\n  b, c"
  expect wrapped("{long}, a, b", indent: 2) == "{long}, a, b"
}

pub fn columns(rows: [List<Text>]) -> Text {
  unicode.format_table(rows, []).lines().map(line => "  {line.trim_end()}").join("\n")
}

// Writes a list as a sentence would, as in "1, 2 and 3".
pub fn series(items: [Text], conjunction: Str) -> Text {
  if items.size < 2 { return items.join("") }
  "{items[..items.size - 1].join(", ")} {conjunction} {items[items.size - 1]}"
}

// Like `series`, but even two items have a comma between them. A phrase may have an "and" of its
// own, as in "fragments 1 and 7, and your paper", and `wrapped` can only break a line at a comma.
fn series_of_phrases(take phrases: List<Text>) -> Text {
  if phrases.size > 1 { phrases[phrases.size - 1].insert(0, "and ") }
  phrases.join(", ")
}

// Counts from 1, as in "fragments 2 and 3".
pub fn numbered(noun: Str, indexes: [Int]) -> Text {
  numbers = series(indexes.map(index => "{index + 1}"), "and")
  if indexes.size == 1 { "{noun} {numbers}" } else { "{noun}s {numbers}" }
}

pub fn points(verdict: Verdict) -> Text {
  if verdict.credit > 0 { "+{verdict.credit}" } else { "{verdict.credit}" }
}

pub fn paper_row(paper: Paper) -> List<Text> {
  basis = if paper.is_proven { "proven" } else { "conjecture" }
  ["{paper.pair}", paper.author.title, basis, "{points(paper.verdict)} {paper.verdict.name}"]
}

pub fn scores(published: [Paper]) -> Text {
  Scholar.all.map(scholar => "{scholar.title} {journal.score(published, scholar)}").join(", ")
}

pub fn whose(paper: Paper) -> Text {
  owner: Text = if paper.author == :you { "your" } else { "{paper.author.title}'s" }
  if paper.verdict == :wrong { "{owner} wrong paper" } else { "{owner} paper" }
}

pub fn both_lines(id: FragmentId, fragment: Fragment) -> Text {
  "fragment {id + 1}:  {fragment.face}  has the same words as  {fragment.crusted}"
}

pub fn in_full(source: Source) -> Text {
  match source {
    :fragment(id, fragment) => both_lines(id, fragment)
    :paper(paper) => "{whose(paper)} that {paper.pair}"
  }
}

// Names sources in a sentence, with fragments by number alone.
pub fn in_brief(chosen: [Source]) -> Text {
  var ids = List<Int>(), phrases = List<Text>()
  for source in chosen {
    match source {
      :fragment(id, _) => ids.push(id)
      :paper(_) => phrases.push(in_full(source))
    }
  }

  if not ids.is_empty() { phrases.insert(0, numbered("fragment", ids)) }
  series_of_phrases(phrases)
}

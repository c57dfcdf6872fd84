// What the player can ask to see during a game. It's all drawn from their own View.
import ./game { View }
import ./journal { Scholar }
import ./signs { script_names }
import ./wording { columns, paper_row, points, scores }

pub const introduction = """
  FIRST TO READ THE STONE

  One stone carries the same text in three lost scripts, and it lies in pieces.
  Dr. Orlo, who guards what she knows, and Prof. Quill, who can't wait to print,
  both mean to read it before you do.
  """

pub fn help() -> Text {
  scripts = List.filled_by(3, script => {
    "  {script_names[script]}  {signs.signs_of(script).map(sign => sign.glyph()).join(" ")}"
  })

  """
    Each sign has exactly one counterpart in each other script:
    {scripts.join("\n")}
    A fragment has the same words in two scripts, in no set order. Everyone can see
    one of them. Study it to read the other, in private.

    These take your turn:
      study 3          clean the crust off fragment 3
      publish ba ##    claim that two signs mean the same
    These are free:
      fragments        the pieces, and who has studied them
      notes            grids of what each fragment or paper rules out
      journal          what has been published
      hint             what you can prove, and what it might give away
      nudge            where to look for a match, without the answer
      why ba ##        whether your evidence settles a pair, and how
      help, quit

    Only the first correct claim of a match earns credit:
      {points(:link)}  link          the first match known for its word
      {points(:breakthrough)}  breakthrough  the second, which ties all three scripts together
      {points(:footnote)}  footnote      one that already follows from the journal
      {points(:wrong)}  a wrong claim
    So your link may be a rival's breakthrough. When the journal settles every sign,
    the stone is read, and the scholar with the most credit wins.
    """
}

pub fn fragments(view: View) -> Text {
  var rows: List<List<Text>> = [["No.", "Face", "Under the crust", "Studied by"]]
  for id, exhibit in view.exhibits {
    crusted = match view.cleaned[id] {
      some(line) => "{line}"
      none => "({script_names[exhibit.crusted_script]})"
    }

    readers = view.studies.filter(study => study.fragment == id).map(study => study.scholar.title)
    rows.push(["{id + 1}".pad_start(2), "{exhibit.face}", crusted, readers.join(", ")])
  }

  columns(rows)
}

pub fn papers(view: View) -> Text {
  if view.papers.is_empty() {
    "Nothing has been published yet."
  } else {
    columns(view.papers.map(paper_row))
  }
}

pub fn prompt(view: View) -> Text {
  round = (view.studies.size + view.papers.size) / Scholar.all.size + 1
  count = view.provable().size
  news = if count == 0 {
    "You can't prove anything new yet."
  } else {
    "You could prove {count.with_noun("unpublished match", "unpublished matches")}."
  }

  "-- Round {round}: {scores(view.papers)} --\n{news} Your move?"
}

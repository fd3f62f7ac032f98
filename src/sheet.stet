// A puzzle or a key, as blocks that can be printed or drawn.
import ./cast
import ./observation { Observation }
import ./phrases
import ./scene { Heading, Layout }
import ./walk { Walk }

pub type Block =
  | heading(Text)
  | paragraph(Text)
  | item(number: Int, text: Text)
  | remark(Text)  // goes under an item
  | columns(entries: List<Text>)
  | lineup(Layout, headings: List<Heading>?)
  | paths(Walk, observations: List<Observation>)  // only in a picture

// `recipe` is the command line that made the puzzle. A lesson's file may have changed since, so its
// sheets can also have `first_line`, which starts the same puzzle in any lesson.
pub data Header { title: Text, recipe: Text, first_line: Text? = none }

pub data Sheet { header: Header, blocks: List<Block> }

const width = 78

pub fn Sheet.to_text(self) -> Text {
  var parts: List<Text> = ["{@header.title}\n({@header.recipe})"]
  if @header.first_line is some(line) { parts.extend(wrap("({line})", width)) }
  for block in @blocks {
    lines = match block {
      :heading(text) => wrap(text.upper_ascii(), width)
      :paragraph(text) => wrap(text, width)
      :item(number, text) => indented("{number}.", text)
      :remark(text) => indented("", text)
      :columns(entries) => entries.map(entry => "    {entry}")
      :lineup(layout, headings) => lineup_rows(layout, headings)
      :paths(_, _) => continue
    }

    if block is not :remark(_) { parts.push("") }
    parts.extend(lines)
  }

  parts.join("\n") + "\n"
}

fn indented(label: Str, text: Str) -> List<Text> {
  lines = wrap(text, width - 4)
  List.filled_by(lines.size, i => (if i == 0 { label } else { "" }).pad_end(4) + lines[i])
}

fn lineup_rows(layout: Layout, headings: List<Heading>?) -> List<Text> {
  List.filled_by(layout.ant_count(), ant => {
    row = "    {cast.name(ant).pad_end(4)} at {"{layout.marks[ant]}".pad_start(3)} cm"
    if headings is some(shown) {
      "{row}, facing {phrases.direction(layout.track, shown[ant])}"
    } else {
      row
    }
  })
}

// Breaks text into lines of about `limit` characters, but never between a number and its unit.
pub fn wrap(text: Str, limit: Int) -> List<Text> {
  var pieces = List<Text>()
  for word in text.words() {
    if is_unit(word) and edit pieces.last() is some(number) {
      number.add(" {word}")
    } else {
      pieces.push(word)
    }
  }

  var lines = List<Text>()
  for piece in pieces {
    if edit lines.last() is some(line) and line.size + 1 + piece.size <= limit {
      line.add(" {piece}")
    } else {
      lines.push(piece)
    }
  }

  lines
}

const punctuation = ascii_set(".,:;?)")

fn is_unit(word: Str) -> Bool { word.trim_chars(punctuation) is "s" | "cm" }

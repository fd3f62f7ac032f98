// Draws a sheet as one SVG, which is as tall as it needs to be.
import markup
import ./drawing { Font, Picture, Point, content_width, faint_ink, label, paper, placed, px }
import ./lineup_picture
import ./paths_picture
import ./sheet { Block, Sheet, wrap }

const margin = 50.0
const line_height = 21.0
const indent = 26.0
const small_print = Font { size: 11.0, color: faint_ink }
const small_line_height = 15.0

// SVG can't wrap text, so this is how many characters fit on a line, even in a wide font.
const line_length = 88
const small_line_length = 105  // for a row of marks in small print

// The stretches of an SVG that are printed in one piece, on letter paper and on A4.
const printed_pages = [(0.0, 1050.0), (1180.0, 2100.0)]

pub fn to_svg(sheet: Sheet) -> Text {
  header = sheet.header
  var parts: List<Html> = [
    label(Point { x: margin, y: 66.0 }, header.title, Font { size: 28.0, is_bold: true }),
    label(Point { x: margin, y: 88.0 }, header.recipe, small_print),
  ]
  var baseline = 88.0
  if header.first_line is some(line) {
    for row in wrap(line, small_line_length) {
      baseline += small_line_height
      parts.push(label(Point { x: margin, y: baseline }, row, small_print))
    }
  }

  var top = baseline + 8.0
  for block in sheet.blocks {
    if block is not :remark(_) { top += 10.0 }
    picture = draw(block)
    if block is :lineup(_, _) | :paths(_, _) { top = clear_of_breaks(top, picture.height) }
    parts.push(placed(Point { x: margin, y: top }, 0.0, picture.body))
    top += picture.height
  }

  width = px(content_width + 2.0 * margin)
  height = px((top + margin).ceil())
  svg: Html = """
    <svg xmlns="http://www.w3.org/2000/svg" width="{width}" height="{height}" viewBox="0 0 {width} {height}" font-family="Helvetica, Arial, sans-serif">
    <title>{header.title}</title>
    <rect width="{width}" height="{height}" fill="{paper}"/>
    {parts}</svg>

    """
  svg.xml()
}

// Returns the first place, from `top` down, where a picture this tall is all on one printed page.
fn clear_of_breaks(top: F64, height: F64) -> F64 {
  for (start, end) in printed_pages {
    at = max(top, start)
    if at + height <= end { return at }
  }

  panic("a sheet's pictures come early enough for its first two pages")
}

expect clear_of_breaks(550.0, 500.0) == 550.0 and clear_of_breaks(551.0, 500.0) == 1180.0
expect clear_of_breaks(1100.0, 10.0) == 1180.0 and clear_of_breaks(1600.0, 500.0) == 1600.0

fn draw(block: Block) -> Picture {
  match block {
    :heading(text) => Picture {
      height: 32.0,
      body: label(Point { x: 0.0, y: 28.0 }, text, Font { size: 18.0, is_bold: true }),
    }
    :paragraph(text) => lines(wrap(text, line_length), 0.0, Font {})
    :item(number, text) => {
      item = lines(wrap(text, line_length - 4), indent, Font {})
      Picture {
        ..item,
        body: Html.join([lines(["{number}."], 0.0, Font { is_bold: true }).body, item.body]),
      }
    }
    :remark(text) => lines(wrap(text, line_length), indent, Font { size: 14.0, color: faint_ink })
    :columns(entries) => columns(entries)
    :lineup(layout, headings) => lineup_picture.draw(layout, headings)
    :paths(walk, observations) => paths_picture.draw(walk, observations)
  }
}

fn lines(texts: [Text], x: F64, font: Font) -> Picture {
  labels = List.filled_by(
    texts.size,
    row => label(Point { x, y: 15.0 + F64(row) * line_height }, texts[row], font),
  )
  Picture { height: F64(texts.size) * line_height, body: Html.join(labels) }
}

fn columns(entries: [Text]) -> Picture {
  rows = entries.size.ceil_div(3)
  labels = List.filled_by(entries.size, index => {
    at = Point { x: F64(index / rows) * content_width / 3.0, y: 12.0 + F64(index % rows) * 16.0 }
    label(at, entries[index], Font { size: 11.5 })
  })

  Picture { height: F64(rows) * 16.0, body: Html.join(labels) }
}

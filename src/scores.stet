// Draws a graded deck's score sheet. It's only given the pars, so it can't give away a move.
import markup
import ./font { text_width }
import ./grade { Grade }
import ./page { number }
import ./palette
import ./paper { Paper }

// This is 3.3 mm on Letter, where a page is drawn smallest.
const smallest_type = 14.0

// The title has the whole banner, but for this much at each end.
const title_inset = 24.0
const title_x = page.margin + title_inset
const title_width = page.content_width - 2.0 * title_inset
const most_title_lines = 3

// A deck with more cards than this has two tables, side by side.
const most_rows_in_one_table = 30

// The headings of the columns, and their widths in the smallest type. A name has what's left.
const columns: List<(Text, F64)> = [
  ("Card", 44.0),
  ("Grade", 66.0),
  ("Par", 40.0),
  ("Best score", 84.0),
]

// Returns as much of a title as fits on a line in the smallest type, in whole words if it can.
fn first_line(title: Str) -> Str {
  var end = 0, width = text_width("…")
  for letter in title.chars {
    width += text_width("{letter}")
    if width * smallest_type > title_width / font.title_stretch {
      return title[..end].cut_last(' ').0
    }

    end += letter.utf8_size()
  }

  title
}

// A long title can't go on shrinking as it does on a card, so it's wrapped, and at last cut short.
fn title_lines(title: Str) -> List<Text> {
  var lines = List<Text>(), rest = title
  while not rest.is_empty() and lines.size < most_title_lines {
    line = first_line(rest)
    lines.push(line)
    rest = rest[line.size..].trim_start()
  }

  if not rest.is_empty() { lines[lines.size - 1].add("…") }
  lines
}

fn heading(title: Str) -> Html {
  lines = title_lines(title)
  size = if lines.size == 1 {
    font.fitted_title_size(title, 40.0, title_width)
  } else {
    smallest_type
  }

  texts = List<Html>.filled_by(lines.size, i => {
    y = 86 - 16 * (lines.size - 1 - i)
    "{page.title(lines[i], title_x, y, size)}\n"
  })

  """
    {page.banner(top: 36, bottom: 132)}
    {texts}<text x="{title_x}" y="118" font-size="20" fill="{palette.gold}">Score sheet</text>
    """
}

// Where a row of a table goes, and the size of its type.
data Row { x: F64, y: F64, width: F64, height: F64, type_size: F64 }

// Draws a cell for each column. Those that come after `words` are left blank.
fn Row.cells(self, words: [Text], fill: Str) -> Html {
  var widths = columns.map(column => column.1 * @type_size / smallest_type)
  widths.push(@width - widths.sum())

  var cells = List<Html>(), x = @x
  for at, width in widths {
    cells.push("""
      <rect x="{number(x)}" y="{number(@y)}" width="{number(width)}" height="{number(@height)}" fill="{fill}" stroke="{palette.table_edge}"/>
      """)
    if words.get(at) is some(word) {
      cells.push("""
        <text x="{number(x + width / 2.0)}" y="{number(@y + @height / 2.0 + 0.35 * @type_size)}" font-size="{number(@type_size)}" text-anchor="middle">{word}</text>
        """)
    }

    x += width
  }

  "{cells}\n"
}

// `pars` are those of the cards, in order.
pub fn sheet(title: Str, pars: [Int], paper: Paper) -> Text {
  (tables, width, type_size) = if pars.size <= most_rows_in_one_table {
    (1, page.content_width, 20.0)
  } else {
    (2, 378.0, smallest_type)
  }

  rows = pars.size.ceil_div(tables)
  height = min(56.0, 980.0 / F64(rows))

  var parts: List<Html> = [heading(title)]
  for index, par in pars {
    x = page.margin + 390.0 * F64(index / rows)
    if index % rows == 0 {
      top = Row { x, y: 144.0, width, height: 30.0, type_size }
      parts.push(top.cells(columns.map(column => column.0) + ["Name"], palette.shading))
    }

    row = Row { x, y: 174.0 + height * F64(index % rows), width, height, type_size }
    parts.push(row.cells(["{index + 1}", Grade.of(par).word, "{par}"], palette.white))
  }

  page.svg(paper, "<title>{title}, score sheet</title>", Html.join(parts))
}

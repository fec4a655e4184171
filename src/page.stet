// What every page has, whether it's a side of a card or the score sheet: its SVG file, its border,
// and a banner with a title.
import markup
import ./font
import ./palette
import ./paper { Paper }

// These are in the page's own units.
const width = 840.0
pub const height = 1188.0

// The banner and what's below it keep this far from the left and right edges.
pub const margin = 36.0
pub const content_width = width - 2.0 * margin

// A number as it's written in the file.
pub fn number(value: F64) -> Text { value.to_fixed(2).without_trailing_zeros() }

// The drawing has A4's shape on any paper. SVG scales it evenly to fit the page, and centers it.
pub fn svg(paper: Paper, head: Html, content: Html) -> Text {
  file: Html = """
    <svg xmlns="http://www.w3.org/2000/svg" width="{paper.width}" height="{paper.height}" viewBox="0 0 {width} {height}" font-family="{font.plain}" fill="{palette.ink}">
    {head}
    <rect width="{width}" height="{height}" fill="{palette.white}"/>
    <rect x="18" y="18" width="804" height="1152" rx="16" fill="{palette.background}" stroke="{palette.green}" stroke-width="3"/>
    {content}
    </svg>

    """
  file.xml()
}

pub fn banner(top: Int, bottom: Int) -> Html {
  """
    <rect x="{margin}" y="{top}" width="{content_width}" height="{bottom - top}" rx="10" fill="{palette.green}"/>
    """
}

// One line of the title on a banner.
pub fn title(words: Str, x: F64, y: Int, size: F64) -> Html {
  """
    <text x="{number(x)}" y="{y}" font-family="{font.serif}" font-size="{number(size)}" font-weight="bold" fill="{palette.cream}">{words}</text>
    """
}

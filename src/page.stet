// The SVG file for one sheet of paper, which is 840 by 1188 in its own units.
import markup
import ./paper { Paper }

// How much wider a title's bold serif may be than the plain font.
pub const title_stretch = 1.22

// The drawing has A4's shape on any paper. SVG scales it evenly to fit the page, and centers it.
pub fn svg(paper: Paper, head: Html, content: Html) -> Text {
  file: Html = """
    <svg xmlns="http://www.w3.org/2000/svg" width="{paper.width}" height="{paper.height}" viewBox="0 0 840 1188" font-family="Helvetica, Arial, sans-serif" fill="#2b2925">
    {head}
    <rect width="840" height="1188" fill="#fff"/>
    <rect x="18" y="18" width="804" height="1152" rx="16" fill="#f8f2e2" stroke="#1f4d3a" stroke-width="3"/>
    {content}
    </svg>

    """
  file.xml()
}

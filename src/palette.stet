// The colors that the pages share. The cars' are in paint.stet, the grades' in grade.stet, and
// those that only a track plan has in picture.stet.

// The page, and the words on it.
pub const white: Str = "#fff"
pub const background: Str = "#f8f2e2"
pub const ink: Str = "#2b2925"

// The banners, and the marks and words that match them.
pub const green: Str = "#1f4d3a"
pub const cream: Str = "#fdf6e0"
pub const gold: Str = "#f1cc62"
pub const red: Str = "#a5281b"

// The frame around each picture.
pub const panel: Str = "#fffdf7"
pub const panel_edge: Str = "#d8cdb4"

// The places where vehicles may stand, and the top row of a table.
pub const shading: Str = "#e8dfca"

// The lines between a table's cells.
pub const table_edge: Str = "#857a62"

// The word on a grade's badge.
pub const badge_ink: Str = "#1d1d1b"

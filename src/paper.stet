// The sizes of paper that a card can be printed on.

// The width and the height are as an SVG file gives them.
pub table Paper | width: Str | height: Str | height_mm: F64 {
  a4            | "210mm"    | "297mm"     | 297.0
  letter        | "8.5in"    | "11in"      | 279.4
}

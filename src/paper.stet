// The sizes of paper that a card can be printed on.

pub table Paper | width: Str | height: Str {
  a4            | "210mm"    | "297mm"
  letter        | "8.5in"    | "11in"
}

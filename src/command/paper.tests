// The size of the saved pages.
import server/scenarios { read_file, run_command, write_file }
import ../main { with_tool }
import ../samples
import ./checks { Few, saved_sides }

test "on any layout, the paper changes the size of the pages, and nothing that's on them" (
  seed: Int,
  cars: Few,
) with scenarios {
  with_tool(() => {
    write_file("layout", samples.random_layout_text(seed))
    command = "layout --cars {cars} --cards 2 --seed {seed} --max-positions 200"
    (usual, usual_sides) = (run_command(command), saved_sides(2))
    expect run_command("{command} --paper a4") == usual and saved_sides(2) == usual_sides

    result = run_command("{command} --paper letter")
    expect (result.exit_code, result.stdout) == (usual.exit_code, usual.stdout)
    for (name, svg) in usual_sides {
      (before, some(after)) = svg.cut_text(`width="210mm" height="297mm"`) else panic("not A4")
      expect read_file("cards/{name}") == before + `width="8.5in" height="11in"` + after

      // With the same view, only this attribute could stretch the drawing or cut it off.
      expect svg.contains(`viewBox="0 0 840 1188"`) and not svg.contains("preserveAspectRatio")
    }
  })
}

test "the score sheet is on the chosen paper" with scenarios {
  with_tool(() => {
    (paper, size) =
      each(("a4", `width="210mm" height="297mm"`), ("letter", `width="8.5in" height="11in"`))
    expect run_command("wharf --graded --cars 2 -o deck --paper {paper}").exit_code == 0
    expect (read_file("deck/card-scores.svg") else panic("no sheet")).contains(size)
  })
}

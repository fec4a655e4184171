// How a card shows and allows a train that waits on the points.
import server/scenarios { read_file, run_command, write_file }
import ../main { with_tool }
import ../printout
import ../samples
import ./checks { check_listed, saved_card }

test "a back shows which vehicles don't fit on a short track beside a long one" with scenarios {
  with_tool(() => {
    check_listed(samples.loop_text, "", [
      "par 20, with 19 reversals",
      "par 22, with 17 reversals",
      "par 22, with 17 reversals",
      "par 22, with 17 reversals",
      "par 20, with 17 reversals",
      "par 20, with 17 reversals",
    ])

    back = printout.PrintedSide.read(read_file("cards/card-05-back.svg") else panic("no back"))
    shown = back.panels.map(panel => "{panel.words.join(" ")}: {panel.waiting}")
    expect shown[2] == "3 Push A B to Loop: *AB" and shown[3] == "4 Pull A B D to Lead: "
    expect shown[13] == "14 Push A E D C to Neck: *AED"
    expect back.words.any(line => line.contains("waiting on the points"))
  })
}

test "a front allows the long tail that its par needs" with scenarios {
  with_tool(() => {
    write_file("layout", samples.loop_text)
    expect run_command("layout").exit_code == 0
    front = printout.PrintedSide.read(read_file("cards/card-05-front.svg") else panic("no front"))
    expect front.words.join(" ").contains(
      "tail may be any length, even reaching back onto the track that the train came from"
    )

    // Neck has room for two, so four of these stick out.
    expect saved_card("Shunting Puzzle", 5).runs[13].after.rows[3] == "*AEDCB"
  })
}

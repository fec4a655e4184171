// The command: reads a layout, and says how much room it has.
import cli
import io
import system
import ./layout { Layout }
import ./layout_file

// Makes shunting puzzle cards for a model railway.
data Options {
  layout: cli.File,  // the file that describes the tracks
}

Options is cli.Cli { layout as "LAYOUT" }

// Why a run ended early.
data Stop { exit_code: u8, message: Text }

fn read_layout(file: cli.File) -> Layout {
  text = io.read_text(file.path()) catch e { fail Stop { exit_code: 2, message: "{e}" } }
  layout_file.parse(text) catch mistake {
    place = if mistake.line is some(line) { "{file.text()}:{line}" } else { "{file.text()}" }
    fail Stop { exit_code: 2, message: "{place}: {mistake.message}" }
  }
}

fn run(options: Options) {
  layout = read_layout(options.layout)
  Console.print("{layout.title} has room for {layout.parking_room()} cars")
}

fn main() -> u8 {
  options = cli.read<Options>("shunt") catch e { return cli.report(e) }
  run(options) catch stop {
    return io.report(stop.exit_code, "shunt: {system.unquoted_line(stop.message)}")
  }

  0
}

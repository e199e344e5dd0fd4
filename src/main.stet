// The command: reads the files that it's given, and prints the hires and each work's assignments.
import cli
import io
import ./concert_file
import ./planner
import ./report

// Finds the fewest extra musicians to hire for a concert, and who plays each part.
//
// The files are read in order, or standard input if there are none. They have lines like these:
//
//     musician Ana Ruiz: flute, piccolo; leads flute
//     extra Trumpet: trumpet, cornet; up to 2
//     work Overture: 3p[3/picc].2.2.2 - 4.3[3 off].3.1 - 1 timp, 2 perc - 8p.6.4.4.2
//     walk trumpet 3 with trumpet 2
//
// README.md defines the shorthand.
data Options { files: List<cli.File> }

Options is cli.Cli { files as "FILE" }

const exit_unstaffable: u8 = 1
const exit_bad_input: u8 = 2
const exit_output_lost: u8 = 3

// Adds a file, or else standard input, to the concert. Returns a message for each of its mistakes.
fn read_into(edit reader: concert_file.Reader, file: cli.File?) -> List<Text> {
  name = file.map(named => "{named.text()}") else "standard input"
  bytes = io.reader_or_stdin(file?.path()).read_all() catch e { return ["roster: {e}"] }
  text = bytes.utf8() else return ["roster: {name}: this isn't UTF-8 text"]
  reader.read(text).map(mistake => "{name}:{mistake.line}:{mistake.column}: {mistake.message}")
}

fn main() -> u8 {
  options = cli.read<Options>("roster") catch e { return cli.report(e) }
  var reader = concert_file.Reader.new(), mistakes = List<Text>()
  if options.files.is_empty() { mistakes += read_into(edit reader, none) }
  for file in options.files { mistakes += read_into(edit reader, file) }
  if not mistakes.is_empty() {
    io.print_error(mistakes.join("\n"))
    return exit_bad_input
  }

  concert = reader.concert
  if concert.works.is_empty() {
    return io.report(exit_bad_input, "roster: the concert has no works")
  }

  plan = planner.plan_concert(concert) catch e {
    io.print_error(report.gaps_text(concert, e.gaps))
    return exit_unstaffable
  }

  io.with_stdout(add => add(report.plan_text(concert, plan))) catch e {
    return io.report(exit_output_lost, "roster: the output is incomplete: {e}")
  }

  0
}

// The command: reads the files that it's given, and prints the hires and each work's assignments.
import cli
import io
import ./concert_file
import ./planner
import ./report

// Finds the fewest extra musicians to hire for a concert, and who plays each part.
//
// The files are read in order, or standard input if there are none. They have lines like these:
//
//     musician Ana Ruiz: flute, piccolo; leads flute
//     musician Max Oduya: trumpet, horn; sits trumpet
//     extra Trumpet: trumpet, cornet; up to 2
//     work Overture: 3p[3/picc].2.2.2 - 4.3[3 off].3.1 - 1 timp, 2 perc - 8p.6.4.4.2
//     walk trumpet 3 with trumpet 2
//     seat trumpet 3: Max Oduya
//     rest Ana Ruiz
//     away Ana Ruiz
//
// README.md defines the shorthand.
data Options { files: List<cli.File> }

Options is cli.Cli { files as "FILE" }

const exit_unstaffable: u8 = 1
const exit_bad_input: u8 = 2
const exit_output_lost: u8 = 3

fn name_of(file: cli.File?) -> Text { file.map(named => "{named.text()}") else "standard input" }

// Reads the files, where none stands for standard input. Returns a message for each mistake, in the
// order of the files and their lines.
fn read_into(edit reader: concert_file.Reader, files: [cli.File?]) -> List<Text> {
  var messages = List.filled(files.size, List<Text>()), mistakes = List<concert_file.Mistake>()
  for at, file in files {
    bytes = io.reader_or_stdin(file?.path()).read_all() catch e {
      messages[at].push("roster: {e}")
      continue
    }

    match bytes.utf8() {
      some(text) => mistakes += reader.read(text, file: at)
      none => messages[at].push("roster: {name_of(file)}: this isn't UTF-8 text")
    }
  }

  mistakes += reader.seat_mistakes()
  for mistake in mistakes.sorted_by(each => each.line) {
    place = "{name_of(files[mistake.file])}:{mistake.line}:{mistake.column}"
    messages[mistake.file].push("{place}: {mistake.message}")
  }

  messages.join([])
}

fn main() -> u8 {
  options = cli.read<Options>("roster") catch e { return cli.report(e) }
  files: List<cli.File?> = if options.files.is_empty() {
    [none]
  } else {
    options.files.map(file => some(file))
  }

  var reader = concert_file.Reader.new()
  mistakes = read_into(edit reader, files)
  if not mistakes.is_empty() {
    io.print_error(mistakes.join("\n"))
    return exit_bad_input
  }

  concert = reader.concert
  if concert.works.is_empty() {
    return io.report(exit_bad_input, "roster: the concert has no works")
  }

  plan = planner.plan_concert(concert) catch e {
    io.print_error(report.gaps_text(concert, e.gaps))
    return exit_unstaffable
  }

  io.with_stdout(add => add(report.plan_text(concert, plan))) catch e {
    return io.report(exit_output_lost, "roster: the output is incomplete: {e}")
  }

  0
}

import cli
import io
import system
import ./command_line { Options }
import ./pages
import ./plain_text
import ./record
import ./requests { Entry, Request }
import ./series { Series }
import ./wording

fn text_for(entry: Entry, shows_answer: Bool) -> List<Text> {
  var lines: List<Text> = ["{wording.title}\n", plain_text.puzzle(entry.puzzle.question)]
  if shows_answer { lines.push(plain_text.key(entry.puzzle)) }
  lines.push("To make it again: tear {command_line.options_for(entry)}")
  lines
}

data Picture { name: Text, svg: Text }

fn pictures_for(entry: Entry, previous: Entry?, has_column: Bool) -> List<Picture> {
  (question, number) = (entry.puzzle.question, entry.recipe.sheet_number())
  var pictures: List<Picture> = [
    Picture { name: "{number}-puzzle.svg", svg: pages.puzzle(question, number) },
    Picture { name: "{number}-key.svg", svg: pages.key(entry.puzzle, number) },
  ]

  if has_column {
    last_time = previous.map(last => pages.LastTime {
      solved: last.puzzle,
      sheet_number: last.recipe.sheet_number(),
    })

    pictures.push(Picture {
      name: "{number}-column.svg",
      svg: pages.column(question, number, last_time),
    })
  }

  pictures
}

fn standard_output() -> Path { "/dev/stdout" }

// Adds a line to the output for each picture that it saves.
fn save_pictures(folder: Path, pictures: [Picture], record_path: Path?, edit output: List<Text>) {
  io.make_folders(folder)
  for Picture { name, svg } in pictures {
    save_picture("{folder}/{name}", svg, record_path)
    output.push("Saved {name}")
  }
}

fn save_picture(path: Path, svg: Str, record_path: Path?) {
  if record_path is some(kept) and io.is_same_file(path, kept) {
    fail io.Error { path: "{path.display()} (the record)", reason: :exists }
  }

  if io.is_same_file(path, standard_output()) {
    fail io.Error { path: "{path.display()} (standard output)", reason: :exists }
  }

  io.save(path, svg)
}

// `maybe_recorded` gets the puzzles that this may have added to a record, even if it fails.
fn make_puzzles(options: Options, edit maybe_recorded: Series?) -> Series {
  request = options.request()
  if not options.is_series() {
    return Series { last_recorded: none, entries: [requests.choose_alone(request)] }
  }

  count = options.count else 1
  file = options.record else return series.choose(request, count, [])
  choose_and_record(request, count, file.path(), edit maybe_recorded)
}

data OutputIsRecord {}

OutputIsRecord is Shown {
  fn text(self) -> LogLine { "standard output is the record, so the text would be lost" }
}

// Other runs wait while the series is chosen, and the record is then replaced in one step.
fn choose_and_record(
  request: Request,
  count: series.Count,
  path: Path,
  edit maybe_recorded: Series?,
) -> Series {
  if io.is_same_file(path, standard_output()) { fail OutputIsRecord {} }

  io.update(path, found => {
    // If the record is edited meanwhile, this runs again, and its earlier choice wasn't saved.
    maybe_recorded = none
    contents = found else []
    chosen = series.choose(request, count, record.parse(contents))
    maybe_recorded = chosen
    record.extended(contents, chosen.entries.map(entry => entry.recipe))
  })

  maybe_recorded else panic("an update that succeeds has chosen a series")
}

// Returns the exit code.
fn save_and_print(made: Series, options: Options) -> u8 {
  claim if result == 0 { save_pictures never failed and Stdout.flush returned :done }

  var output = List<Text>(), failures = List<io.Error>()
  for at, entry in made.entries {
    invariant if failures.is_empty() { save_pictures never failed }

    if at > 0 { output.push("") }
    output.append(text_for(entry, options.answer))
    if options.out is some(folder) {
      pictures = pictures_for(entry, made.previous(at), options.is_series())
      save_pictures(folder.path(), pictures, options.record?.path(), edit output) catch e {
        _ = failures.push_unique(e)
      }
    }
  }

  if not failures.is_empty() {
    // Unlike a print, this can't end the program before the failures have been reported.
    io.write_stdout("{output.join("\n")}\n") catch _ {}
    for failure in failures { Log.line("tear: {failure}") }
    return 1
  }

  Console.print(output.join("\n"))

  // The runtime would report lost output just like this, but only after main has returned.
  match Stdout.flush() {
    :done => 0
    :failed(:closed) => 141
    :failed(_) => io.report(101, "The program couldn't write its standard output.")
  }
}

fn warn_of_recorded(entries: [Entry]) {
  numbers = system.unquoted_line(entries.map(entry => entry.recipe.sheet_number()).join(", "))
  Log.line("tear: the record may now list {numbers}; delete any that you won't publish")
}

spec fn has_saved_any_record() -> Bool {
  any cli.read<Options>(_, _, _, _, _) returned options {
    options.record is none or io.update returned _
  }
}

fn main() -> u8 {
  // A print ends the program if its reader has left, so every file is saved before the first one.
  claim before io.save(_, _) { Console.print never called }
  claim before io.update(_, _, _, _) { Console.print never called }
  claim never uses files except [io.make_folders, io.is_same_file, io.save, io.update]
  claim never uses Stdout except [
    Console.print,
    Stdout.flush,
    io.write_stdout,
    cli.read,
    cli.report,
  ]

  // With a record, no puzzle gets out until the record has been saved.
  claim before io.save(_, _) { has_saved_any_record() }
  claim before Console.print(_) { has_saved_any_record() }
  claim before io.write_stdout(_) { has_saved_any_record() }

  // No save replaces the file that standard output goes to, which would lose the text.
  claim before io.update(path, _, _, _) { io.is_same_file(path, standard_output()) returned false }
  claim before io.save(path, _) { io.is_same_file(path, standard_output()) returned false }

  // Once the record is saved, either everything gets out, or the editor is warned.
  claim after io.update(_, _, _, _) returned _ {
    warn_of_recorded called
      or (result == 0 and save_pictures never failed and Stdout.flush returned :done)
  }

  claim before Console.print(_) { Stdout.flush never called }  // So that flush covers all the text.
  claim warn_of_recorded.calls.size <= 1
  claim if result == 0 { warn_of_recorded never called }

  options = cli.read<Options>("tear") catch e { return cli.report(e) }
  var maybe_recorded: Series? = none
  exit_code = save_and_print(make_puzzles(options, edit maybe_recorded), options) catch e {
    io.report(1, "tear: {e}")
  }

  if exit_code != 0 and maybe_recorded is some(chosen) { warn_of_recorded(chosen.entries) }
  exit_code
}

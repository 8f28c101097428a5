import cli
import io
import system
import ./choosing { Choice }
import ./command_line { Options }
import ./pictures
import ./printing { standard_output }
import ./record
import ./requests { Entry, Request }
import ./series { Series }

// `maybe_recorded` gets the puzzles that this may have added to a record, even if it fails.
fn make_puzzles(options: Options, edit maybe_recorded: Series?) -> Choice {
  request = options.request()
  if options.record is some(file) {
    :series(choose_and_record(request, options.count else 1, file.path(), edit maybe_recorded))
  } else if options.count is some(count) {
    :series(series.choose(request, count, []))
  } else {
    :alone(requests.choose_alone(request))
  }
}

data OutputIsRecord {}

OutputIsRecord is Shown {
  fn text(self) -> LogLine { "standard output is the record, so the text would be lost" }
}

// Other runs wait while the series is chosen, and the record is then replaced in one step.
fn choose_and_record(
  request: Request,
  count: series.Count,
  path: Path,
  edit maybe_recorded: Series?,
) -> Series {
  if io.is_same_file(path, standard_output()) { fail OutputIsRecord {} }

  io.update(path, found => {
    // If the record is edited meanwhile, this runs again, and its earlier choice wasn't saved.
    maybe_recorded = none
    contents = found else []
    chosen = series.choose(request, count, record.parse(contents))
    maybe_recorded = chosen
    record.extended(contents, chosen.entries.map(entry => entry.recipe))
  })

  maybe_recorded else panic("an update that succeeds has chosen a series")
}

// Returns the exit code.
fn save_and_print(choice: Choice, options: Options) -> u8 {
  saved = pictures.save_all(choice, options)
  text = printing.text_for(choice.entries(), saved.names, options.answer)
  if saved.failures.is_empty() {
    printing.print(text)
  } else {
    printing.print_with_failures(text, saved.failures)
  }
}

fn warn_of_recorded(entries: [Entry]) {
  numbers = system.unquoted_line(entries.map(entry => entry.recipe.sheet_number()).join(", "))
  Log.line("tear: the record may now list {numbers}; delete any that you won't publish")
}

spec fn has_saved_any_record() -> Bool {
  any cli.read<Options>(_, _, _, _, _) returned options {
    options.record is none or io.update returned _
  }
}

fn main() -> u8 {
  // A print ends the program if its reader has left, so every file is saved before the first one.
  claim before io.save(_, _) { Console.print never called }
  claim before io.update(_, _, _, _) { Console.print never called }
  claim never uses files except [io.make_folders, io.is_same_file, io.save, io.update]
  claim never uses Stdout except [
    Console.print,
    Stdout.flush,
    io.write_stdout,
    cli.read,
    cli.report,
  ]

  // With a record, no puzzle gets out until the record has been saved.
  claim before io.save(_, _) { has_saved_any_record() }
  claim before Console.print(_) { has_saved_any_record() }
  claim before io.write_stdout(_) { has_saved_any_record() }

  // No save replaces the file that standard output goes to, which would lose the text.
  claim before io.update(path, _, _, _) { io.is_same_file(path, standard_output()) returned false }
  claim before io.save(path, _) { io.is_same_file(path, standard_output()) returned false }

  // Once the record is saved, either everything gets out, or the editor is warned.
  claim after io.update(_, _, _, _) returned _ {
    warn_of_recorded called
      or (result == 0 and pictures.save_pictures never failed and Stdout.flush returned :done)
  }

  claim before Console.print(_) { Stdout.flush never called }  // So that flush covers all the text.
  claim warn_of_recorded.calls.size <= 1
  claim if result == 0 { warn_of_recorded never called }

  options = cli.read<Options>("tear") catch e { return cli.report(e) }
  var maybe_recorded: Series? = none
  exit_code = save_and_print(make_puzzles(options, edit maybe_recorded), options) catch e {
    io.report(1, "tear: {e}")
  }

  if exit_code != 0 and maybe_recorded is some(chosen) { warn_of_recorded(chosen.entries) }
  exit_code
}

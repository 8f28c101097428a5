// A run chooses its puzzles, records them, saves their pictures and prints their text, in that
// order. If it fails once they may have been recorded, it ends with a warning.
import cli
import io
import ./choosing
import ./command_line { Options }
import ./pictures
import ./printing { standard_output }
import ./recording { UncertainSave, warn_of_recorded }

spec fn has_saved_any_record() -> Bool {
  any cli.read<Options>(_, _, _, _, _) returned options {
    options.record is none or io.update returned _
  }
}

fn main() -> u8 {
  // A print ends the program if its reader has left, so every file is saved before the first one.
  claim before io.save(_, _) { Console.print never called }
  claim before io.update(_, _, _, _) { Console.print never called }
  claim never uses files except [io.make_folders, io.is_same_file, io.save, io.update]
  claim never uses Stdout except [
    Console.print,
    Stdout.flush,
    io.write_stdout,
    cli.read,
    cli.report,
  ]

  // With a record, no puzzle gets out until the record has been saved.
  claim before io.save(_, _) { has_saved_any_record() }
  claim before Console.print(_) { has_saved_any_record() }
  claim before io.write_stdout(_) { has_saved_any_record() }

  // No save replaces the file that standard output goes to, which would lose the text.
  claim before io.update(path, _, _, _) { io.is_same_file(path, standard_output()) returned false }
  claim before io.save(path, _) { io.is_same_file(path, standard_output()) returned false }

  // Once the record is saved, either everything gets out, or the editor is warned.
  claim after io.update(_, _, _, _) returned _ {
    warn_of_recorded called
      or (result == 0 and pictures.save_pictures never failed and Stdout.flush returned :done)
  }

  claim before Console.print(_) { Stdout.flush never called }  // So that flush covers all the text.
  claim warn_of_recorded.calls.size <= 1
  claim if result == 0 { warn_of_recorded never called }

  options = cli.read<Options>("tear") catch e { return cli.report(e) }

  choice = choosing.choose_and_record(options) catch e {
    Log.line("tear: {e}")
    if e is UncertainSave(save) { warn_of_recorded(save.entries) }
    return 1
  }

  saved = pictures.save_all(choice, options)

  entries = choice.entries()
  text = printing.text_for(entries, saved.names, options.answer)
  exit_code = if saved.failures.is_empty() {
    printing.print(text)
  } else {
    printing.print_with_failures(text, saved.failures)
  }

  if exit_code != 0 and options.record is not none { warn_of_recorded(entries) }
  exit_code
}

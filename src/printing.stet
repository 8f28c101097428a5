// Puts a run's text together, and writes it to standard output.
import io
import ./command_line
import ./plain_text
import ./requests { Entry }
import ./wording

pub fn standard_output() -> Path { "/dev/stdout" }

// `saved` has the names of each puzzle's pictures.
pub fn text_for(entries: [Entry], saved: [List<Text>], shows_answer: Bool) -> Text {
  var lines = List<Text>()
  for at, entry in entries {
    if at > 0 { lines.push("") }
    lines.push("{wording.title}\n")
    lines.push(plain_text.puzzle(entry.puzzle.question))
    if shows_answer { lines.push(plain_text.key(entry.puzzle)) }
    lines.push("To make it again: tear {command_line.options_for(entry)}")
    for name in saved[at] { lines.push("Saved {name}") }
  }

  lines.join("\n")
}

// Prints the text of a run in which nothing has failed so far. Returns the exit code.
pub fn print(text: Str) -> u8 {
  claim if result == 0 { Stdout.flush returned :done }

  Console.print(text)

  // The runtime would report lost output just like this, but only after main has returned, which is
  // too late for a warning to follow.
  match Stdout.flush() {
    :done => 0
    :failed(:closed) => 141
    :failed(_) => io.report(101, "The program couldn't write its standard output.")
  }
}

// Prints the text, and then why some pictures weren't saved. Returns the exit code.
pub fn print_with_failures(text: Str, failures: [io.Error]) -> u8 {
  // Unlike a print, this can't end the program before the failures have been reported.
  io.write_stdout("{text}\n") catch _ {}
  for failure in failures { Log.line("tear: {failure}") }
  1
}

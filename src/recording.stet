// Adds a series to the record's file, and warns the editor if its puzzles then don't get out.
import io
import system
import ./printing
import ./record
import ./requests { Entry, Request }
import ./series { Count, Series }

pub data OutputIsRecord {}

pub OutputIsRecord is Shown {
  fn text(self) -> LogLine { "standard output is the record, so the text would be lost" }
}

// A save can fail after the file has been replaced, so these puzzles may or may not be recorded.
pub data UncertainSave { error: io.Error, entries: List<Entry> }

pub UncertainSave is Shown {
  fn text(self) -> LogLine { "{@error}" }
}

// Chooses a series that follows the record, and adds it there. Other runs wait while it's chosen,
// and the record is then replaced in one step.
pub fn add_series(path: Path, request: Request, count: Count) -> Series {
  if io.is_same_file(path, printing.standard_output()) { fail OutputIsRecord {} }

  // If the record is edited meanwhile, the series is chosen again, and only the last one is saved.
  var chosen = Series { last_recorded: none, entries: [] }
  io.update(path, found => {
    contents = found else []
    chosen = series.choose(request, count, record.parse(contents))
    record.extended(contents, chosen.entries.map(entry => entry.recipe))
  }) catch io.Error(error) {
    if chosen.entries.is_empty() { fail error }  // The record wasn't even read.
    fail UncertainSave { error, entries: chosen.entries }
  }

  chosen
}

pub fn warn_of_recorded(entries: [Entry]) {
  numbers = system.unquoted_line(entries.map(entry => entry.recipe.sheet_number()).join(", "))
  Log.line("tear: the record may now list {numbers}; delete any that you won't publish")
}

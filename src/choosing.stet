// Chooses what the options ask for, which is a lone puzzle or a series.
import ./command_line { Options }
import ./recording
import ./requests { Entry }
import ./series { Series }

pub type Choice = alone(Entry) | series(Series)

pub fn Choice.entries(self) -> List<Entry> {
  match self {
    :alone(entry) => [entry]
    :series(chosen) => chosen.entries
  }
}

// Choosing and recording are one step, so that no other run can use the record between them.
pub fn choose_and_record(options: Options) -> Choice {
  request = options.request()
  if options.record is some(file) {
    :series(recording.add_series(file.path(), request, options.count else 1))
  } else if options.count is some(count) {
    :series(series.choose(request, count, []))
  } else {
    :alone(requests.choose_alone(request))
  }
}

// What a run has chosen to make.
import ./requests { Entry }
import ./series { Series }

pub type Choice = alone(Entry) | series(Series)

pub fn Choice.entries(self) -> List<Entry> {
  match self {
    :alone(entry) => [entry]
    :series(chosen) => chosen.entries
  }
}

// The trials as lines for a lab report, with tabs between their cells.
import ./notebook { Entry }
import ./rules/pitch { hertz }
import ./status { scratch_text }

const headings: List<Text> = [
  "Trial", "Glass", "Scratched", "Putty", "Sung (Hz)", "Own note (Hz)", "Began", "Shards",
]

// No cell has a tab or a line break, not even a name, so each is given just as the page shows it.
pub fn of(entries: [Entry]) -> Text {
  rows = [headings] + entries.map(entry => cells_of(entry))
  rows.map(cells => cells.join("\t")).join("\n")
}

fn cells_of(entry: Entry) -> List<Text> {
  trial = entry.trial
  [
    "{entry.number}",
    trial.name,
    if trial.is_scratched() { "yes" } else { "no" },
    "{trial.putty_presses()}",
    "{hertz(trial.sung)}",
    "{hertz(trial.own_note)}",
    scratch_text(trial.first),
    if entry.shards is some(count) { "{count}" } else { "" },
  ]
}

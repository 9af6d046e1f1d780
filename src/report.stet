// The tables that say what a rhythm costs, when its bars start, and how far it moves each note.
import decimal
import unicode
import ./costs { Cost, Onset, Tally, Weights }
import ./rhythm { Bar }
import ./tempo_map { TempoMap }
import ./timing { Micros }

pub fn write_bar_lines(bars: [Bar], map: TempoMap) -> Text {
  var rows: List<List<Text>> = [["bar", "starts (s)", "tempo"]], start = 0
  for index, bar in bars {
    end = start + bar.meter.length()
    rows.push([
      "{index + 1}",
      decimal.text(map.time_at(start, 1), 6),
      map.tempo_between(start, end).text(),
    ])
    start = end
  }

  unicode.format_table(rows, [:right; 3])
}

pub fn write_notes(times: [Micros], onsets: [Onset]) -> Text {
  var rows: List<List<Text>> = [["note", "bar", "played (s)", "written (s)", "moved (ms)"]]
  for index, onset in onsets {
    played = times[index]
    rows.push([
      "{index + 1}",
      "{onset.bar + 1}",
      decimal.text(played, 6),
      decimal.text(onset.time, 6),
      decimal.text(onset.time - played, 3),
    ])
  }

  unicode.format_table(rows, [:right; 5])
}

pub fn write_costs(counts: Tally, weights: Weights) -> Text {
  bill = weights.bill(counts)
  rows: List<List<Text>> = [
    ["", "amount", "each", "cost"],
    cost_row("timing error (ms)", milliseconds(counts.error), weights.error, bill.error),
    cost_row("ties and rests", "{counts.ties}", weights.tie, bill.ties),
    cost_row("dots", "{counts.dots}", weights.dot, bill.dots),
    cost_row("beams", "{counts.beams}", weights.beam, bill.beams),
    cost_row("tuplet numbers", "{counts.tuplets}", weights.tuplet, bill.tuplets),
    cost_row("nesting", "{counts.nesting}", weights.nesting, bill.nesting),
    cost_row("subdivisions", "{counts.subdivisions}", weights.subdivision, bill.subdivisions),
    ["total", "", "", points(bill.total())],
  ]
  unicode.format_table(rows, [:left, :right, :right, :right])
}

fn cost_row(name: Str, amount: Str, weight: costs.Points, cost: Cost) -> List<Text> {
  [name, amount, weight.text().without_trailing_zeros(), points(cost)]
}

fn points(cost: Cost) -> Text { decimal.text(cost, 6).without_trailing_zeros() }

fn milliseconds(micros: i128) -> Text { decimal.text(micros, 3).without_trailing_zeros() }

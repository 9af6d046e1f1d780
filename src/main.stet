// quantize (--tempo LIST | --beats FILE | --downbeats FILE) [OPTIONS] [FILE]
//
// Reads the moments when notes began, and prints the cheapest written rhythm with its costs.
import cli
import io
import system
import ./costs { ErrorWeight, Weight, Weights }
import ./grid { Grid }
import ./input
import ./limits { Depth, Limits }
import ./notation
import ./piece { Piece, Sections }
import ./quantize { quantize }
import ./report
import ./tempo_map { TempoMap }
import ./timing { Tapped, Timing }

// Turns the times when notes began into written rhythm. FILE, or else standard input, has the times
// in seconds.
data Options {
  file: cli.FileOrDash?,
  tempo: Text?,                   // quarter notes per minute, as in 90, or 90x16,72 for a change
  start: Text?,                   // when the first bar begins, with --tempo (0 by default)
  beats: cli.File?,               // in place of --tempo, a file with the time of every beat
  downbeats: cli.File?,           // in place of --tempo, a file with the time of every bar line
  end: Text?,                     // when the last note ended, to tie it to the nearest bar line
  meters: Text = "4/4",           // each bar's meter, as in 4/4x8,6/8,3/4, where the last goes on
  max_depth: Depth = 2,           // how deeply tuplets may nest: 0 for no tuplets, 1 for no nesting
  tuplets: Text = "3:2,5:4,7:4",  // the tuplets that may be used
  shortest: Text = "1/32",        // the shortest note that may be written
  error_cost: ErrorWeight = 1,    // for each millisecond that a note is moved
  tie_cost: Weight = 15,          // for each tied note, and each rest before the first note
  dot_cost: Weight = 5,           // for each dotted note
  beam_cost: Weight = 10,         // for each beam: one on an eighth, two on a sixteenth and so on
  tuplet_cost: Weight = 12,       // for each tuplet, times its first number
  nesting_cost: Weight = 20,      // for each tuplet, times the number of tuplets around it
  subdivision_cost: Weight = 25,  // for each note or bracket that starts between a tuplet's pulses
  bars: Bool,                     // also list each bar, with its start and its tempo
  notes: Bool,                    // also list each note, with how far it was moved
}
  where [tempo is not none, beats is not none, downbeats is not none].count(given => given) == 1,
    "exactly one of --tempo, --beats and --downbeats is needed",
    start is none or tempo is not none,
    "--start can't be given with --beats or --downbeats, since the first tap starts the first bar"

Options is cli.Cli {
  file as "FILE",
  tempo as "-t --tempo LIST",
  start as "--start SECONDS",
  beats as "--beats FILE",
  downbeats as "--downbeats FILE",
  end as "--end SECONDS",
  meters as "-m --meters LIST",
  max_depth as "-d --max-depth",
  tuplets as "--tuplets LIST",
  shortest as "--shortest NOTE"
}

fn Options.limits(self) -> Limits {
  shortest = input.shortest(@shortest)
  Limits { max_depth: @max_depth, shortest, ratios: input.ratios(@tuplets) }
}

fn Options.weights(self) -> Weights {
  Weights {
    error: @error_cost,
    tie: @tie_cost,
    dot: @dot_cost,
    beam: @beam_cost,
    tuplet: @tuplet_cost,
    nesting: @nesting_cost,
    subdivision: @subdivision_cost,
  }
}

fn Options.timing(self, sections: Sections) -> Timing {
  if @beats is some(file) { return read_taps(file.path(), :beats, sections) }
  if @downbeats is some(file) { return read_taps(file.path(), :downbeats, sections) }
  tempos = @tempo else panic("one of the three is given")
  :tempos(input.moment("--start", @start else "0"), input.passages(tempos))
}

fn read_taps(file: Path, tapped: Tapped, sections: Sections) -> Timing {
  contents = io.reader(file).read_all() catch e { fail input.bad_taps(tapped, "{e}") }
  :taps(tapped, input.tap_times(contents.utf8_lossy(), tapped, sections))
}

// Returns all that the command prints. The options are checked before any input is waited for.
fn transcribe(options: Options) -> Text {
  limits = options.limits()
  sections = input.sections(options.meters, limits.shortest)
  weights = options.weights()
  timing = options.timing(sections)
  end = options.end.map(text => input.moment("--end", text))

  reader = io.reader_or_stdin(options.file?.path())
  times = input.times(reader.read_all().utf8_lossy())
  if end is some(time) { input.check_end(time, times) }
  piece = Piece { times, timing, sections, end }

  bars = quantize(piece, limits, weights)
  counts = costs.tally(bars, piece.times, Grid.new(piece.timing, piece.sections))
  var parts = List<Text>()
  if not bars.is_empty() { parts.push(notation.write_bars(bars)) }
  if options.bars {
    parts.push(report.write_bar_lines(bars, TempoMap.new(piece.timing, piece.sections)))
  }

  if options.notes { parts.push(report.write_notes(piece.times, counts.onsets)) }
  parts.push(report.write_costs(counts, weights))
  parts.join("\n")
}

fn main() -> u8 {
  options = cli.read<Options>("quantize") catch e { return cli.report(e) }
  output = transcribe(options) catch e {
    return match e {
      input.Invalid(invalid) => io.report(2, "quantize: {system.unquoted_line(invalid.message)}")
      io.Error(reason) => io.report(2, "quantize: {reason}")
    }
  }

  io.with_stdout(add => add(output)) catch e {
    return io.report(3, "quantize: the output is incomplete: {e}")
  }

  0
}

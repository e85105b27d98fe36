// The command line and the files. No other module uses a port.
import cli
import file_details
import io
import system
import ./chart
import ./criteria { Criteria }
import ./judging { Judgment }
import ./listing
import ./logs { LogFile }
import ./pairing
import ./study { Study, leaves_a_reading_out }
import ./units { LogUnits, Scale, Unit }
import ./verdict_table
import ./zones { Grid }

// Pairs a meter's readings with reference values, and charts them over error zones.
data Options {
  meter: cli.File,  // the meter's log: CSV with the columns solution, time and value
  reference: cli.File,  // the reference instrument's log, in the same form
  zones: cli.File,  // the error zones: JSON, from the least serious to the most
  meter_unit: Unit?,  // the meter log's unit, mg/dL or mmol/L, if it isn't the zones'
  reference_unit: Unit?,  // the same, for the reference log
  criteria: cli.File?,  // the acceptance criteria, as JSON: Fail exits with 4, and Undecided with 5
  window: Window = 5m,  // the most time between the two readings of a pair
  title: Text = "Meter accuracy",  // the chart's heading
  out: cli.File?,  // where to save the SVG, instead of printing it
  pairs: cli.File?,  // where to save a CSV list of the pairs and the unpaired readings
  verdict: cli.File?,  // where to save a CSV list of each criterion's results
} where verdict is none or criteria is not none, "--verdict needs --criteria"

type Window = Duration where it >= 0s, "can't be negative"

Options is cli.Cli {
  meter as "--meter FILE"
  reference as "--reference FILE"
  zones as "--zones FILE"
  meter_unit as "--meter-unit UNIT"
  reference_unit as "--reference-unit UNIT"
  criteria as "--criteria FILE"
  out as "-o --out FILE"
  pairs as "--pairs FILE"
  verdict as "--verdict FILE"
}

table Trouble  | exit_code: u8 {
  bad_input    | 1
  bad_usage    | 2
  cannot_read  | 2
  cannot_write | 3
}

data Failure { trouble: Trouble, message: Text }

fn read_input<T: Owned, E: Shown>(file: cli.File, parse: fn(Str) -> T fails E) -> T {
  text = io.read_text(file.path()) catch error {
    fail Failure { trouble: :cannot_read, message: error.unquoted() }
  }

  parse(text) catch mistake {
    fail Failure { trouble: :bad_input, message: "{file.text()}: {mistake}" }
  }
}

// The claims on `read_study` tell the inputs apart by these three names.
fn read_log(file: cli.File, by: Str?, scale: Scale) -> LogFile {
  read_input(file, text => logs.parse(text, by, scale))
}

fn read_grid(file: cli.File, log_units: LogUnits) -> Grid {
  read_input(file, text => zones.parse(text, log_units))
}

fn read_criteria(file: cli.File, grid: Grid) -> Criteria {
  read_input(file, text => criteria.parse(text, grid))
}

// Every reading would pair with itself, and the meter would look perfect.
fn refuse_one_file_as_both_logs(options: Options) {
  is_one_file = io.is_same_file(options.meter.path(), options.reference.path()) catch error {
    fail Failure { trouble: :cannot_read, message: error.unquoted() }
  }

  if is_one_file {
    names = "{options.meter.text()} and {options.reference.text()}"
    fail Failure { trouble: :bad_usage, message: "the two logs are the same file: {names}" }
  }
}

// There's no judgment without criteria.
data Results { study: Study, judgment: Judgment? }

fn read_study(options: Options) -> Results {
  // The study is of just what was read, with each log in its own role and unit, and the window as
  // given.
  claim if succeeds {
    result.study.window == options.window
      and read_grid(options.zones, LogUnits {
        meter: options.meter_unit,
        reference: options.reference_unit,
      }) returned result.study.grid
      and read_log(options.meter) returned LogFile { readings: result.study.meter, .. }
      and read_log(options.reference) returned LogFile { readings: result.study.reference, .. }
  }

  // That study is judged by the criteria that were read, in the groups of the meter's log.
  claim if succeeds { (result.judgment is none) == (options.criteria is none) }
  claim if succeeds and (options.criteria, result.judgment) is (some(file), some(found)) {
    last read_criteria(file, result.study.grid) returned given
      and any read_log(log, by) returned read {
        log == options.meter
          and by == given.by
          and judging.judge(result.study, given.list, read.groups) returned found
      }
  }

  log_units = LogUnits { meter: options.meter_unit, reference: options.reference_unit }
  grid = read_grid(options.zones, log_units)
  acceptance = options.criteria.map(file => read_criteria(file, grid))
  meter = read_log(options.meter, acceptance?.by, grid.scales.meter)
  reference = read_log(options.reference, none, grid.scales.reference)
  if not pairing.times_are_comparable(meter.readings, reference.readings) {
    message =
      "some times in the logs have an offset from UTC and some don't, so they can't be compared"
    fail Failure { trouble: :bad_input, message }
  }

  study = Study.new(grid, meter.readings, reference.readings, options.window)
  judgment = acceptance.map(given => judging.judge(study, given.list, meter.groups))
  Results { study, judgment }
}

fn would_overwrite(a: Path, b: Path) -> Bool {
  match (io.stat(a), io.stat(b)) {
    // A terminal or /dev/null keeps nothing, so it can be shared.
    (some(first), some(second)) => first.is_same_file(second) and first.kind != :char_device
    (none, none) => {
      // These may be two names for a file that's yet to be made, or links that a save would follow.
      (first, second) = (file_details.resolve_link(a), file_details.resolve_link(b))
      io.is_within(first, second) and io.is_within(second, first)
    }
    else => false
  }
}

// A file, and what a message calls it.
data NamedFile { path: Path, name: Text }

fn named(file: cli.File) -> NamedFile { NamedFile { path: file.path(), name: file.text() } }

fn refuse_to_overwrite(options: Options) {
  printed = NamedFile { path: "/dev/stdout", name: "standard output" }
  var outputs: List<NamedFile> = [options.out.map(file => named(file)) else printed]
  if options.pairs is some(file) { outputs.push(named(file)) }
  if options.verdict is some(file) { outputs.push(named(file)) }

  var others = [options.meter, options.reference, options.zones].map(file => named(file))
  if options.criteria is some(file) { others.push(named(file)) }
  for output in outputs {
    for other in others {
      is_unsafe = would_overwrite(output.path, other.path) catch error {
        fail Failure { trouble: :cannot_write, message: error.unquoted() }
      }

      if is_unsafe {
        fail Failure { trouble: :bad_usage, message: "{output.name} would overwrite {other.name}" }
      }
    }

    others.push(output)
  }
}

// Prints the text if there's no file.
fn write(file: cli.File?, text: Str) {
  io.save_or_print(file?.path(), add => add(text)) catch error {
    fail Failure { trouble: :cannot_write, message: error.unquoted() }
  }
}

fn warn(message: Str) {
  Log.line("zonechart: warning: {system.unquoted_line(message)}")
}

// Returns the exit code.
fn run(options: Options) -> u8 {
  // Nothing is saved or printed until every input is accepted, and the outputs are found safe.
  claim before write(_, _) {
    read_study(options) returned _ and refuse_to_overwrite(options) returned _
  }

  // No chart, list or verdict is made from one file that's given as both logs.
  claim before write(_, _) {
    io.is_same_file(options.meter.path(), options.reference.path()) returned false
  }

  // A verdict that leaves a reading out is never written until a warning has been given.
  claim before write(_, _) {
    last read_study(options) returned results
      and if options.criteria is not none and leaves_a_reading_out(results.study) {
        Log.line called
      }
  }

  claim never uses files except [files.read, write]
  claim never uses Stdout except [write]

  // An output that's lost is never passed off as a success.
  claim if succeeds { write never failed and write(file: options.out) returned _ }
  claim if succeeds and options.pairs is not none { write(file: options.pairs) returned _ }
  claim if succeeds and options.verdict is not none { write(file: options.verdict) returned _ }

  // With criteria, the exit code is the verdict's.
  claim if succeeds and options.criteria is not none {
    last read_study(options) returned results
      and results.judgment is some(judged)
      and (judged.verdict(), result) is (:passed, 0) | (:failed, 4) | (:undecided, 5)
  }

  refuse_one_file_as_both_logs(options)
  Results { study, judgment } = read_study(options)
  refuse_to_overwrite(options)
  if judgment?.unjudged is some(unjudged) { warn(verdict_table.unjudged_text(unjudged, study)) }

  if options.pairs is some(file) { write(file, listing.to_csv(study)) }
  if (options.verdict, judgment) is (some(file), some(found)) {
    write(file, verdict_table.to_csv(found))
  }

  write(options.out, chart.draw(study, options.title, judgment))
  if study.comparisons.is_empty() {
    warn("no readings paired; check the solutions' names and the clocks")
  }

  if judgment is some(found) { found.verdict().exit_code } else { 0 }
}

fn main() -> u8 {
  options = cli.read<Options>("zonechart", reject_repeats: true) catch error {
    return cli.report(error)
  }

  run(options) catch failure {
    io.report(failure.trouble.exit_code, "zonechart: {system.unquoted_line(failure.message)}")
  }
}

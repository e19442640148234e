// The command line. Only this module uses ports.
import cli
import cores
import io
import system
import ./bench { Bench }
import ./machine { Machine, Part, Preset }
import ./pace { Interval, Schedule }
import ./prices { Prices }
import ./report
import ./study { Candidate, Study, Workload }
import ./trim
import ./workloads/survey { Pings }

// Simulates out-of-order processors on seabed survey programs, and accounts for every stall.
data Options {
  programs: List<Workload>,  // run only this program, and any others named this way
  // how many sonar pings each program handles: by default 128 in pace and trim, and 50 elsewhere
  pings: List<Pings>,
  counts: Bool,               // show slots as exact counts, and not as percentages
  deadlines: List<Interval>,  // the cycles that a ping may take to finish, if not PERIOD
  prices: List<Text>,         // the price of one unit of a part, such as alus=9000
  command: Command,
}

type Command =
  | compare(machines: List<Text>)  // compare machines, such as small or medium,alus=4
  | sweep(machine: Text, part: Text, sizes: Sizes)  // try several sizes of one part
  | upgrades(machine: Text)  // double each part in turn, and rank the gains
  // say which keep up with a ping every PERIOD cycles
  | pace(period: Interval, machines: List<Text>)
  | trim(period: Interval, machine: Text)  // cut a machine down for as long as it keeps up
  | legend  // list the parts, the preset machines and the causes of stalls

type Sizes = List<Int> where it.size > 0

// Each option that takes a value is a List, even where the last one wins, since cli would otherwise
// pass over the earlier values without checking them.
Options is cli.Cli {
  programs as "--program",
  deadlines as "--deadline",
  prices as "--price PART=N",
  command as "COMMAND"
}

// A pacing command judges machines against the sonar's period. The help knows a command only by the
// word that was typed, so each case here is named as its command is.
table Verb | is_pacing: Bool {
  compare  | false
  sweep    | false
  upgrades | false
  pace     | true
  trim     | true
  legend   | false
}

table verb_of(command: Command) -> Verb {
  :compare(_)     => :compare
  :sweep(_, _, _) => :sweep
  :upgrades(_)    => :upgrades
  :pace(_, _)     => :pace
  :trim(_, _)     => :trim
  :legend         => :legend
}

// Only the pacing commands take these. The others refuse them, and leave them out of their help.
// They're still fields of `Options`, since cli only lets those come before the command.
table PacingOption | flag: Str {
  deadline         | "--deadline"
  price            | "--price"
}

fn Options.has(self, option: PacingOption) -> Bool {
  match option {
    :deadline => not @deadlines.is_empty()
    :price => not @prices.is_empty()
  }
}

fn Verb.refused_options(self) -> List<PacingOption> { PacingOption.all.filter(_ => not @is_pacing) }

fn Options.refuse_misplaced(self) {
  refused = verb_of(@command).refused_options()
  option = refused.first_where(each => @has(each)) else return
  takers = Verb.all.filter(verb => verb.is_pacing).map(verb => verb.name).join(" and ")
  fail cli.invalid("seabed", system.unquoted_line("{option.flag} is only for {takers}"))
}

// Returns the exit code.
fn run(options: Options) -> u8 {
  options.refuse_misplaced()
  match options.command {
    :compare(descriptions) => print_comparisons(options, listed_or_presets(descriptions))
    :sweep(description, part, sizes) => {
      print_comparisons(options, study.sweep(Machine.parse(description), Part.parse(part), sizes))
    }
    :upgrades(description) => print_upgrades(options, Candidate.parse(description))
    :pace(period, descriptions) => print_pace(options, period, listed_or_presets(descriptions))
    :trim(period, description) => return print_trim(options, period, description)
    :legend => io.write_stdout(report.legend())
  }

  0
}

fn listed_or_presets(descriptions: [Text]) -> List<Candidate> {
  if not descriptions.is_empty() { return descriptions.map(Candidate.parse) }
  Preset.all.map(preset => Candidate.parse(preset.name))
}

fn print_comparisons(options: Options, candidates: [Candidate]) {
  print_each(options, candidates, each => report.comparison(each, options.unit()))
}

fn print_upgrades(options: Options, baseline: Candidate) {
  upgrades = baseline.machine.upgrades()
  candidates = [baseline]
    + upgrades.map(upgrade => Candidate { name: upgrade.part.name, machine: upgrade.machine })
  print_each(options, candidates, each => report.ranking(each, upgrades, options.unit()))
}

fn print_pace(options: Options, period: Interval, candidates: [Candidate]) {
  bench = options.bench(period)
  ratings = bench.rate_each(candidates.map(candidate => candidate.machine))
  io.write_stdout(report.pacing(bench, candidates, ratings))
}

fn print_trim(options: Options, period: Interval, description: Str) -> u8 {
  (preset, start) = (Preset.described_by(description), Machine.parse(description))
  bench = options.bench(period)
  trimming = trim.cut_down(bench, start)
  io.write_stdout(report.trimming(bench, description, preset, trimming))
  if trimming.trimmed() is none { 1 } else { 0 }
}

fn Options.bench(self, period: Interval) -> Bench {
  schedule = Schedule { period, fixed_deadline: @deadlines.last() }
  Bench.new(@workloads(), @ping_count(), schedule, Prices.parse(@prices))
}

fn Options.workloads(self) -> List<Workload> {
  Workload.all.filter(each => @programs.is_empty() or @programs.has(each))
}

// A verdict on keeping up needs the whole recording, since its hardest pings come late.
fn Options.ping_count(self) -> Pings {
  @pings.last() else if verb_of(@command).is_pacing { survey.recorded_pings } else { 50 }
}

fn Options.unit(self) -> report.SlotUnit {
  if @counts { :count } else { :percent }
}

// Prints each chosen program's report.
fn print_each(options: Options, candidates: [Candidate], report_on: fn(Study) -> Text) {
  studies = study.measure(options.workloads(), options.ping_count(), candidates, cores.count())
  for index, each in studies {
    if index > 0 { io.write_stdout("\n") }
    io.write_stdout(report_on(each))
  }
}

// A command's help leaves out the options that it refuses.
fn print_help(request: cli.Error) -> u8 {
  var lines = request.help.map(line => "{line}\n")
  if Verb.from_name(request.command) is some(verb) {
    for option in verb.refused_options() {
      lines.retain(line => not line.trim_start().starts_with("{option.flag} "))
    }
  }

  io.write_stdout(lines.join("")) catch e { return report_lost_output(e) }
  0
}

fn report_lost_output(e: io.Error) -> u8 {
  if e.reason is :closed { 141 } else { io.report(3, "seabed: the output is incomplete: {e}") }
}

fn main() -> u8 {
  run(cli.read<Options>("seabed", prints_help: false)) catch failure {
    match failure {
      cli.Error(e) if e.reason is :help => print_help(e)
      cli.Error(e) => cli.report(e)
      machine.DescriptionError(e) => io.report(2, "seabed: {system.unquoted_line(e.text())}")
      prices.PriceError(e) => io.report(2, "seabed: {system.unquoted_line(e.text())}")
      io.Error(e) => report_lost_output(e)
    }
  }
}

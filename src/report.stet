// Lays out a study as a table.
import unicode
import ./agenda { Timing }
import ./bench { Bench, Rating }
import ./ledger { Cause, Ledger }
import ./machine { Machine, Part, Preset, Upgrade }
import ./pace { Pace }
import ./study { Candidate, Study }
import ./trim { Trimming }

pub type SlotUnit = percent | count

// Gives each machine a column, with its speed and then where its retirement slots went.
pub fn comparison(study: Study, unit: SlotUnit) -> Text {
  runs = study.measurements.map(measured => measured.timing)
  var rows: List<List<Text>> = [
    row("", study.measurements, measured => measured.name),
    row("cycles", runs, run => run.ledger.cycles.with_commas()),
    row("cycles per ping", runs, run => run.ledger.cycles.ceil_div(study.pings).with_commas()),
    row("instructions per cycle", runs, run => ratio(run.ledger.useful, run.ledger.cycles)),
    row("speedup", runs, run => speedup(runs[0], run)),
    row("recoveries", runs, run => run.speculation.recoveries.with_commas()),
    row("instructions discarded", runs, run => run.speculation.discarded.with_commas()),
    [],
    row("retirement slots", runs, run => run.ledger.slots().with_commas()),
    row("  useful", runs, run => share(run.ledger.useful, run.ledger, unit)),
  ]

  for cause in Cause.all {
    rows.push(
      row("  {cause.name}", runs, run => share(run.ledger.charged_to(cause), run.ledger, unit))
    )
  }

  rows.push([])
  rows.push(row("most blamed part", runs, run => run.ledger.most_blamed_part()?.name else "-"))
  heading(study) + aligned(rows)
}

// Gives each upgrade a row, best first, and sets what it gained beside what its part was blamed
// for. The study's first machine is the baseline, and the rest are the upgrades'.
pub fn ranking(study: Study, upgrades: [Upgrade], unit: SlotUnit) -> Text {
  require study.measurements.size == upgrades.size + 1

  baseline = study.measurements[0].timing
  var rows: List<List<Text>> = [
    ["", "from", "to", "cycles", "speedup", "slots blamed"],
    [study.measurements[0].name, "", "", baseline.ledger.cycles.with_commas()],
  ]

  results = List.filled_by(upgrades.size, at => (upgrades[at], study.measurements[at + 1].timing))
  for (upgrade, run) in results.sorted_by(((_, each)) => each.ledger.cycles) {
    rows.push([
      "  {upgrade.part.name}",
      upgrade.from.with_commas(),
      upgrade.to.with_commas(),
      run.ledger.cycles.with_commas(),
      speedup(baseline, run),
      share(baseline.ledger.blamed_on(upgrade.part), baseline.ledger, unit),
    ])
  }

  heading(study) + aligned(rows)
}

// Gives each machine a column, which ends with whether it keeps up and how fast its sonar may go.
// The ratings are in the order of the candidates.
pub fn pacing(bench: Bench, candidates: [Candidate], ratings: [Rating]) -> Text {
  require ratings.size == candidates.size

  var rows: List<List<Text>> = [
    row("", candidates, candidate => candidate.name),
    row("cost", ratings, rating => rating.cost.with_commas()),
    row("cycles", ratings, rating => rating.pace.cycles.with_commas()),
  ]

  for program, workload in bench.workloads {
    rows.push(
      row("  {workload.name}", ratings, rating => rating.program_cycles[program].with_commas())
    )
  }

  rows.append([
    row("load", ratings, rating => load_percentage(rating.pace)),
    row("worst ping", ratings, rating => rating.pace.worst_ping.with_commas()),
    row("worst delay", ratings, rating => rating.pace.worst_delay.with_commas()),
    row("late pings", ratings, rating => rating.pace.late_pings.with_commas()),
    row("first late ping", ratings, rating => rating.pace.first_late_ping?.with_commas() else "-"),
    row("keeps up", ratings, rating => if rating.pace.keeps_up() { "yes" } else { "no" }),
    row(
      "shortest period",
      ratings,
      rating => rating.pace.shortest_period()?.with_commas() else "-",
    ),
  ])
  bench_heading("Pace", bench) + aligned(rows)
}

// Gives the first machine a row, and then each cut, and describes what's left.
pub fn trimming(bench: Bench, name: Str, preset: Preset, trimming: Trimming) -> Text {
  var rows: List<List<Text>> = [
    ["", "from", "to", "cost", "cycles", "worst delay"],
    trimming_row([name, "", ""], trimming.start),
  ]

  for cut in trimming.steps {
    change: List<Text> = ["  {cut.part.name}", cut.from.with_commas(), cut.to.with_commas()]
    rows.push(trimming_row(change, cut.rating))
  }

  trimmed = trimming.trimmed()?.description(preset) else "none"
  bench_heading("Trim", bench) + aligned(rows) + "\nresult: {trimmed}\n"
}

fn trimming_row(change: List<Text>, rating: Rating) -> List<Text> {
  change + [rating.cost, rating.pace.cycles, rating.pace.worst_delay].map(Int.with_commas)
}

// Explains the names that the commands and the other reports use.
pub fn legend() -> Text {
  var parts: List<List<Text>> = [
    ["part"] + Preset.all.map(preset => Text(preset.name)) + ["meaning"],
  ]
  for part in Part.all {
    sizes = Preset.all.map(preset => "{Machine.of(preset).size(part)}")
    parts.push([Text(part.name)] + sizes + [Text(part.meaning)])
  }

  var causes: List<List<Text>> = [["cause", "part blamed", "meaning"]]
  for cause in Cause.all {
    causes.push([cause.name, cause.remedy?.name else "-", cause.meaning])
  }

  alignments = [unicode.Align.left] + List.filled(Preset.all.size, unicode.Align.right)
  unicode.format_table(parts, alignments) + "\n" + unicode.format_table(causes, [])
}

fn heading(study: Study) -> Text {
  instructions = study.instructions.with_noun("instruction")
  "{study.workload.title}: {study.pings.with_noun("ping")}, {instructions}\n\n"
}

fn bench_heading(title: Str, bench: Bench) -> Text {
  programs = bench.workloads.map(workload => workload.name).join(" + ")
  period = bench.schedule.period.with_commas()
  deadline = bench.schedule.deadline().with_commas()
  "{title}: {programs}, {bench.pings.with_noun("ping")}, period {period}, deadline {deadline}\n\n"
}

fn row<T: Any>(label: Str, runs: [T], cell: fn(T) -> Text) -> List<Text> {
  var cells: List<Text> = [label]
  for run in runs { cells.push(cell(run)) }
  cells
}

// The first column has labels, and the others have numbers.
fn aligned(rows: [List<Text>]) -> Text {
  var alignments = List.filled(rows[0].size, unicode.Align.right)
  alignments[0] = :left
  unicode.format_table(rows, alignments)
}

fn share(slots: Int, ledger: Ledger, unit: SlotUnit) -> Text {
  match unit {
    _ if slots == 0 => "-"
    :count => slots.with_commas()
    :percent => percentage(F64(slots), F64(ledger.slots()))
  }
}

fn load_percentage(pace: Pace) -> Text {
  load = pace.load()
  percentage(F64(load.cycles), F64(load.pings) * F64(pace.schedule.period))
}

fn percentage(part: F64, whole: F64) -> Text { "{(100.0 * part / whole).to_fixed(1)}%" }

fn speedup(baseline: Timing, run: Timing) -> Text {
  "{ratio(baseline.ledger.cycles, run.ledger.cycles)}x"
}

fn ratio(numerator: Int, denominator: Int) -> Text {
  (F64(numerator) / F64(denominator)).to_fixed(2)
}

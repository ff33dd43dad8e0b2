// The text that the commands print.
import printf
import unicode
import ./berth { Berth, Testing }
import ./closure { LineMove }
import ./comparison { Candidate }
import ./failure { Failure }
import ./forecast { Entry }
import ./layout { Layout }
import ./limit { Limit }
import ./line { Line }
import ./schedule { Order, Verdict }
import ./simulation { Run }
import ./survey { Finding }
import ./wind { Wind }

// The cells of one row of a table.
type Row = List<Text>

// A sentence for each line that left a closed bollard, and a blank line if there are any.
pub fn moved_lines(moves: [LineMove]) -> Text {
  if moves.is_empty() { return "" }
  sentences = moves.map(move => {
    "In layout {printable(move.layout)}, line \"{printable(move.line)}\" moves from bollard "
      + "\"{printable(move.from)}\" to \"{printable(move.to)}\".\n"
  })

  sentences.join("") + "\n"
}

// How many lines each layout puts on each bollard.
pub fn bollard_use(berth: Berth) -> Text {
  var rows: List<Row> = [["Bollard", "Places"] + berth.layouts.map(layout => layout.name)]
  for name, bollard in berth.bollards {
    used = berth.layouts.map(layout => "{layout.ties.count(tie => tie.bollard == name)}")
    rows.push([name, "{bollard.places}"] + used)
  }

  "The file is in order. Lines on each bollard, by layout:\n\n" + unicode.format_table(rows, [])
}

// What happened in one wind. The runs come worst first, and only that one is shown in full.
pub fn worst_run(layout: Layout, weather: Wind, runs: [Run]) -> Text {
  worst = runs[0]
  failed = runs.count(run => not run.events.is_empty())
  heading =
    "Layout {printable(layout.name)}, wind from {bearing(weather.from_deg)} at {speed(weather)}\n"
      + "{failed} of {runs.size.with_noun("seed", "seeds")} had a failure. "
      + "The worst was seed {worst.seed}.\n"

  var sections: List<Text> = [heading]
  if failed > 0 { sections.push(event_table(worst)) }
  sections += [gangway_table(worst), line_table(worst)]
  if not worst.bollards.is_empty() { sections.push(bollard_table(worst)) }
  (sections + [fender_table(worst)]).join("\n")
}

fn event_table(run: Run) -> Text {
  rows: List<Row> =
    run.events.map(event => ["{event.seconds.to_fixed(1)} s", describe(event.failure)])
  tabulate(["Time", "Failure"], rows, [:right])
}

fn gangway_table(run: Run) -> Text {
  rows: List<Row> = run.gangways.map(gangway => [
    gangway.name,
    "{gangway.peak_along_m.to_fixed(2)} m",
    "{gangway.peak_across_m.to_fixed(2)} m",
  ])
  tabulate(["Gangway", "Most along", "Most across"], rows, [:left, :right, :right])
}

fn line_table(run: Run) -> Text {
  var headings: Row = ["Line", "Peak load", "Of breaking"]
  if run.lines.any(line => line.rope.working_load_pct is not none) { headings.push("Of working") }
  rows = run.lines.map(line => {
    var row: Row = [line.name, "{line.peak_kn.to_fixed(0)} kN", share_text(line, line.peak_pct())]
    if line.peak_pct_of_working() is some(pct) { row.push(share_text(line, pct)) }
    row
  })

  tabulate(headings, rows, [:left, :right, :right, :right])
}

fn share_text(line: Line, pct: F64) -> Text {
  if line.is_broken { "parted" } else { "{pct.to_fixed(0)}%" }
}

fn bollard_table(run: Run) -> Text {
  rows: List<Row> = run.bollards.map(bollard => [
    bollard.name,
    "{bollard.peak_kn.to_fixed(0)} kN",
    "{bollard.peak_pct().to_fixed(0)}%",
  ])
  tabulate(["Bollard", "Peak load", "Of safe load"], rows, [:left, :right, :right])
}

fn fender_table(run: Run) -> Text {
  rows: List<Row> = run.fenders.map(fender => [fender.name, "{fender.peak_pct().to_fixed(0)}%"])
  tabulate(["Fender", "Of full compression"], rows, [:left, :right])
}

// One layout's limits, and then the failures beyond each.
pub fn limits(berth: Berth, layout: Layout, findings: [Finding]) -> Text {
  rows: List<Row> = findings.map(finding => [
    bearing(finding.from_deg),
    limit_text(finding.limit),
    if finding.onsets.first() is some(onset) { describe(onset.failure) } else { "none" },
    if finding.first_parting() is some((name, knots)) {
      "\"{name}\" at {knots} kt"
    } else {
      "none"
    },
  ])

  var sections: List<Text> = [
    "Wind limits of layout {printable(layout.name)}\n{basis(berth.testing)}{loads_note(berth)}",
    tabulate(["From", "Limit", "First failure", "First line to part"], rows, [:right, :right]),
  ]

  if findings.any(finding => not finding.onsets.is_empty()) { sections.push(onset_table(findings)) }
  sections.join("\n")
}

fn onset_table(findings: [Finding]) -> Text {
  var rows = List<Row>()
  for finding in findings {
    for i, onset in finding.onsets {
      direction = if i == 0 { bearing(finding.from_deg) } else { "" }
      rows.push([direction, "{onset.mean_kt} kt", "{onset.seed}", describe(onset.failure)])
    }
  }

  tabulate(["From", "Wind", "Seed", "What fails as the wind rises"], rows, [:right, :right, :right])
}

// A column for each layout, and a row for each direction.
pub fn side_by_side(berth: Berth, candidates: [Candidate]) -> Text {
  var rows = List<Row>()
  for i, direction in candidates[0].findings {
    row = candidates.map(candidate => {
      finding = candidate.findings[i]
      limit_and_parting(finding.limit, finding.first_parting_kt())
    })

    rows.push([bearing(direction.from_deg)] + row)
  }

  worst =
    candidates.map(candidate => limit_and_parting(candidate.limit(), candidate.first_parting_kt()))
  rows.push(["Worst"] + worst)

  grid = tabulate(["From"] + candidates.map(candidate => candidate.name), rows, [:right])
  best = printable(comparison.best_names(candidates).join(" or "))
  "Wind limits by layout, and in brackets the wind that first parts a line\n"
    + "{basis(berth.testing)}{loads_note(berth)}\n"
    + "{grid}\nHighest limit in its worst direction: {best}\n"
}

fn limit_and_parting(found: Limit, parting_kt: Int?) -> Text {
  if parting_kt is some(knots) { "{limit_text(found)} ({knots})" } else { limit_text(found) }
}

// When to close and reopen the gangways, and then the verdict on each entry.
pub fn gangway_times(berth: Berth, layout: Layout, entries: [Entry], verdicts: [Verdict]) -> Text {
  var orders = "", rows = List<Row>()
  for i, order in schedule.orders(verdicts) {
    entry = entries[i]
    if order is some(given) { orders += order_text(given, entry.time) }
    rows.push([
      entry.time,
      bearing(entry.weather.from_deg),
      speed(entry.weather),
      verdict_text(verdicts[i]),
    ])
  }

  if orders.is_empty() {
    orders = "The gangways may stay open throughout the forecast.\n"
  }

  grid = tabulate(["Time", "From", "Wind", "Gangways"], rows, [:left, :right])
  "Forecast for layout {printable(layout.name)}\n{loads_note(berth)}{orders}\n{grid}"
}

fn order_text(order: Order, time: Str) -> Text {
  match order {
    :close => "Close the gangways at {time}.\n"
    :reopen => "They may reopen at {time}, if nothing is damaged.\n"
  }
}

fn verdict_text(verdict: Verdict) -> Text {
  match verdict {
    :open => "open"
    :fails_now(failures) => "CLOSED: {highlights(failures).map(describe).join(", then ")}"
    :fails_in_gentler => "CLOSED since a gentler wind from this bearing fails"
    :fails_by_next => "CLOSED ahead of the next row's wind"
    :fails_while_turning => "CLOSED while the wind turns through a worse direction"
    :fails_while_passing => "CLOSED while the wind passes through a worse speed"
  }
}

// The first overloaded line and bollard, the first other failure, the first gangway to fall, the
// first line to part, and the loss of the ship if it comes to that.
fn highlights(failures: [Failure]) -> List<Failure> {
  // Staff must act before anything falls, parts or drifts away, so none of those goes unsaid.
  claim every failure in failures {
    match failure {
      :gangway_falls(_) => any shown in result { shown is :gangway_falls(_) }
      :line_parts(_) => any shown in result { shown is :line_parts(_) }
      :swings_out | :adrift => any shown in result { shown is :swings_out | :adrift }
      :gangway_closes(_) | :fender_bottoms_out(_) | :line_overloaded(_) | :bollard_overloaded(_) =>
        not result.is_empty()
    }
  }

  firsts = [
    failures.find_where(failure => failure is :line_overloaded(_)),
    failures.find_where(failure => failure is :bollard_overloaded(_)),
    failures.find_where(failure => not failure.is_overload()),
    failures.find_where(failure => failure is :gangway_falls(_)),
    failures.find_where(failure => failure.is_parting()),
    failures.find_where(failure => failure.is_loss()),
  ]

  var shown = List<Failure>()
  for i, failure in failures {
    invariant every j in 0..i {
      if firsts.has(j) { shown.has(failures[j]) }
    }

    if firsts.has(i) { shown.push(failure) }
  }

  shown
}

// What a limit was tested against, since it says nothing of other winds.
fn basis(testing: Testing) -> Text {
  "Mean winds up to {testing.top_speed_kt} kt with a gust factor of {testing.gust_factor}, "
    + "{testing.seeds.size.with_noun("seed", "seeds")}, {testing.minutes} min each.\n"
}

// All of a berth's ropes have working loads or none do, and so with its bollards. So this is the
// same for each of its layouts.
fn loads_note(berth: Berth) -> Text {
  has_working_loads =
    berth.layouts.any(layout => layout.ties.any(tie => tie.line.rope.working_load_pct is not none))
  has_safe_loads = berth.bollards.any((_, bollard) => bollard.safe_load_kn is not none)
  match (has_working_loads, has_safe_loads) {
    (true, true) => "Working loads apply to lines and bollards.\n"
    (true, false) => "Working loads apply to lines.\n"
    (false, true) => "Working loads apply to bollards.\n"
    (false, false) => ""
  }
}

fn limit_text(found: Limit) -> Text {
  match found {
    :fails_in_calm => "no safe wind"
    :up_to(knots) => "{knots} kt"
    :at_least(knots) => "{knots}+ kt"
  }
}

fn describe(failure: Failure) -> Text {
  match failure {
    :gangway_closes(name) => "gangway \"{name}\" must close"
    :gangway_falls(name) => "gangway \"{name}\" falls"
    :line_overloaded(name) => "line \"{name}\" is overloaded"
    :line_parts(name) => "line \"{name}\" parts"
    :bollard_overloaded(name) => "bollard \"{name}\" is overloaded"
    :fender_bottoms_out(name) => "fender \"{name}\" bottoms out"
    :swings_out => "the ship swings out of her berth"
    :adrift => "the ship is adrift"
  }
}

fn bearing(degrees: F64) -> Text { "{degrees.round_to(1)}°" }

fn speed(weather: Wind) -> Text {
  "{weather.mean_kt} kt gusting {weather.gust_kt().round_to(1)}"
}

// A name from a file mustn't break a line or control the terminal. Tables see to their own cells.
fn printable(name: Str) -> Text { printf.replace_control_chars(name) }

fn tabulate(take headings: Row, take rows: List<Row>, alignments: [unicode.Align] = []) -> Text {
  rows.insert(0, headings)
  unicode.format_table(rows, alignments)
}

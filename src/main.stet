// The command line. This is the only module that reads files or prints.
import cli
import io
import system
import ./berth { Berth, GustFactor, Mistake }
import ./closure { LineMove }
import ./comparison
import ./forecast
import ./layout { Layout }
import ./line { WorkingLoadPct }
import ./overrides { NoSuchLayout, Overrides }
import ./ranking
import ./report
import ./schedule
import ./simulation
import ./survey
import ./wind { Bearing, Knots, Wind }

// Finds the winds in which a moored ship's gangways must close and her lines part.
data Options {
  layouts: List<Text>,                // use only the layouts that are named
  seeds: List<Int>,                   // use only the seeds that are given, for the gusts
  gust_factor: GustFactor?,           // use this ratio of peak gust to mean wind
  working_load_pct: WorkingLoadPct?,  // let every rope bear this share of its breaking load
  closed_bollards: List<Text>,        // move this bollard's lines to the nearest with room
  command: Command,
}

Options is cli.Cli {
  layouts as "--layout NAME",
  seeds as "--seed N",
  working_load_pct as "--working-load PCT",
  closed_bollards as "--close-bollard NAME",
  command as "COMMAND"
}

type Command =
  | check(file: cli.File)         // check a berth file, and count the lines on each bollard
  | run(file: cli.File, OneWind)  // show the loads and failures in one wind
  // find each direction's wind limit, and the failures beyond it
  | limits(file: cli.File, Directions)
  | compare(file: cli.File)  // set the layouts' limits side by side
  // say when the gangways must close, given a CSV of winds
  | forecast(file: cli.File, winds: cli.File)

fn Command.berth_file(self) -> cli.File {
  match self {
    :check(file) | :run(file, _) | :limits(file, _) | :compare(file) | :forecast(file, _) => file
  }
}

data OneWind {
  from_deg: Bearing,  // where the wind comes from
  mean_kt: Knots,     // its mean speed
}

OneWind is cli.Cli { from_deg as "--from DEGREES", mean_kt as "--wind KNOTS" }

data Directions {
  from_deg: Bearing?,  // try only the wind from this bearing
}

Directions is cli.Cli { from_deg as "--from DEGREES" }

fn in_file(file: cli.File, mistake: Mistake) -> Mistake {
  Mistake { message: "{file.text()}: {mistake.message}" }
}

fn Options.overrides(self) -> Overrides {
  Overrides {
    layouts: @layouts,
    seeds: @seeds,
    gust_factor: @gust_factor,
    working_load_pct: @working_load_pct,
    closed_bollards: @closed_bollards,
  }
}

// Reads the file, applies the options that override parts of it, and says which lines they move.
fn Options.read_berth(self) -> (Berth, List<LineMove>) {
  // Every answer comes from this berth, so none relies on a closed bollard.
  claim if succeeds {
    every layout in result.0.layouts { closure.avoids(layout, @closed_bollards) }
  }

  // No seed or layout that's asked for is left out.
  claim if succeeds {
    every seed in @seeds { result.0.testing.seeds.has(seed) } and every name in @layouts {
      any layout in result.0.layouts { layout.name == name }
    }
  }

  file = @command.berth_file()
  source = io.read(file.path())
  var site = berth.parse(source) catch e { fail in_file(file, e) }
  moves = @overrides().apply_to(edit site) catch e {
    fail match e {
      Mistake(mistake) => in_file(file, mistake)
      NoSuchLayout(unknown) => Mistake {
        message: "{file.text()} has no layout named {unknown.names}",
      }
    }
  }

  (site, moves)
}

fn for_each_layout(site: Berth, section: fn(Layout) -> Text) -> Text {
  site.layouts.map(section).join("\n")
}

fn run_one_wind(site: Berth, asked: OneWind) -> Text {
  weather = site.wind_of(asked.from_deg, asked.mean_kt)
  for_each_layout(site, layout => {
    report.worst_run(layout, weather, ranking.simulate_each_seed(site, layout, weather))
  })
}

fn find_limits(site: Berth, asked: Directions) -> Text {
  for_each_layout(site, layout => {
    findings: List<survey.Finding> = if asked.from_deg is some(from_deg) {
      [survey.in_direction(site, layout, from_deg)]
    } else {
      survey.all_round(site, layout)
    }

    report.limits(site, layout, findings)
  })
}

fn compare_layouts(site: Berth) -> Text {
  report.side_by_side(site, comparison.survey_each_layout(site))
}

fn follow_forecast(site: Berth, file: cli.File) -> Text {
  text = io.read_text(file.path())
  entries = forecast.parse(text, site.testing.gust_factor) catch e { fail in_file(file, e) }
  winds = entries.map(entry => entry.weather)
  for_each_layout(site, layout => {
    report.gangway_times(site, layout, entries, schedule.verdicts(site, layout, winds))
  })
}

fn answer(options: Options) -> Text {
  (site, moves) = options.read_berth()
  body = match options.command {
    :check(_) => report.bollard_use(site)
    :run(_, asked) => run_one_wind(site, asked)
    :limits(_, asked) => find_limits(site, asked)
    :compare(_) => compare_layouts(site)
    :forecast(_, winds) => follow_forecast(site, winds)
  }

  report.moved_lines(moves) + body
}

fn report_error(exit_code: u8, message: Str) -> u8 {
  io.report(exit_code, "berth: {system.unquoted_line(message)}")
}

fn main() -> u8 {
  options = cli.read<Options>("berth") catch e { return cli.report(e) }
  output = answer(options) catch e {
    return match e {
      Mistake(mistake) => report_error(1, mistake.message)
      io.Error(error) => report_error(2, "{error}")
    }
  }

  io.with_stdout(add => add(output)) catch e {
    return report_error(3, "the output is incomplete: {e}")
  }

  0
}

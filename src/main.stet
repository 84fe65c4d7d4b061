// Reads the command line and the site file, and prints the replay as it goes.
import cli
import io
import time { Date }
import ./listing { Listing }
import ./replay { Day, Settings }
import ./report { Summary }
import ./site { Site }

const exit_plan_not_saved: u8 = 1
const exit_bad_input: u8 = 2

// Replays a site's simulated traffic, moves extents between its tiers each night, and reports each
// day's read delays.
data Options {
  site: cli.File,
  days: DayCount = 90,  // how many days to replay
  budget: u32?,         // copies allowed each night, in place of the site's
  seed: u64 = 1,        // chooses the traffic
  plan: cli.File?,      // where to save a list of every night's copies
  forget_peaks: Bool,   // plan as if month-end days were ordinary ones
}

type DayCount = Int where it >= 1

Options is cli.Cli { site as "SITE" }

fn main() -> u8 {
  options = cli.read<Options>("tierplan") catch e { return cli.report(e) }
  text = io.read_text(options.site.path()) catch e {
    return io.report(exit_bad_input, "tierplan: {e}")
  }

  described = site.parse(text) catch e {
    line = if e.line is some(number) { ":{number}" } else { "" }
    io.print_error("tierplan: {options.site.text()}{line}: {e.message}")
    return exit_bad_input
  }

  last = described.traffic.start.plus_days(options.days - 1)
    else return cli.report(cli.invalid("tierplan", "--days runs past the end of the calendar"))

  settings = Settings {
    seed: options.seed,
    budget: options.budget else described.budget,
    remembers_peaks: not options.forget_peaks,
  }

  plan_file = options.plan else {
    print_replay(described, settings, last, _ => {})
    return 0
  }

  {
    if io.is_same_file(plan_file.path(), options.site.path()) {
      return cli.report(cli.invalid("tierplan", "--plan would overwrite the site file"))
    }

    io.save_or_print(plan_file.path(), add => {
      add(listing.heading)
      var copies = Listing(described)
      print_replay(described, settings, last, day => copies.write(day, described, add))
    })
  } catch e {
    return io.report(exit_plan_not_saved, "tierplan: {e}")
  }

  0
}

fn print_replay<E>(site: Site, settings: Settings, last: Date, record: fn(Day) fails E) fails E {
  var summary = Summary(site)
  Console.print(report.heading())
  replay.run(site, settings, last, day => {
    record(day)
    Console.print(report.row(day, site))
    summary.add(day, site)
  })

  Console.print("\n{summary.text(site)}")
}

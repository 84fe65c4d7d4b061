// Reads the command line, and either plans a real night or prints a replay as it goes.
import cli
import file_changes
import file_details
import io
import time { Date }
import ./destination
import ./listing
import ./night_command { File, Files }
import ./refusal { Refusal }
import ./replay { Day, Request, Settings }
import ./report { Summary }
import ./site { Site }

// No plan is written to a path until that path has passed the check.
claim before io.save_or_print(out, _) {
  if out is some(path) { destination.check(path) returned _ }
}

claim before file_changes.save_by_writer(path, _, _) { destination.check(path) returned _ }

const exit_not_saved: u8 = 1
const exit_bad_input: u8 = 2

// Replays a site's simulated traffic, moves extents between its tiers each night, and reports each
// day's read delays. With --reads, plans one real night instead.
data Options {
  site: cli.File,
  days: DayCount?,     // how many days to replay (default: 90)
  budget: u32?,        // copies allowed each night, in place of the site's
  seed: u64?,          // chooses the traffic (default: 1)
  plan: cli.File?,     // where to save a list of every night's copies
  forget_peaks: Bool,  // plan as if month-end days were ordinary ones
  reads: cli.File?,    // a day's measured reads, to plan the night after it from
  state: cli.File?,    // what one real night keeps for the next
  done: u32?,          // how many of the last plan's copies were made, if not all
  after: Date?,        // the last run's day, which has to be given if days were skipped
  redo: Bool,          // replace the last run, none of whose copies may have been made
}
  where reads is not none or (state is none and done is none and after is none and not redo),
    "--state, --done, --after and --redo need --reads",
    reads is none or (days is none and seed is none and not forget_peaks),
    "--reads rules out --days, --seed and --forget-peaks"

type DayCount = Int where it >= 1

Options is cli.Cli { site as "SITE" }

fn main() -> u8 {
  options = cli.read<Options>("tierplan") catch e { return cli.report(e) }
  if options.reads is none { run_replay(options) } else { run_real_night(options) }
}

fn run_real_night(options: Options) -> u8 {
  (some(reads), some(state), some(plan)) = (options.reads, options.state, options.plan)
    else return cli.report(cli.invalid("tierplan", "--reads needs --state and --plan"))

  files = Files {
    site: File { option: "SITE", path: options.site.path() },
    reads: File { option: "--reads", path: reads.path() },
    state: File { option: "--state", path: state.path() },
    plan: File { option: "--plan", path: plan.path() },
  }

  request = Request { done: options.done, after: options.after, budget: options.budget }
  outcome = night_command.run(files, request, options.redo) catch e {
    return match e {
      Refusal(reason) => refuse(reason, options)
      io.Error(error) => io.report(exit_not_saved, "tierplan: {error}")
    }
  }

  if outcome.is_site_full {
    io.print_error("tierplan: warning: the site has no empty slot, so nothing can move")
  }

  Console.print(outcome.report)
  0
}

fn refuse(reason: Refusal, options: Options) -> u8 {
  message = match reason {
    :site(mistake) => mistake.text_in(options.site.text())
    :reads(mistake) => mistake.text_in(name_of(options.reads))
    :state(mistake) => mistake.text_in(name_of(options.state))
    :other(text) => text
  }

  io.print_error("tierplan: {message}")
  exit_bad_input
}

fn name_of(file: cli.File?) -> Text { file?.text() else panic("a file that was read was given") }

fn run_replay(options: Options) -> u8 {
  text = io.read_text(options.site.path()) catch e {
    return io.report(exit_bad_input, "tierplan: {e}")
  }

  described = site.parse(text) catch e { return refuse(:site(e), options) }
  last = described.traffic.start.plus_days((options.days else 90) - 1)
    else return cli.report(cli.invalid("tierplan", "--days runs past the end of the calendar"))

  settings = Settings {
    seed: options.seed else 1,
    budget: options.budget else described.budget,
    remembers_peaks: not options.forget_peaks,
    lists_copies: options.plan is not none,
  }

  plan_file = options.plan else {
    print_replay(described, settings, last, _ => {})
    return 0
  }

  {
    if io.is_same_file(plan_file.path(), options.site.path()) {
      return cli.report(cli.invalid("tierplan", "--plan would overwrite the site file"))
    }

    destination.check(plan_file.path())
    if save_while_replaying(plan_file.path(), described, settings, last) { return 0 }
    io.save_or_print(plan_file.path(), add => {
      add(listing.heading)
      print_replay(described, settings, last, add)
    })
  } catch e {
    return match e {
      Refusal(reason) => refuse(reason, options)
      io.Error(error) => io.report(exit_not_saved, "tierplan: {error}")
    }
  }

  0
}

fn print_replay<E>(site: Site, settings: Settings, last: Date, save: fn([u8]) fails E) fails E {
  var summary = begin_report(site)
  replay.run(site, settings, last, day => {
    save(day.copies.bytes())
    report_day(day, site, edit summary)
  })

  end_report(summary, site)
}

// Writes each night's copies while the next day is worked out. That needs an ordinary file, so for
// anything else, such as a link or a pipe, it does nothing and returns false.
fn save_while_replaying(path: Path, site: Site, settings: Settings, last: Date) -> Bool {
  if is_link(path) { return false }
  var has_begun = false
  file_changes.save_by_writer(path, (edit out) => {
    has_begun = true
    out.add(listing.heading)
    var summary = begin_report(site)
    replay.run_ahead(site, settings, last, day => {
      out.add(day.copies.bytes())
      report_day(day, site, edit summary)
    })

    end_report(summary, site)
  }) catch e {
    if has_begun { fail e }
  }

  has_begun
}

fn is_link(path: Path) -> Bool {
  _ = file_details.link_target(path) catch _ { return false }
  true
}

fn begin_report(site: Site) -> Summary {
  Console.print(report.heading())
  Summary(site)
}

fn report_day(day: Day, site: Site, edit summary: Summary) {
  Console.print(report.row(day, site))
  summary.add(day, site)
}

fn end_report(summary: Summary, site: Site) { Console.print("\n{summary.text(site)}") }

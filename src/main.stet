// Reads the command line, runs a replay or a real night, and turns a failure into an exit code.
import cli
import file_changes
import io
import time { Date }
import ./destination
import ./night_command { Files }
import ./refusal { Refusal }
import ./replay { Request }
import ./replay_command { Choices }

// No plan is written to a path until that path has passed the check.
claim before io.save_or_print(out, _) {
  if out is some(path) { destination.check(path, _) returned _ }
}

claim before file_changes.save_by_writer(path, _, _) { destination.check(path, _) returned _ }

const exit_not_saved: u8 = 1
const exit_bad_input: u8 = 2

// Replays a site's simulated traffic, moves extents between its tiers each night, and reports each
// day's read delays. With --reads, plans one real night instead.
data Options {
  site: cli.File,
  days: DayCount?,     // how many days to replay (default: 90)
  budget: u32?,        // copies allowed each night, in place of the site's
  seed: u64?,          // chooses the traffic (default: 1)
  plan: cli.File?,     // where to save a list of every night's copies
  forget_peaks: Bool,  // plan as if month-end days were ordinary ones
  reads: cli.File?,    // a day's measured reads, to plan the night after it from
  state: cli.File?,    // what one real night keeps for the next
  done: u32?,          // how many of the last plan's copies were made, if not all
  after: Date?,        // the last run's day, which has to be given if days were skipped
  redo: Bool,          // replace the last run, none of whose copies may have been made
}
  where reads is not none or (state is none and done is none and after is none and not redo),
    "--state, --done, --after and --redo need --reads",
    reads is none or (days is none and seed is none and not forget_peaks),
    "--reads rules out --days, --seed and --forget-peaks"

type DayCount = Int where it >= 1

Options is cli.Cli { site as "SITE" }

fn main() -> u8 {
  options = cli.read<Options>("tierplan") catch e { return cli.report(e) }
  {
    if options.reads is some(reads) { run_real_night(options, reads) } else { run_replay(options) }
  } catch e {
    return match e {
      Refusal(reason) => refuse(reason, options)
      io.Error(error) => io.report(exit_not_saved, "tierplan: {error}")
    }
  }

  0
}

fn run_replay(options: Options) {
  replay_command.run(options.site.path(), options.plan?.path(), Choices {
    days: options.days else 90,
    seed: options.seed else 1,
    budget: options.budget,
    remembers_peaks: not options.forget_peaks,
  })
}

fn run_real_night(options: Options, reads: cli.File) {
  (some(state), some(plan)) =
    (options.state, options.plan) else fail Refusal.usage("--reads needs --state and --plan")

  files = Files {
    site: options.site.path(),
    reads: reads.path(),
    state: state.path(),
    plan: plan.path(),
  }

  request = Request { done: options.done, after: options.after, budget: options.budget }
  outcome = night_command.run(files, request, options.redo)
  if outcome.is_site_full {
    io.print_error("tierplan: warning: the site has no empty slot, so nothing can move")
  }

  Console.print(outcome.report)
}

fn refuse(reason: Refusal, options: Options) -> u8 {
  message = match reason {
    :site(mistake) => mistake.text_in(options.site.text())
    :reads(mistake) => mistake.text_in(name_of(options.reads))
    :state(mistake) => mistake.text_in(name_of(options.state))
    :usage(line) => return cli.report(cli.invalid("tierplan", line))
    :other(text) => text
  }

  io.print_error("tierplan: {message}")
  exit_bad_input
}

fn name_of(file: cli.File?) -> Text { file?.text() else panic("a file that was read was given") }

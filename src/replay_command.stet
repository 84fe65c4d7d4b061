// The command for a replay. It reads the site, and prints the report and saves the plan as
// replay.stet works out each day.
import file_changes
import file_details
import io
import time { Date }
import ./destination
import ./inputs
import ./listing
import ./refusal { Refusal }
import ./replay { Day, Settings }
import ./report { Summary }
import ./site { Site }

// `budget` takes the place of the site's.
pub data Choices { days: Int, seed: u64, budget: u32?, remembers_peaks: Bool }

// It fails with an io.Error only if the plan can't be saved.
pub fn run(site_file: Path, plan_file: Path?, choices: Choices) {
  described = inputs.read_site(site_file, site.parse)
  last = described.traffic.start.plus_days(choices.days - 1)
    else fail Refusal.usage("--days runs past the end of the calendar")

  settings = Settings {
    seed: choices.seed,
    budget: choices.budget else described.budget,
    remembers_peaks: choices.remembers_peaks,
    lists_copies: plan_file is not none,
  }

  plan = plan_file else return replay_in_turn(described, settings, last, _ => {})
  destination.check(plan, :replay(site_file))

  // Only `save_or_print` can write to a link, a pipe or standard output. But its `add` may wait,
  // which rules out replaying ahead, so an ordinary file is saved by a writer.
  if is_ordinary_file(plan) {
    file_changes.save_by_writer(
      plan,
      (edit out) => replay_ahead(described, settings, last, edit out),
    )
  } else {
    io.save_or_print(plan, add => replay_in_turn(described, settings, last, add))
  }
}

fn replay_in_turn<E>(site: Site, settings: Settings, last: Date, save: fn([u8]) fails E) fails E {
  var output = Output.begin(site, save)
  replay.run(site, settings, last, day => output.add(day, save))
  output.end()
}

// This is quicker, since each day is worked out while the last night's copies are being written.
fn replay_ahead(site: Site, settings: Settings, last: Date, edit out: file_changes.Writer) {
  var output = Output.begin(site, bytes => out.add(bytes))
  replay.run_ahead(site, settings, last, day => output.add(day, bytes => out.add(bytes)))
  output.end()
}

// Prints the report, and passes the plan's lines to `save`. Both may be going to standard output,
// so their order matters.
type Output { site: read Site, summary: Summary }

fn Output.begin<E>(site: Site, save: fn([u8]) fails E) -> Output fails E {
  save(listing.heading)
  Console.print(report.heading())
  Output { site, summary: Summary(site) }
}

fn Output.add<E>(edit self, day: Day, save: fn([u8]) fails E) fails E {
  save(day.copies.bytes())
  Console.print(report.row(day, @site))
  @summary.add(day, @site)
}

fn Output.end(self) { Console.print("\n{@summary.text(@site)}") }

// A name that's free counts, since saving makes it one.
fn is_ordinary_file(path: Path) -> Bool {
  not destination.is_printed(path)
    and not may_be_link(path)
    and io.stat(path)?.kind is none | some(:file)
}

// Some links can't be read, such as /dev/fd/3. `:invalid` is the answer for a file that isn't one.
fn may_be_link(path: Path) -> Bool {
  _ = file_details.link_target(path) catch e { return e.reason is not :invalid | :missing }
  true
}

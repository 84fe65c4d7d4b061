// The sites and the helpers that tests of the whole command share.
import server/scenarios {
  CommandResult, read_file, read_file_bytes, remove_file, run_command, write_file,
}
import ./main { with_tool }

// Its fast and middling tiers are full, and a month's end begins on its second day.
pub const january_site = """
  start 2027-01-28
  budget 10
  tier fast slots=2 read_us=100 copy_us=100000 spare=0
  tier middling slots=2 read_us=1500 copy_us=400000 spare=0
  tier slow slots=6 read_us=9000 copy_us=1200000
  volume db extents=2 tier=fast
    reads 70000
  volume mail extents=2 tier=middling
  volume books extents=5
    pin slow extents=4
  """

pub const first_reads = """
  # From two collectors
  day 2027-01-28
  books 4 1000
  books 0-1 300
  mail 0-1 40

  db 1 2
  db 0 500
  mail 1 20
  books 0 600  # adds up to 900
  """

const january_reads =
  "db 0 500\ndb 1 2\nmail 0 40\nmail 1 60\nbooks 0 900\nbooks 1 300\nbooks 4 1000"

pub fn with_january_site(scene: fn()) {
  with_tool(() => {
    write_file("site", january_site)
    write_file("jan28", first_reads)
    write_file("jan29", "day 2027-01-29\n{january_reads}\nbooks 2 20000\n")
    write_file("feb21", "day 2027-02-21\n{january_reads}\n")
    scene()
  })
}

// It has room for more volumes on every tier.
pub const march_site = """
  start 2027-03-01
  budget 10
  tier fast slots=4 read_us=100 copy_us=100000
  tier middling slots=12 read_us=1500 copy_us=400000
  tier slow slots=30 read_us=9000 copy_us=1200000
  volume db extents=2 tier=fast
  volume books extents=6

  """

pub const march_reads = "db 0 500\ndb 1 20\nbooks 1 900\nbooks 3 300"

pub const first_march_row =
  "2027-03-01          0         0          1,720  30.2%     0.0%  69.8%          -   6.309   6.309"

pub fn with_march_site(scene: fn()) {
  with_tool(() => {
    write_file("site", march_site)
    for day in 1..=3 { write_file("mar0{day}", "day 2027-03-0{day}\n{march_reads}") }
    scene()
  })
}

pub const scans_volume = "volume scans extents=3\n"

pub const scans_added_row =
  "2027-03-02          2         2          5,760  24.7%     5.2%  70.1%      0.344   6.415   8.197"

// The March site gains a volume on its second day, and is then in the file `with_scans`.
pub fn with_growing_site(scene: fn()) {
  with_march_site(() => {
    write_file("with_scans", march_site + scans_volume)
    write_file("mar02", "day 2027-03-02\n{march_reads}\nscans 1 4000\nscans 2 40")
    scene()
  })
}

// Writes the site `full`, which adds volumes to a March site to take each tier's empty slots, and
// `grown`, which then has two more fast slots.
pub fn write_full_and_grown(text: Str, empty_slots: [Int; 3]) {
  var full: Text = text
  for i, tier in ["fast", "middling", "slow"] {
    full.add("volume on_{tier} extents={empty_slots[i]} tier={tier}\n")
  }

  write_file("full", full)
  write_file("grown", full.replace("slots=4", "slots=6"))
}

// The program saved this for the March site's first night, before it could add volumes. Never make
// it again.
pub const older_version_state: [u8] = embed "../test/before_new_volumes.state"

pub const outputs = "--state state --plan plan"

pub data Saved { state: List<u8>?, plan: Text? }

pub fn saved() -> Saved {
  Saved { state: read_file_bytes("state"), plan: read_file("plan") }
}

pub fn restore(path: Str, contents: List<u8>?) {
  if contents is some(bytes) { write_file(path, bytes) } else { remove_file(path) }
}

pub fn plan_has(words: Str) -> Bool {
  read_file("plan") is some(plan)
    and plan.replace("\t", " ").replace("\n", " ").contains(" {words} ")
}

// Runs a night that has to succeed.
pub fn run_night(arguments: Str) { expect run_command("{arguments} {outputs}").exit_code == 0 }

const heading = """
                 the night before                             served by           mean delay in ms
  date        exchanges    copies          reads   fast middling   slow  predicted  actual unmoved
  """

pub data Tonight { exchanges: Int, copies: Int, seconds: Int }

pub fn expect_night(arguments: Str, row: Str, tonight: Tonight, stderr: Str = "") {
  Tonight { exchanges, copies, seconds } = tonight
  totals = "Exchanges tonight: {exchanges}. Copies: {copies}. Seconds of copying: {seconds}."
  stdout = "{heading}\n{row}\n\n{totals}\n"
  expect run_command("{arguments} {outputs}") == CommandResult { stdout, stderr }
}

pub const full_warning = "tierplan: warning: the site has no empty slot, so nothing can move\n"

pub fn refusal(message: Str) -> CommandResult {
  CommandResult { exit_code: 2, stderr: "tierplan: {message}\n" }
}

pub fn expect_refusal(arguments: Str, message: Str) {
  before = saved()
  expect run_command("{arguments} {outputs}") == refusal(message)
  expect saved() == before
}

pub fn skipped_since(day: Str) -> Text {
  "this skips days since the last run's, {day}. If there's been no later run, add --after {day}"
}

pub fn expect_old_state_or_new(command: Str) {
  old_state = saved().state
  expected = run_command(command)
  finished = saved()
  restore("state", old_state)
  write_file("plan", "last night's plan")

  result = simulate(() => run_command(command))
  if saved().state == old_state {
    expect result.exit_code != 0 and result.stdout == ""
    expect run_command(command) == expected
  }

  expect expected.exit_code == 0 and saved() == finished
}

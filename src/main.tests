// Runs the real main on a simulated machine, and tests which options go together. The tests of what
// it then does are in replay_command.tests, night_command.tests, site_changes.tests and redo.tests.
import server/scenarios { read_file, run_command }
import ./scenes { Saved, first_reads, outputs, saved, with_january_site }

pub fn with_tool(scene: fn()) { scenarios.run(main, autostart: false, scene) }

test "a real night needs four different files, and none of a replay's options" with scenarios {
  (arguments, reason) = each([
    ("--reads jan28 --plan plan", "--reads needs"),
    ("--reads jan28 --state state", "--reads needs"),
    (outputs, "need --reads"),
    ("--done 0", "need --reads"),
    ("--redo", "need --reads"),
    ("--after 2027-01-27", "need --reads"),
    ("--reads jan28 {outputs} --days 90", "rules out"),
    ("--reads jan28 {outputs} --seed 1", "rules out"),
    ("--reads jan28 {outputs} --forget-peaks", "rules out"),
    ("--reads site {outputs}", "SITE and --reads have to be different files"),
    ("--reads jan28 --state state --plan jan28", "--reads and --plan have to be"),
    ("--reads jan28 --state state --plan ./state", "--state and --plan have to be"),
    ("--reads absent {outputs}", "no such file"),
    ("--reads jan28 --state jan29 --plan plan", "jan29: this is damaged, or isn't a state"),
    ("--reads jan28 {outputs} --done 1", "--done can be at most 0"),
    ("--reads jan28 {outputs} --after 2027-01-27", "--after can't be given on a first run"),
    ("--reads jan28 {outputs} --after 2027-02-30", "--after"),
    ("--reads jan28 {outputs} --redo", "--redo needs a run to replace, but there's no state"),
    ("--reads jan29 {outputs}", "jan29:1: day should be the site's start, 2027-01-28"),
  ])

  with_january_site(() => {
    result = run_command("site {arguments}")
    expect result.exit_code == 2 and result.stdout == "" and result.stderr.contains(reason)
    expect saved() == Saved { state: none, plan: none } and read_file("jan28") == first_reads
  })
}

// These tests run the real main on a simulated machine.
import server/scenarios {
  CommandResult, check_all_or_nothing, check_concurrent, read_file, run_command, write_file,
}

const small_site = """
  start 2027-01-28
  budget 4
  tier fast slots=3 read_us=100 copy_us=50000
  tier middling slots=3 read_us=1000 copy_us=100000
  tier slow slots=9 read_us=10000 copy_us=200000
  volume shop extents=4
    reads 100000
  volume ledger extents=4
    reads 900000 on=month_end
    pin slow extents=3
  """

const small_report = """
                 the night before                             served by           mean delay in ms
  date        exchanges    copies          reads   fast middling   slow  predicted  actual unmoved
  2027-01-28          0         0        449,909   0.0%     0.0% 100.0%          -  10.000  10.000
  2027-01-29*         4         4        664,201  54.7%     8.6%  36.7%      0.190   3.811  10.000
  2027-01-30*         1         2        710,901  56.4%    42.0%   1.6%      0.666   0.637  10.000

  volume           reads  mean ms  unmoved  month's end* ms  unmoved
  shop         1,329,212    3.533   10.000            0.224   10.000
  ledger         495,799    5.622   10.000            5.622   10.000
  all volumes  1,825,011    4.100   10.000            2.170   10.000

  Copies: 6, which took 0.0 hours of disk time.
  Reads waited 2.1 hours in all, against 5.1 with nothing moved.

  """

fn with_tool(scene: fn()) {
  scenarios.run(main, autostart: false, files: [("site", small_site)], scene)
}

test "it reports each day, and then each volume" with scenarios {
  with_tool(() => {
    expect run_command("site --days 3") == CommandResult { stdout: small_report }
  })
}

test "each option changes the replay" with scenarios {
  with_tool(() => {
    usual = run_command("site --days 35").stdout
    expect run_command("site --days 35 --seed 1 --budget 4").stdout == usual
    expect run_command("site --days 35 --seed 2").stdout != usual
    expect run_command("site --days 35 --forget-peaks").stdout != usual
    expect run_command("site --days 35 --budget 0").stdout.contains("Copies: 0,")
  })
}

test "a site with no traffic has no delays to average" with scenarios {
  with_tool(() => {
    write_file("quiet", small_site.replace("reads", "#"))
    row = run_command("quiet --days 2").stdout.lines()[3].words().list().join(" ")
    expect row == "2027-01-29* 0 0 0 - - - - - -"
  })
}

fn refusal(message: Str) -> CommandResult {
  CommandResult { exit_code: 2, stderr: "tierplan: {message}\n" }
}

test "bad input is refused" with scenarios {
  with_tool(() => {
    write_file("typo", small_site.replace("budget", "bugdet"))
    write_file("empty", "")
    expect run_command("typo") == refusal("typo:2: a line can't start with bugdet")
    expect run_command("empty") == refusal("empty: there's no start line")
    expect run_command("absent") == refusal("\"absent\": no such file or folder")
    expect run_command("site --days 0").exit_code == 2
    expect run_command("site --days 9223372036854775807").exit_code == 2
  })
}

const small_plan = """
  night_before exchange saving_us cost_us volume extent from from_slot to to_slot
  2027-01-29 1 24345436500 250000 shop 2 slow 2 fast 0
  2027-01-29 2 3698194500 250000 shop 0 slow 0 fast 1
  2027-01-29 3 2816163000 300000 shop 1 slow 1 middling 0
  2027-01-29 4 33894000 300000 shop 3 slow 3 middling 1
  2027-01-30 1 4105836000 600000 shop 3 middling 1 slow 3
  2027-01-30 1 4105836000 600000 ledger 1 slow 5 middling 1

  """

test "--plan lists every copy, and leaves the report as it was" with scenarios {
  with_tool(() => {
    expect run_command("site --days 3 --plan out") == CommandResult { stdout: small_report }
    expect read_file("out") == small_plan.replace(" ", "\t")
  })
}

test "a plan that can't be saved is reported, and never replaces the site file" with scenarios {
  with_tool(() => {
    expect run_command("site --plan nowhere/out").exit_code == 1
    expect run_command("site --plan ./site").exit_code == 2
    expect read_file("site") == small_site
  })
}

test "whatever fails, the plan is the old one or the whole new one" with scenarios {
  with_tool(() => {
    write_file("out", "last night's plan")
    check_all_or_nothing("site --days 3 --plan out")
  })
}

test "two runs that save the same plan leave one or the other" with scenarios {
  with_tool(() => check_concurrent("site --days 3 --plan out", "site --days 2 --plan out"))
}

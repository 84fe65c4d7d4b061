// These tests run replays through the real main.
import server/scenarios {
  CommandResult, check_all_or_nothing, check_concurrent, read_file, run_command, write_file,
}
import ./main { with_tool }
import ./scenes { refusal, run_night, saved, with_march_site }

const small_site = """
  start 2027-01-28
  budget 4
  tier fast slots=3 read_us=100 copy_us=50000
  tier middling slots=3 read_us=1000 copy_us=100000
  tier slow slots=9 read_us=10000 copy_us=200000
  volume shop extents=4
    reads 100000
  volume ledger extents=4
    reads 900000 on=month_end
    pin slow extents=3
  """

const small_report = """
                 the night before                             served by           mean delay in ms
  date        exchanges    copies          reads   fast middling   slow  predicted  actual unmoved
  2027-01-28          0         0        449,909   0.0%     0.0% 100.0%          -  10.000  10.000
  2027-01-29*         4         4        664,201  54.7%     8.6%  36.7%      0.190   3.811  10.000
  2027-01-30*         1         2        710,901  56.4%    42.0%   1.6%      0.666   0.637  10.000

  volume           reads  mean ms  unmoved  month's end* ms  unmoved
  shop         1,329,212    3.533   10.000            0.224   10.000
  ledger         495,799    5.622   10.000            5.622   10.000
  all volumes  1,825,011    4.100   10.000            2.170   10.000

  Copies: 6, which took 0.0 hours of disk time.
  Reads waited 2.1 hours in all, against 5.1 with nothing moved.

  """

const small_plan = """
  night_before exchange saving_us cost_us volume extent from from_slot to to_slot
  2027-01-29 1 24345436500 250000 shop 2 slow 2 fast 0
  2027-01-29 2 3698194500 250000 shop 0 slow 0 fast 1
  2027-01-29 3 2816163000 300000 shop 1 slow 1 middling 0
  2027-01-29 4 33894000 300000 shop 3 slow 3 middling 1
  2027-01-30 1 4105836000 600000 shop 3 middling 1 slow 3
  2027-01-30 1 4105836000 600000 ledger 1 slow 5 middling 1

  """

const shop_site = """
  start 2027-01-28
  budget 4
  tier fast slots=3 read_us=100 copy_us=100000
  tier middling slots=3 read_us=1500 copy_us=400000
  tier slow slots=9 read_us=9000 copy_us=1200000
  volume shop extents=4
    reads 9000 extents=0-1 drift=1
    reads 400 on=weekdays
  volume ledger extents=4
    reads 60000 on=month_end
    pin slow extents=3
  """

fn with_small_site(scene: fn()) {
  with_tool(() => {
    write_file("site", small_site)
    scene()
  })
}

test "it reports each day, and then each volume" with scenarios {
  with_small_site(() => {
    expect run_command("site --days 3") == CommandResult { stdout: small_report }
  })
}

test "each option changes the replay" with scenarios {
  with_small_site(() => {
    usual = run_command("site --days 35").stdout
    expect run_command("site --days 35 --seed 1 --budget 4").stdout == usual
    expect run_command("site --days 35 --seed 2").stdout != usual
    expect run_command("site --days 35 --forget-peaks").stdout != usual
    expect run_command("site --days 35 --budget 0").stdout.contains("Copies: 0,")
  })
}

test "a replay's options can be combined" with scenarios {
  stdout = """
                   the night before                             served by           mean delay in ms
    date        exchanges    copies          reads   fast middling   slow  predicted  actual unmoved
    2027-01-28          0         0         10,706   0.0%     0.0% 100.0%          -   9.000   9.000
    2027-01-29*         2         2         51,454  14.5%     0.0%  85.5%      0.122   7.708   9.000
    2027-01-30*         2         2         45,802   0.0%    91.6%   8.4%      1.120   2.132   9.000
    2027-01-31*         1         2         41,806  89.3%     3.5%   7.2%      0.677   0.792   9.000
    2027-02-01          1         2          9,925  76.1%     0.3%  23.7%      0.629   2.211   9.000

    volume         reads  mean ms  unmoved  month's end* ms  unmoved
    shop          51,107    5.119    9.000            4.703    9.000
    ledger       108,586    3.537    9.000            3.537    9.000
    all volumes  159,693    4.043    9.000            3.792    9.000

    Copies: 8, which took 0.0 hours of disk time.
    Reads waited 0.2 hours in all, against 0.4 with nothing moved.

    """

  with_tool(() => {
    write_file("shop", shop_site)
    expect run_command("shop --days 5 --seed 7 --budget 2 --forget-peaks")
      == CommandResult { stdout }
  })
}

test "a site with no traffic has no delays to average" with scenarios {
  with_small_site(() => {
    write_file("quiet", small_site.replace("reads", "#"))
    row = run_command("quiet --days 2").stdout.lines()[3].words().list().join(" ")
    expect row == "2027-01-29* 0 0 0 - - - - - -"
  })
}

test "bad input is refused" with scenarios {
  with_small_site(() => {
    write_file("typo", small_site.replace("budget", "bugdet"))
    write_file("empty", "")
    expect run_command("typo") == refusal("typo:2: a line can't start with bugdet")
    expect run_command("empty") == refusal("empty: there's no start line")
    expect run_command("absent") == refusal("\"absent\": no such file or folder")
    expect run_command("site --days 0").exit_code == 2
    expect run_command("site --days 9223372036854775807")
      == refusal("--days runs past the end of the calendar (see --help)")
  })
}

test "--plan lists every copy, and leaves the report as it was" with scenarios {
  with_small_site(() => {
    expect run_command("site --days 3 --plan out") == CommandResult { stdout: small_report }
    expect read_file("out") == small_plan.replace(" ", "\t")
  })
}

test "a plan that's printed has each night's copies before the next day's row" with scenarios {
  stdout = """
    night_before|exchange|saving_us|cost_us|volume|extent|from|from_slot|to|to_slot
                   the night before                             served by           mean delay in ms
    date        exchanges    copies          reads   fast middling   slow  predicted  actual unmoved
    2027-01-28          0         0          9,410   0.0%     0.0% 100.0%          -   9.000   9.000
    2027-01-29|1|299663000|1300000|shop|0|slow|0|fast|0
    2027-01-29|2|259479500|1300000|shop|1|slow|1|fast|1
    2027-01-29|3|13807500|1600000|shop|3|slow|3|middling|0
    2027-01-29|4|9030000|1600000|shop|2|slow|2|middling|1
    2027-01-29*         4         4        402,946   1.3%     7.1%  91.6%      0.165   8.353   9.000
    2027-01-30|1|2698880500|2600000|shop|1|fast|1|slow|2
    2027-01-30|1|2698880500|2600000|ledger|0|slow|4|fast|1
    2027-01-30|2|1165987500|3200000|shop|3|middling|0|slow|4
    2027-01-30|2|1165987500|3200000|ledger|1|slow|5|middling|0
    2027-01-30*         2         4        435,543  41.0%    32.4%  26.7%      3.277   2.926   9.000
    2027-01-31|1|84764400|1000000|shop|0|fast|0|middling|2
    2027-01-31|1|84764400|1000000|ledger|1|middling|0|fast|0
    2027-01-31*         1         2        392,015  64.7%     1.2%  34.0%      2.808   3.147   9.000
    2027-02-01|1|259479500|2600000|ledger|0|fast|1|slow|5
    2027-02-01|1|259479500|2600000|shop|1|slow|2|fast|1
    2027-02-01|2|47138000|1000000|ledger|1|fast|0|middling|0
    2027-02-01|2|47138000|1000000|shop|0|middling|2|fast|0
    2027-02-01          2         4         11,787  95.9%     1.3%   2.8%      0.374   0.367   9.000

    volume           reads  mean ms  unmoved  month's end* ms  unmoved
    shop            91,099    2.055    9.000            1.405    9.000
    ledger       1,160,602    4.977    9.000            4.977    9.000
    all volumes  1,251,701    4.764    9.000            4.774    9.000

    Copies: 14, which took 0.0 hours of disk time.
    Reads waited 1.7 hours in all, against 3.1 with nothing moved.

    """.replace("|", "\t")

  with_tool(() => {
    write_file("shop", shop_site)
    expect run_command("shop --days 5 --plan /dev/stdout") == CommandResult { stdout }
  })
}

test "a plan that can't be saved is reported, and never replaces the site file" with scenarios {
  with_small_site(() => {
    expect run_command("site --plan nowhere/out").exit_code == 1
    expect run_command("site --plan ./site")
      == refusal("--plan would overwrite the site file (see --help)")
    expect read_file("site") == small_site
  })
}

test "a replay's plan never replaces a state" with scenarios {
  with_march_site(() => {
    run_night("site --reads mar01")
    before = saved()
    expect run_command("site --days 2 --plan state") == refusal("--plan would overwrite a state")
    expect saved() == before
  })
}

test "whatever fails, the plan is the old one or the whole new one" with scenarios {
  with_small_site(() => {
    write_file("out", "last night's plan")
    check_all_or_nothing("site --days 3 --plan out")
  })
}

test "two runs that save the same plan leave one or the other" with scenarios {
  with_small_site(() => check_concurrent("site --days 3 --plan out", "site --days 2 --plan out"))
}

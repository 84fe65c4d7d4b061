// These tests run the real main on a simulated machine.
import random
import server/scenarios {
  CommandResult, check_all_or_nothing, check_concurrent, read_file, read_file_bytes, run_command,
  write_file,
}
import ./helpers
import ./listing
import ./scenes {
  Saved, Tonight, expect_night, expect_old_state_or_new, expect_refusal, first_march_row,
  first_reads, full_warning, january_site, march_reads, march_site, older_version_state, outputs,
  plan_has, refusal, restore, run_night, saved, scans_added_row, scans_volume, skipped_since,
  with_growing_site, with_january_site, with_march_site, write_full_and_grown,
}
import ./site
import ./state_file { StateFile }

const small_site = """
  start 2027-01-28
  budget 4
  tier fast slots=3 read_us=100 copy_us=50000
  tier middling slots=3 read_us=1000 copy_us=100000
  tier slow slots=9 read_us=10000 copy_us=200000
  volume shop extents=4
    reads 100000
  volume ledger extents=4
    reads 900000 on=month_end
    pin slow extents=3
  """

const small_report = """
                 the night before                             served by           mean delay in ms
  date        exchanges    copies          reads   fast middling   slow  predicted  actual unmoved
  2027-01-28          0         0        449,909   0.0%     0.0% 100.0%          -  10.000  10.000
  2027-01-29*         4         4        664,201  54.7%     8.6%  36.7%      0.190   3.811  10.000
  2027-01-30*         1         2        710,901  56.4%    42.0%   1.6%      0.666   0.637  10.000

  volume           reads  mean ms  unmoved  month's end* ms  unmoved
  shop         1,329,212    3.533   10.000            0.224   10.000
  ledger         495,799    5.622   10.000            5.622   10.000
  all volumes  1,825,011    4.100   10.000            2.170   10.000

  Copies: 6, which took 0.0 hours of disk time.
  Reads waited 2.1 hours in all, against 5.1 with nothing moved.

  """

pub fn with_tool(scene: fn()) {
  scenarios.run(main, autostart: false, files: [("site", small_site)], scene)
}

test "it reports each day, and then each volume" with scenarios {
  with_tool(() => {
    expect run_command("site --days 3") == CommandResult { stdout: small_report }
  })
}

test "each option changes the replay" with scenarios {
  with_tool(() => {
    usual = run_command("site --days 35").stdout
    expect run_command("site --days 35 --seed 1 --budget 4").stdout == usual
    expect run_command("site --days 35 --seed 2").stdout != usual
    expect run_command("site --days 35 --forget-peaks").stdout != usual
    expect run_command("site --days 35 --budget 0").stdout.contains("Copies: 0,")
  })
}

test "a site with no traffic has no delays to average" with scenarios {
  with_tool(() => {
    write_file("quiet", small_site.replace("reads", "#"))
    row = run_command("quiet --days 2").stdout.lines()[3].words().list().join(" ")
    expect row == "2027-01-29* 0 0 0 - - - - - -"
  })
}

test "bad input is refused" with scenarios {
  with_tool(() => {
    write_file("typo", small_site.replace("budget", "bugdet"))
    write_file("empty", "")
    expect run_command("typo") == refusal("typo:2: a line can't start with bugdet")
    expect run_command("empty") == refusal("empty: there's no start line")
    expect run_command("absent") == refusal("\"absent\": no such file or folder")
    expect run_command("site --days 0").exit_code == 2
    expect run_command("site --days 9223372036854775807")
      == refusal("--days runs past the end of the calendar (see --help)")
  })
}

const small_plan = """
  night_before exchange saving_us cost_us volume extent from from_slot to to_slot
  2027-01-29 1 24345436500 250000 shop 2 slow 2 fast 0
  2027-01-29 2 3698194500 250000 shop 0 slow 0 fast 1
  2027-01-29 3 2816163000 300000 shop 1 slow 1 middling 0
  2027-01-29 4 33894000 300000 shop 3 slow 3 middling 1
  2027-01-30 1 4105836000 600000 shop 3 middling 1 slow 3
  2027-01-30 1 4105836000 600000 ledger 1 slow 5 middling 1

  """

test "--plan lists every copy, and leaves the report as it was" with scenarios {
  with_tool(() => {
    expect run_command("site --days 3 --plan out") == CommandResult { stdout: small_report }
    expect read_file("out") == small_plan.replace(" ", "\t")
  })
}

const shop_site = """
  start 2027-01-28
  budget 4
  tier fast slots=3 read_us=100 copy_us=100000
  tier middling slots=3 read_us=1500 copy_us=400000
  tier slow slots=9 read_us=9000 copy_us=1200000
  volume shop extents=4
    reads 9000 extents=0-1 drift=1
    reads 400 on=weekdays
  volume ledger extents=4
    reads 60000 on=month_end
    pin slow extents=3
  """

test "a plan that's printed has each night's copies before the next day's row" with scenarios {
  stdout = """
    night_before|exchange|saving_us|cost_us|volume|extent|from|from_slot|to|to_slot
                   the night before                             served by           mean delay in ms
    date        exchanges    copies          reads   fast middling   slow  predicted  actual unmoved
    2027-01-28          0         0          9,410   0.0%     0.0% 100.0%          -   9.000   9.000
    2027-01-29|1|299663000|1300000|shop|0|slow|0|fast|0
    2027-01-29|2|259479500|1300000|shop|1|slow|1|fast|1
    2027-01-29|3|13807500|1600000|shop|3|slow|3|middling|0
    2027-01-29|4|9030000|1600000|shop|2|slow|2|middling|1
    2027-01-29*         4         4        402,946   1.3%     7.1%  91.6%      0.165   8.353   9.000
    2027-01-30|1|2698880500|2600000|shop|1|fast|1|slow|2
    2027-01-30|1|2698880500|2600000|ledger|0|slow|4|fast|1
    2027-01-30|2|1165987500|3200000|shop|3|middling|0|slow|4
    2027-01-30|2|1165987500|3200000|ledger|1|slow|5|middling|0
    2027-01-30*         2         4        435,543  41.0%    32.4%  26.7%      3.277   2.926   9.000
    2027-01-31|1|84764400|1000000|shop|0|fast|0|middling|2
    2027-01-31|1|84764400|1000000|ledger|1|middling|0|fast|0
    2027-01-31*         1         2        392,015  64.7%     1.2%  34.0%      2.808   3.147   9.000
    2027-02-01|1|259479500|2600000|ledger|0|fast|1|slow|5
    2027-02-01|1|259479500|2600000|shop|1|slow|2|fast|1
    2027-02-01|2|47138000|1000000|ledger|1|fast|0|middling|0
    2027-02-01|2|47138000|1000000|shop|0|middling|2|fast|0
    2027-02-01          2         4         11,787  95.9%     1.3%   2.8%      0.374   0.367   9.000

    volume           reads  mean ms  unmoved  month's end* ms  unmoved
    shop            91,099    2.055    9.000            1.405    9.000
    ledger       1,160,602    4.977    9.000            4.977    9.000
    all volumes  1,251,701    4.764    9.000            4.774    9.000

    Copies: 14, which took 0.0 hours of disk time.
    Reads waited 1.7 hours in all, against 3.1 with nothing moved.

    """.replace("|", "\t")

  with_tool(() => {
    write_file("shop", shop_site)
    expect run_command("shop --days 5 --plan /dev/stdout") == CommandResult { stdout }
  })
}

test "a replay's options can be combined" with scenarios {
  stdout = """
                   the night before                             served by           mean delay in ms
    date        exchanges    copies          reads   fast middling   slow  predicted  actual unmoved
    2027-01-28          0         0         10,706   0.0%     0.0% 100.0%          -   9.000   9.000
    2027-01-29*         2         2         51,454  14.5%     0.0%  85.5%      0.122   7.708   9.000
    2027-01-30*         2         2         45,802   0.0%    91.6%   8.4%      1.120   2.132   9.000
    2027-01-31*         1         2         41,806  89.3%     3.5%   7.2%      0.677   0.792   9.000
    2027-02-01          1         2          9,925  76.1%     0.3%  23.7%      0.629   2.211   9.000

    volume         reads  mean ms  unmoved  month's end* ms  unmoved
    shop          51,107    5.119    9.000            4.703    9.000
    ledger       108,586    3.537    9.000            3.537    9.000
    all volumes  159,693    4.043    9.000            3.792    9.000

    Copies: 8, which took 0.0 hours of disk time.
    Reads waited 0.2 hours in all, against 0.4 with nothing moved.

    """

  with_tool(() => {
    write_file("shop", shop_site)
    expect run_command("shop --days 5 --seed 7 --budget 2 --forget-peaks")
      == CommandResult { stdout }
  })
}

test "a plan that can't be saved is reported, and never replaces the site file" with scenarios {
  with_tool(() => {
    expect run_command("site --plan nowhere/out").exit_code == 1
    expect run_command("site --plan ./site")
      == refusal("--plan would overwrite the site file (see --help)")
    expect read_file("site") == small_site
  })
}

test "whatever fails, the plan is the old one or the whole new one" with scenarios {
  with_tool(() => {
    write_file("out", "last night's plan")
    check_all_or_nothing("site --days 3 --plan out")
  })
}

test "two runs that save the same plan leave one or the other" with scenarios {
  with_tool(() => check_concurrent("site --days 3 --plan out", "site --days 2 --plan out"))
}

test "real nights follow one another, though they're cut short and days are skipped"
    with scenarios {
  after = "--after 2027-01-29"
  with_january_site(() => {
    write_file(
      "pinned",
      january_site.replace("volume books", "pin middling extents=0\nvolume books"),
    )
    write_file("freed", january_site.replace("pin slow", "#").replace("budget 10", "budget 5"))
    write_file("bad", "day 2027-02-21\ndb 0 500\nbooks 3-5 10\n")
    write_file("apr23", "day 2027-04-23\n")
    expect_night(
      "site --reads jan28",
      "2027-01-28          0         0          2,802  17.9%     3.6%  78.5%          -   7.138   7.138",
      Tonight { exchanges: 2, copies: 4, seconds: 6 },
    )
    expect_night(
      "site --reads jan29 --done 3 --budget 1",
      "2027-01-29*         2         3         22,802   6.1%     0.3%  93.6%      4.393   8.434   8.771",
      Tonight { exchanges: 1, copies: 1, seconds: 2 },
    )
    expect_refusal(
      "site --reads jan29",
      "jan29:1: day should be later than the last run's, 2027-01-29",
    )
    expect_refusal(
      "site --reads feb21 --done 2 {after}",
      "--done can be at most 1, the length of the last plan",
    )
    expect_refusal(
      "pinned --reads feb21 {after}",
      "pinned:9: mail extent 0 is now on the slow tier, so it can't be pinned to middling",
    )
    expect_refusal(
      "site --reads bad {after}",
      "bad:3: extents should be a range within 0-4, not 3-5",
    )
    expect_night(
      "site --reads feb21 {after}",
      "2027-02-21          1         1          2,802  50.0%     2.1%  47.9%      4.393   4.393   7.138",
      Tonight { exchanges: 2, copies: 5, seconds: 7 },
    )
    expect_night(
      "freed --reads apr23 --done 0 --after 2027-02-21",
      "2027-04-23          0         0              0      -        -      -      4.393       -       -",
      Tonight { exchanges: 2, copies: 5, seconds: 7 },
    )
  })
}

const first_plan = """
  night_before exchange saving_us cost_us volume extent from from_slot to to_slot
  2027-01-29 1 55945400 2600000 db 1 fast 1 slow 5
  2027-01-29 1 55945400 2600000 books 0 slow 0 fast 1
  2027-01-29 2 13650000 3200000 mail 0 middling 0 slow 0
  2027-01-29 2 13650000 3200000 books 1 slow 1 middling 0

  """.replace(" ", "\t")

test "a real night's plan is dated the next day, and is saved even if it's empty" with scenarios {
  with_january_site(() => {
    run_night("site --reads jan28 --done 0")
    expect read_file("plan") == first_plan
    run_night("site --reads jan29 --budget 0")
    expect read_file("plan") == listing.heading
  })
}

test "a real night needs four different files, and none of a replay's options" with scenarios {
  (arguments, reason) = each([
    ("--reads jan28 --plan plan", "--reads needs"),
    ("--reads jan28 --state state", "--reads needs"),
    (outputs, "need --reads"),
    ("--done 0", "need --reads"),
    ("--redo", "need --reads"),
    ("--after 2027-01-27", "need --reads"),
    ("--reads jan28 {outputs} --days 90", "rules out"),
    ("--reads jan28 {outputs} --seed 1", "rules out"),
    ("--reads jan28 {outputs} --forget-peaks", "rules out"),
    ("--reads site {outputs}", "SITE and --reads have to be different files"),
    ("--reads jan28 --state state --plan jan28", "--reads and --plan have to be"),
    ("--reads jan28 --state state --plan ./state", "--state and --plan have to be"),
    ("--reads absent {outputs}", "no such file"),
    ("--reads jan28 --state jan29 --plan plan", "jan29: this is damaged, or isn't a state"),
    ("--reads jan28 {outputs} --done 1", "--done can be at most 0"),
    ("--reads jan28 {outputs} --after 2027-01-27", "--after can't be given on a first run"),
    ("--reads jan28 {outputs} --after 2027-02-30", "--after"),
    ("--reads jan28 {outputs} --redo", "--redo needs a run to replace, but there's no state"),
    ("--reads jan29 {outputs}", "jan29:1: day should be the site's start, 2027-01-28"),
  ])

  with_january_site(() => {
    result = run_command("site {arguments}")
    expect result.exit_code == 2 and result.stdout == "" and result.stderr.contains(reason)
    expect saved() == Saved { state: none, plan: none } and read_file("jan28") == first_reads
  })
}

test "a site keeps its shape, and only its first starting layout has to fit" with scenarios {
  volumes = "the volumes' names, sizes and order"
  (db, mail) = ("volume db extents=2 tier=fast", "volume mail extents=2 tier=middling")
  (changed, what) = each([
    ("month_end 4\n{january_site}", "month_end"),
    (january_site.replace("mail", "post"), volumes),
    (january_site.replace("extents=5", "extents=6"), volumes),
    (january_site.replace(mail, "").replace(db, "{mail}\n{db}"), volumes),
    (january_site.replace(db, "volume new extents=1\n{db}"), volumes),
    (january_site.replace("books", "novels") + "\nvolume new extents=1", volumes),
    (january_site.replace("extents=5", "extents=6") + "\nvolume new extents=1", volumes),
  ])

  with_january_site(() => {
    write_file("changed", changed)
    write_file("crowded", january_site.replace("tier=middling", "tier=fast"))
    write_file("quiet", "day 2027-01-29")
    expect_refusal(
      "crowded --reads jan28",
      "crowded: 4 extents start on the fast tier, which has 2 slots",
    )
    run_night("site --reads jan28")
    expect_refusal("changed --reads quiet", "changed: {what} can't change between runs")

    // books 0 is now on the fast tier, but couldn't have started there beside db.
    write_file("pinned", "{january_site}\npin fast extents=0")
    later = run_command("pinned --reads feb21 --after 2027-01-28 {outputs}")
    expect later.stdout.contains(" 4.279\n")
  })
}

test "a real night that can't be saved prints no report, and leaves no state" with scenarios {
  with_january_site(() => {
    unsaved = each("--state nowhere/state --plan plan", "--state state --plan nowhere/plan")
    result = run_command("site --reads jan28 {unsaved}")
    expect result.exit_code == 1 and result.stdout == "" and saved().state is none
  })
}

test "whatever fails, a real night leaves the old state, or the new one and its plan"
    with scenarios {
  with_january_site(() => {
    is_first = each(true, false)
    if not is_first { run_night("site --reads jan28") }
    command = "site --reads {if is_first { "jan28" } else { "jan29 --done 3" }} {outputs}"
    expect_old_state_or_new(command)
  })
}

test "two real nights with one state take turns" with scenarios {
  with_january_site(() => {
    run_night("site --reads jan28")
    later = "site --reads feb21 --done 0 --after {each("2027-01-28", "2027-01-29")}"
    check_concurrent("site --reads jan29 {outputs}", "{later} {outputs}")
  })
}

// A first run has nothing to lock, so the one that fails may still have saved its plan.
test "of two first runs at once, only one makes the state" with scenarios {
  with_january_site(() => {
    write_file("tighter", january_site.replace("budget 10", "budget 4"))
    check_concurrent("site --reads jan28 {outputs}", "tighter --reads jan28 {outputs}", busy: [
      "exists",
    ])
  })
}

test "the calendar's last day has no night to plan" with scenarios {
  with_january_site(() => {
    write_file("last", "day 9999-12-31")
    write_file("eve", "day 9999-12-30")
    for day in ["jan28", "eve --after 2027-01-28"] { run_night("site --reads {day}") }

    expect_refusal("site --reads last", "last:1: day should be before the end of the calendar")
  })
}

const scans_kept_row =
  "2027-03-03          2         3          1,720  98.8%     1.2%   0.0%      0.904   0.116   6.309"

test "a site gains volumes after its others, and keeps those of a run that succeeded"
    with scenarios {
  unchangeable = "the volumes' names, sizes and order can't change between runs"
  mail = "volume mail extents=2 tier=middling\n"
  vault = "volume vault extents=2\npin slow extents=0"
  late = "{march_reads}\nscans 1 1000\nvault 0 8000"
  with_growing_site(() => {
    write_file("middle", march_site + mail + scans_volume)
    write_file("with_vault", march_site + scans_volume + mail + vault)
    write_file("bad", "day 2027-03-03\nmail 0-1 70\nvault 2 5")
    write_file("mar29", "day 2027-03-29\n{late}\nmail 0 9000\nvault 1 600")
    write_file("mar30", "day 2027-03-30\n{late}\nmail 0 7000\nvault 1 650")

    expect_night("site --reads mar01", first_march_row, Tonight {
      exchanges: 2,
      copies: 2,
      seconds: 3,
    })

    expect_night("with_scans --reads mar02", scans_added_row, Tonight {
      exchanges: 2,
      copies: 3,
      seconds: 3,
    })

    expect plan_has("scans 1 slow 3") and plan_has("db 1 fast 1 middling 2")
    expect_refusal("site --reads mar03", "site: {unchangeable}")
    expect_refusal("middle --reads mar03", "middle: {unchangeable}")
    expect_refusal("with_vault --reads bad", "bad:3: extents should be a range within 0-1, not 2")
    expect_night("with_scans --reads mar03", scans_kept_row, Tonight {
      exchanges: 1,
      copies: 2,
      seconds: 1,
    })

    expect_night(
      "with_vault --reads mar29 --after 2027-03-03",
      "2027-03-29*         1         2         20,320  11.8%    45.9%  42.3%      0.285   4.509   5.450",
      Tonight { exchanges: 2, copies: 3, seconds: 3 },
    )
    expect plan_has("mail 0 middling 1") and plan_has("vault 1 slow 7")
    expect_night(
      "with_vault --reads mar30",
      "2027-03-30*         2         3         18,370  48.4%     8.0%  43.5%      3.647   4.088   5.890",
      Tonight { exchanges: 0, copies: 0, seconds: 0 },
    )
  })
}

// The first plan copies one extent from slow to fast, and then one from slow to middling.
test "a new volume has to fit beside the copies that were really made" with scenarios {
  (volume, fitting, crowding, needed) = each([
    ("extents=26", 2, 1, "26 slots on the slow tier, which has 25 empty"),
    ("extents=2 tier=fast", 0, 1, "2 slots on the fast tier, which has 1 empty"),
  ])

  with_march_site(() => {
    write_file("grown", "{march_site}volume new {volume}")
    run_night("site --reads mar01")
    command = "grown --reads mar03 --after 2027-03-01"
    expect_refusal("{command} --done {crowding}", "grown: new volumes need {needed}")
    run_night("{command} --done {fitting}")
  })
}

test "whatever fails, a volume is added with its whole plan or not at all" with scenarios {
  with_growing_site(() => {
    run_night("site --reads mar01")
    expect_old_state_or_new("with_scans --reads mar02 {outputs}")
  })
}

fn decoded_state() -> StateFile {
  StateFile.decode(saved().state else panic("a run has succeeded"))
}

test "a state from before volumes could be added still works, and can gain one" with scenarios {
  with_growing_site(() => {
    command =
      each("site --reads mar03 --after 2027-03-01 {outputs}", "with_scans --reads mar02 {outputs}")
    run_night("site --reads mar01")
    expected = run_command(command)
    (latest, plan) = (decoded_state().latest, read_file("plan"))
    write_file("state", older_version_state)
    expect run_command(command) == expected and expected.exit_code == 0
    earlier = StateFile.decode(older_version_state).latest
    expect decoded_state() == StateFile { latest, earlier: :kept(earlier) }
    expect read_file("plan") == plan
  })
}

test "a state from a backup, or a mistyped year, is refused for skipping days" with scenarios {
  with_growing_site(() => {
    write_file("typo", "day 2072-03-02")
    run_night("site --reads mar01")
    backup = saved().state else panic("the first run saved a state")
    run_night("with_scans --reads mar02")
    write_file("state", backup)
    reads = each("mar03", "typo")
    expect_refusal("with_scans --reads {reads}", "{reads}:1: {skipped_since("2027-03-01")}")
  })
}

test "--after has to be the last run's day, whether or not days are skipped" with scenarios {
  with_growing_site(() => {
    run_night("site --reads mar01")
    command = "with_scans --reads {each("mar02", "mar03")}"
    for wrong in ["2027-02-28", "2027-03-02", "2027-03-03", "2072-03-01"] {
      expect_refusal(
        "{command} --after {wrong}",
        "--after should be the last run's day, 2027-03-01",
      )
    }

    run_night("{command} --after 2027-03-01")
  })
}

test "a volume's tier= can't be corrected a day late" with scenarios {
  with_growing_site(() => {
    write_file("corrected", "{march_site}volume scans extents=3 tier=middling")
    write_file("spelled", "{march_site}volume scans extents=3 tier=slow")
    run_night("site --reads mar01")
    run_night("with_scans --reads mar02")
    expect_refusal(
      "corrected --reads mar03",
      "corrected: the starting tier of scans, which was slow, can't change between runs",
    )
    expect_night("spelled --reads mar03", scans_kept_row, Tonight {
      exchanges: 1,
      copies: 2,
      seconds: 1,
    })
  })
}

test "an older version's state takes its starting tiers from its next successful run"
    with scenarios {
  with_march_site(() => {
    write_file("state", older_version_state)
    write_file("failed", march_site.replace("extents=6", "extents=6 tier=middling"))
    write_file("crowded", march_site.replace("extents=6", "extents=6 tier=fast"))
    write_file("one", "day 2027-03-02\nbooks 0 1")
    expect run_command("failed --reads one --done 3 {outputs}").exit_code == 2
    expect run_command("crowded --reads one {outputs}").stdout.contains(" 9.000   0.100\n")
    expect_refusal(
      "site --reads mar03",
      "site: the starting tier of books, which was fast, can't change between runs",
    )
  })
}

test "a full site is warned of, and moves again once a tier has grown" with scenarios {
  with_march_site(() => {
    write_full_and_grown(march_site, empty_slots: [1, 11, 26])
    write_file("busy", "day 2027-03-02\nbooks 0 50000000")
    write_file("mar04", "day 2027-03-04")
    run_night("site --reads mar01")
    result = run_command("full --reads busy {outputs}")
    expect result.exit_code == 0 and result.stderr == full_warning
    expect read_file("plan") == listing.heading
    expect run_command("grown --reads mar03 {outputs}").stderr == ""
    expect plan_has("books 0 slow 0 fast 4")
    expect_refusal("full --reads mar04", "full: the fast tier's slots can't shrink from 6")
  })
}

test "a night warns just when no tier has an empty slot, and one more on any tier ends that"
    with scenarios {
  empty = [each(0, 1), each(0, 1), each(0, 1, 4_294_967_294)]
  with_tool(() => {
    for i, room in [[0, 0, 0], empty] {
      var text = "start 2027-03-01\nbudget 3\n"
      for k, tier in ["fast", "middling", "slow"] {
        text.add("tier {tier} slots={1 + room[k]} read_us={k + 1} copy_us=1\n")
        text.add("volume on_{tier} extents=1 tier={tier}\n")
      }

      write_file("site", text)
      write_file("reads", "day 2027-03-0{i + 1}\non_slow 0 900")
      result = run_command("site --reads reads {outputs}")
      is_full = room == [0, 0, 0]
      expect result.exit_code == 0 and result.stderr == if is_full { full_warning } else { "" }
      expect plan_has("on_slow 0 slow 0 fast") == not is_full
      expect run_command("site --days 2").stderr == ""
    }
  })
}

test "a replay's plan never replaces a state" with scenarios {
  with_march_site(() => {
    run_night("site --reads mar01")
    before = saved()
    expect run_command("site --days 2 --plan state") == refusal("--plan would overwrite a state")
    expect saved() == before
  })
}

test "a wrong night is redone, and the nights after it go by the correction" with scenarios {
  right = "{march_site}volume logs extents=1 tier=fast\n"
  reads = "{march_reads}\nlogs 0 700"
  with_march_site(() => {
    write_file("wrong", "{march_site}volume logs extents=1")
    write_file("right", right)
    write_full_and_grown(right, empty_slots: [1, 10, 26])
    for day in [2, 3] { write_file("mar0{day}", "day 2027-03-0{day}\n{reads}") }
    for day in [4, 5] {
      write_file("mar0{day}", "day 2027-03-0{day}\n{reads}\nbooks 0 50000000")
    }

    expect_night("site --reads mar01", first_march_row, Tonight {
      exchanges: 2,
      copies: 2,
      seconds: 3,
    })

    expect_night(
      "wrong --reads mar02",
      "2027-03-02          2         2          2,420  58.7%    12.4%  28.9%      0.344   2.848   7.088",
      Tonight { exchanges: 2, copies: 3, seconds: 3 },
    )
    expect_refusal(
      "right --reads mar03",
      "right: the starting tier of logs, which was slow, can't change between runs",
    )
    expect_night(
      "right --reads mar02 --redo --done 0",
      "2027-03-02          0         0          2,420  50.4%     0.0%  49.6%      6.309   4.513   4.513",
      Tonight { exchanges: 2, copies: 2, seconds: 4 },
    )
    expect_refusal("full --reads mar04", "mar04:1: {skipped_since("2027-03-02")}")
    expect_night(
      "full --reads mar04 --after 2027-03-02",
      "2027-03-04          2         2     50,002,420   0.0%     0.0% 100.0%      0.912   9.000   9.000",
      Tonight { exchanges: 0, copies: 0, seconds: 0 },
      full_warning,
    )
    expect_night(
      "grown --reads mar05",
      "2027-03-05          0         0     50,002,420   0.0%     0.0% 100.0%      8.999   9.000   9.000",
      Tonight { exchanges: 3, copies: 5, seconds: 4 },
    )
    expect read_file("plan") is some(plan)
      and plan.lines()[1].ends_with("books\t0\tslow\t0\tfast\t4")
  })
}

// It may gain slots and a volume, which may not fit.
fn any_change(edit rng: random.Rng, text: Str) -> Text {
  parsed = site.parse_without_fitting(text)
  slots = parsed.tiers.fast.slots
  grown = text.replace("fast slots={slots}", "fast slots={slots + rng.below(2)}")
  if rng.below(2) == 0 { return grown }
  "{grown}volume v{parsed.extents()} extents=2 tier={["fast", "middling", "slow"][rng.below(3)]}\n"
}

// Each day is run up to three times, with different input. So is a twin, which only ever gets the
// state that it had that morning.
test "with --redo, every run answers as if the replaced ones had never been made" (seed: u64)
    with scenarios {
  set_time_limit(120s)
  with_tool(() => {
    var rng = random.new(seed), day = helpers.date("2027-03-01"), after = ""
    var text: Text = march_site, twin_state: List<u8>? = none
    for _ in 0..4 {
      (morning_text, morning_state) = (text, twin_state)
      var redo = ""
      for _ in 0..rng.between(1, 3) {
        changed = any_change(edit rng, morning_text)
        write_file("site", changed)
        write_file("reads", "day {day}\ndb 0 300\nbooks {rng.below(6)}-5 {rng.below(9000)}")
        command = "site --reads reads {after} {["", "--done 0", "--done 2"][rng.below(3)]}"
        restore("twin_state", morning_state)
        expected = run_command("{command} --state twin_state --plan twin_plan")
        before = saved()
        expect run_command("{command} {outputs} {redo}") == expected
        if expected.exit_code != 0 {
          expect saved() == before
          continue
        }

        (text, twin_state, redo) = (changed, read_file_bytes("twin_state"), "--redo")
        expect saved() == Saved { state: twin_state, plan: read_file("twin_plan") }
      }

      if redo == "" { continue }
      step = [1, 1, 2, 28][rng.below(4)]
      after = if step > 1 or rng.below(2) == 0 { "--after {day}" } else { "" }
      day = day.plus_days(step) else panic("the date is in range")
    }
  })
}

test "--redo is refused for any day but the last run's" with scenarios {
  with_growing_site(() => {
    for day in ["site --reads mar01", "with_scans --reads mar02"] { run_night(day) }
    expect_refusal(
      "with_scans --redo --reads {each("mar01", "mar03", "mar03 --after 2027-03-01")}",
      "--redo needs reads of the last run's day, 2027-03-02",
    )
    expect_refusal(
      "with_scans --redo --reads mar02 --after 2027-03-02",
      "--after should be the last run's day, 2027-03-01",
    )
  })
}

test "an older version's run can't be redone, but the one after it can" with scenarios {
  with_growing_site(() => {
    write_file("state", older_version_state)
    write_file("wrong", march_site.replace(" tier=fast", "") + "volume scans extents=4")
    expect_refusal(
      "site --reads mar01 --redo",
      "--redo needs the state from before the last run, which an older version didn't keep",
    )
    run_night("wrong --reads mar02 --done 0")
    expect_night("with_scans --reads mar02 --redo", scans_added_row, Tonight {
      exchanges: 2,
      copies: 3,
      seconds: 3,
    })
  })
}

test "whatever fails, --redo leaves the old state, or the new one and its plan" with scenarios {
  with_growing_site(() => {
    nights = ["site --reads mar01", "with_scans --reads mar02"][..each(1, 2)]
    for night in nights { run_night(night) }
    expect_old_state_or_new("{nights[nights.size - 1]} --redo --done 0 --budget 1 {outputs}")
  })
}

test "--redo takes turns with another, or with the next night" with scenarios {
  with_growing_site(() => {
    for day in ["site --reads mar01", "with_scans --reads mar02"] { run_night(day) }
    other = each("mar02 --redo --done 1", "mar03")
    check_concurrent(
      "with_scans --reads mar02 --redo --done 0 {outputs}",
      "with_scans --reads {other} {outputs}",
    )
  })
}

test "--redo corrects a first night's tier=, and a new volume's pin may be dropped" with scenarios {
  freed = "{march_site}volume logs extents=1\n"
  reads = "{march_reads}\nlogs 0 6000"
  with_march_site(() => {
    write_file("wrong", march_site.replace(" tier=fast", ""))
    write_file("pinned", "{freed}pin middling")
    write_file("freed", freed)
    write_file("shrunk", freed.replace("slots=30", "slots=29"))
    for day in [2, 3] { write_file("mar0{day}", "day 2027-03-0{day}\n{reads}") }

    expect_night(
      "wrong --reads mar01",
      "2027-03-01          0         0          1,720   0.0%     0.0% 100.0%          -   9.000   9.000",
      Tonight { exchanges: 3, copies: 3, seconds: 4 },
    )
    expect_night("site --reads mar01 --redo", first_march_row, Tonight {
      exchanges: 2,
      copies: 2,
      seconds: 3,
    })

    expect plan_has("1 56070000 1300000 books 1 slow 1 fast 2")
    expect plan_has("2 15750000 1600000 books 3 slow 3 middling 0")
    expect_night(
      "pinned --reads mar02 --after 2027-03-01",
      "2027-03-02          2         2          7,720  18.4%    81.6%   0.0%      0.344   1.242   2.572",
      Tonight { exchanges: 1, copies: 2, seconds: 1 },
    )
    expect_refusal(
      "freed --reads mar03 --redo",
      "--redo needs reads of the last run's day, 2027-03-02",
    )
    expect_refusal("shrunk --reads mar03", "shrunk: the slow tier's slots can't shrink from 30")

    // The site now starts logs on the slow tier, but the state has it where its pin put it.
    expect_night(
      "freed --reads mar03",
      "2027-03-03          1         2          7,720  22.0%    78.0%   0.0%      0.996   1.192   8.401",
      Tonight { exchanges: 1, copies: 2, seconds: 1 },
    )
    expect plan_has("1 36220800 1000000 books 3 fast 1 middling 0")
    expect plan_has("1 36220800 1000000 logs 0 middling 1 fast 1")
  })
}

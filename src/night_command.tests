// These tests run real nights through the real main. See also site_changes.tests and redo.tests.
import server/scenarios { check_concurrent, read_file, run_command, write_file }
import ./scenes {
  Tonight, expect_night, expect_old_state_or_new, expect_refusal, january_site, outputs, run_night,
  saved, skipped_since, with_growing_site, with_january_site,
}

const first_plan = """
  night_before exchange saving_us cost_us volume extent from from_slot to to_slot
  2027-01-29 1 55945400 2600000 db 1 fast 1 slow 5
  2027-01-29 1 55945400 2600000 books 0 slow 0 fast 1
  2027-01-29 2 13650000 3200000 mail 0 middling 0 slow 0
  2027-01-29 2 13650000 3200000 books 1 slow 1 middling 0

  """.replace(" ", "\t")

test "real nights follow one another, though they're cut short and days are skipped"
    with scenarios {
  after = "--after 2027-01-29"
  with_january_site(() => {
    write_file(
      "pinned",
      january_site.replace("volume books", "pin middling extents=0\nvolume books"),
    )
    write_file("freed", january_site.replace("pin slow", "#").replace("budget 10", "budget 5"))
    write_file("bad", "day 2027-02-21\ndb 0 500\nbooks 3-5 10\n")
    write_file("apr23", "day 2027-04-23\n")
    expect_night(
      "site --reads jan28",
      "2027-01-28          0         0          2,802  17.9%     3.6%  78.5%          -   7.138   7.138",
      Tonight { exchanges: 2, copies: 4, seconds: 6 },
    )
    expect_night(
      "site --reads jan29 --done 3 --budget 1",
      "2027-01-29*         2         3         22,802   6.1%     0.3%  93.6%      4.393   8.434   8.771",
      Tonight { exchanges: 1, copies: 1, seconds: 2 },
    )
    expect_refusal(
      "site --reads jan29",
      "jan29:1: day should be later than the last run's, 2027-01-29",
    )
    expect_refusal(
      "site --reads feb21 --done 2 {after}",
      "--done can be at most 1, the length of the last plan",
    )
    expect_refusal(
      "pinned --reads feb21 {after}",
      "pinned:9: mail extent 0 is now on the slow tier, so it can't be pinned to middling",
    )
    expect_refusal(
      "site --reads bad {after}",
      "bad:3: extents should be a range within 0-4, not 3-5",
    )
    expect_night(
      "site --reads feb21 {after}",
      "2027-02-21          1         1          2,802  50.0%     2.1%  47.9%      4.393   4.393   7.138",
      Tonight { exchanges: 2, copies: 5, seconds: 7 },
    )
    expect_night(
      "freed --reads apr23 --done 0 --after 2027-02-21",
      "2027-04-23          0         0              0      -        -      -      4.393       -       -",
      Tonight { exchanges: 2, copies: 5, seconds: 7 },
    )
  })
}

test "a real night's plan is dated the next day, and is saved even if it's empty" with scenarios {
  with_january_site(() => {
    run_night("site --reads jan28 --done 0")
    expect read_file("plan") == first_plan
    run_night("site --reads jan29 --budget 0")
    expect read_file("plan") == listing.heading
  })
}

test "a state from a backup, or a mistyped year, is refused for skipping days" with scenarios {
  with_growing_site(() => {
    write_file("typo", "day 2072-03-02")
    run_night("site --reads mar01")
    backup = saved().state else panic("the first run saved a state")
    run_night("with_scans --reads mar02")
    write_file("state", backup)
    reads = each("mar03", "typo")
    expect_refusal("with_scans --reads {reads}", "{reads}:1: {skipped_since("2027-03-01")}")
  })
}

test "--after has to be the last run's day, whether or not days are skipped" with scenarios {
  with_growing_site(() => {
    run_night("site --reads mar01")
    command = "with_scans --reads {each("mar02", "mar03")}"
    for wrong in ["2027-02-28", "2027-03-02", "2027-03-03", "2072-03-01"] {
      expect_refusal(
        "{command} --after {wrong}",
        "--after should be the last run's day, 2027-03-01",
      )
    }

    run_night("{command} --after 2027-03-01")
  })
}

test "the calendar's last day has no night to plan" with scenarios {
  with_january_site(() => {
    write_file("last", "day 9999-12-31")
    write_file("eve", "day 9999-12-30")
    for day in ["jan28", "eve --after 2027-01-28"] { run_night("site --reads {day}") }

    expect_refusal("site --reads last", "last:1: day should be before the end of the calendar")
  })
}

test "a real night that can't be saved prints no report, and leaves no state" with scenarios {
  with_january_site(() => {
    unsaved = each("--state nowhere/state --plan plan", "--state state --plan nowhere/plan")
    result = run_command("site --reads jan28 {unsaved}")
    expect result.exit_code == 1 and result.stdout == "" and saved().state is none
  })
}

test "whatever fails, a real night leaves the old state, or the new one and its plan"
    with scenarios {
  with_january_site(() => {
    is_first = each(true, false)
    if not is_first { run_night("site --reads jan28") }
    command = "site --reads {if is_first { "jan28" } else { "jan29 --done 3" }} {outputs}"
    expect_old_state_or_new(command)
  })
}

test "two real nights with one state take turns" with scenarios {
  with_january_site(() => {
    run_night("site --reads jan28")
    later = "site --reads feb21 --done 0 --after {each("2027-01-28", "2027-01-29")}"
    check_concurrent("site --reads jan29 {outputs}", "{later} {outputs}")
  })
}

// A first run has nothing to lock, so the one that fails may still have saved its plan.
test "of two first runs at once, only one makes the state" with scenarios {
  with_january_site(() => {
    write_file("tighter", january_site.replace("budget 10", "budget 4"))
    check_concurrent("site --reads jan28 {outputs}", "tighter --reads jan28 {outputs}", busy: [
      "exists",
    ])
  })
}

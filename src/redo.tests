// These tests replace a real night with --redo, through the real main.
import random
import server/scenarios { check_concurrent, read_file, read_file_bytes, run_command, write_file }
import ./helpers { date, days_after }
import ./main { with_tool }
import ./scenes {
  Saved, Tonight, expect_night, expect_old_state_or_new, expect_refusal, first_march_row,
  full_warning, march_reads, march_site, older_version_state, outputs, plan_has, restore, run_night,
  saved, scans_added_row, skipped_since, with_growing_site, with_march_site, write_full_and_grown,
}
import ./site

// It may gain slots and a volume, which may not fit.
fn any_change(edit rng: random.Rng, text: Str) -> Text {
  parsed = site.parse_without_fitting(text)
  slots = parsed.tiers.fast.slots
  grown = text.replace("fast slots={slots}", "fast slots={slots + rng.below(2)}")
  if rng.below(2) == 0 { return grown }
  "{grown}volume v{parsed.extents()} extents=2 tier={["fast", "middling", "slow"][rng.below(3)]}\n"
}

test "a wrong night is redone, and the nights after it go by the correction" with scenarios {
  right = "{march_site}volume logs extents=1 tier=fast\n"
  reads = "{march_reads}\nlogs 0 700"
  with_march_site(() => {
    write_file("wrong", "{march_site}volume logs extents=1")
    write_file("right", right)
    write_full_and_grown(right, empty_slots: [1, 10, 26])
    for day in [2, 3] { write_file("mar0{day}", "day 2027-03-0{day}\n{reads}") }
    for day in [4, 5] {
      write_file("mar0{day}", "day 2027-03-0{day}\n{reads}\nbooks 0 50000000")
    }

    expect_night("site --reads mar01", first_march_row, Tonight {
      exchanges: 2,
      copies: 2,
      seconds: 3,
    })

    expect_night(
      "wrong --reads mar02",
      "2027-03-02          2         2          2,420  58.7%    12.4%  28.9%      0.344   2.848   7.088",
      Tonight { exchanges: 2, copies: 3, seconds: 3 },
    )
    expect_refusal(
      "right --reads mar03",
      "right: the starting tier of logs, which was slow, can't change between runs",
    )
    expect_night(
      "right --reads mar02 --redo --done 0",
      "2027-03-02          0         0          2,420  50.4%     0.0%  49.6%      6.309   4.513   4.513",
      Tonight { exchanges: 2, copies: 2, seconds: 4 },
    )
    expect_refusal("full --reads mar04", "mar04:1: {skipped_since("2027-03-02")}")
    expect_night(
      "full --reads mar04 --after 2027-03-02",
      "2027-03-04          2         2     50,002,420   0.0%     0.0% 100.0%      0.912   9.000   9.000",
      Tonight { exchanges: 0, copies: 0, seconds: 0 },
      full_warning,
    )
    expect_night(
      "grown --reads mar05",
      "2027-03-05          0         0     50,002,420   0.0%     0.0% 100.0%      8.999   9.000   9.000",
      Tonight { exchanges: 3, copies: 5, seconds: 4 },
    )
    expect read_file("plan") is some(plan)
      and plan.lines()[1].ends_with("books\t0\tslow\t0\tfast\t4")
  })
}

test "--redo corrects a first night's tier=, and a new volume's pin may be dropped" with scenarios {
  freed = "{march_site}volume logs extents=1\n"
  reads = "{march_reads}\nlogs 0 6000"
  with_march_site(() => {
    write_file("wrong", march_site.replace(" tier=fast", ""))
    write_file("pinned", "{freed}pin middling")
    write_file("freed", freed)
    write_file("shrunk", freed.replace("slots=30", "slots=29"))
    for day in [2, 3] { write_file("mar0{day}", "day 2027-03-0{day}\n{reads}") }

    expect_night(
      "wrong --reads mar01",
      "2027-03-01          0         0          1,720   0.0%     0.0% 100.0%          -   9.000   9.000",
      Tonight { exchanges: 3, copies: 3, seconds: 4 },
    )
    expect_night("site --reads mar01 --redo", first_march_row, Tonight {
      exchanges: 2,
      copies: 2,
      seconds: 3,
    })

    expect plan_has("1 56070000 1300000 books 1 slow 1 fast 2")
    expect plan_has("2 15750000 1600000 books 3 slow 3 middling 0")
    expect_night(
      "pinned --reads mar02 --after 2027-03-01",
      "2027-03-02          2         2          7,720  18.4%    81.6%   0.0%      0.344   1.242   2.572",
      Tonight { exchanges: 1, copies: 2, seconds: 1 },
    )
    expect_refusal(
      "freed --reads mar03 --redo",
      "--redo needs reads of the last run's day, 2027-03-02",
    )
    expect_refusal("shrunk --reads mar03", "shrunk: the slow tier's slots can't shrink from 30")

    // The site now starts logs on the slow tier, but the state has it where its pin put it.
    expect_night(
      "freed --reads mar03",
      "2027-03-03          1         2          7,720  22.0%    78.0%   0.0%      0.996   1.192   8.401",
      Tonight { exchanges: 1, copies: 2, seconds: 1 },
    )
    expect plan_has("1 36220800 1000000 books 3 fast 1 middling 0")
    expect plan_has("1 36220800 1000000 logs 0 middling 1 fast 1")
  })
}

// Each day is run up to three times, with different input. So is a twin, which only ever gets the
// state that it had that morning.
test "with --redo, every run answers as if the replaced ones had never been made" (seed: u64)
    with scenarios {
  set_time_limit(120s)
  with_tool(() => {
    var rng = random.new(seed), day = date("2027-03-01"), after = ""
    var text: Text = march_site, twin_state: List<u8>? = none
    for _ in 0..4 {
      (morning_text, morning_state) = (text, twin_state)
      var redo = ""
      for _ in 0..rng.between(1, 3) {
        changed = any_change(edit rng, morning_text)
        write_file("site", changed)
        write_file("reads", "day {day}\ndb 0 300\nbooks {rng.below(6)}-5 {rng.below(9000)}")
        command = "site --reads reads {after} {["", "--done 0", "--done 2"][rng.below(3)]}"
        restore("twin_state", morning_state)
        expected = run_command("{command} --state twin_state --plan twin_plan")
        before = saved()
        expect run_command("{command} {outputs} {redo}") == expected
        if expected.exit_code != 0 {
          expect saved() == before
          continue
        }

        (text, twin_state, redo) = (changed, read_file_bytes("twin_state"), "--redo")
        expect saved() == Saved { state: twin_state, plan: read_file("twin_plan") }
      }

      if redo == "" { continue }
      step = [1, 1, 2, 28][rng.below(4)]
      after = if step > 1 or rng.below(2) == 0 { "--after {day}" } else { "" }
      day = days_after(day, step)
    }
  })
}

test "--redo is refused for any day but the last run's" with scenarios {
  with_growing_site(() => {
    for day in ["site --reads mar01", "with_scans --reads mar02"] { run_night(day) }
    expect_refusal(
      "with_scans --redo --reads {each("mar01", "mar03", "mar03 --after 2027-03-01")}",
      "--redo needs reads of the last run's day, 2027-03-02",
    )
    expect_refusal(
      "with_scans --redo --reads mar02 --after 2027-03-02",
      "--after should be the last run's day, 2027-03-01",
    )
  })
}

test "an older version's run can't be redone, but the one after it can" with scenarios {
  with_growing_site(() => {
    write_file("state", older_version_state)
    write_file("wrong", march_site.replace(" tier=fast", "") + "volume scans extents=4")
    expect_refusal(
      "site --reads mar01 --redo",
      "--redo needs the state from before the last run, which an older version didn't keep",
    )
    run_night("wrong --reads mar02 --done 0")
    expect_night("with_scans --reads mar02 --redo", scans_added_row, Tonight {
      exchanges: 2,
      copies: 3,
      seconds: 3,
    })
  })
}

test "whatever fails, --redo leaves the old state, or the new one and its plan" with scenarios {
  with_growing_site(() => {
    nights = ["site --reads mar01", "with_scans --reads mar02"][..each(1, 2)]
    for night in nights { run_night(night) }
    expect_old_state_or_new("{nights[nights.size - 1]} --redo --done 0 --budget 1 {outputs}")
  })
}

test "--redo takes turns with another, or with the next night" with scenarios {
  with_growing_site(() => {
    for day in ["site --reads mar01", "with_scans --reads mar02"] { run_night(day) }
    other = each("mar02 --redo --done 1", "mar03")
    check_concurrent(
      "with_scans --reads mar02 --redo --done 0 {outputs}",
      "with_scans --reads {other} {outputs}",
    )
  })
}

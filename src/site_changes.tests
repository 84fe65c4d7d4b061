// These tests change a site between real nights, through the real main.
import server/scenarios { read_file, run_command, write_file }
import ./listing
import ./main { with_tool }
import ./scenes {
  Tonight, expect_night, expect_old_state_or_new, expect_refusal, first_march_row, full_warning,
  january_site, march_reads, march_site, older_version_state, outputs, plan_has, run_night, saved,
  scans_added_row, scans_volume, with_growing_site, with_january_site, with_march_site,
  write_full_and_grown,
}
import ./state_file { StateFile }

const scans_kept_row =
  "2027-03-03          2         3          1,720  98.8%     1.2%   0.0%      0.904   0.116   6.309"

fn decoded_state() -> StateFile {
  StateFile.decode(saved().state else panic("a run has succeeded"))
}

test "a site keeps its shape, and only its first starting layout has to fit" with scenarios {
  volumes = "the volumes' names, sizes and order"
  (db, mail) = ("volume db extents=2 tier=fast", "volume mail extents=2 tier=middling")
  (changed, what) = each([
    ("month_end 4\n{january_site}", "month_end"),
    (january_site.replace("mail", "post"), volumes),
    (january_site.replace("extents=5", "extents=6"), volumes),
    (january_site.replace(mail, "").replace(db, "{mail}\n{db}"), volumes),
    (january_site.replace(db, "volume new extents=1\n{db}"), volumes),
    (january_site.replace("books", "novels") + "\nvolume new extents=1", volumes),
    (january_site.replace("extents=5", "extents=6") + "\nvolume new extents=1", volumes),
  ])

  with_january_site(() => {
    write_file("changed", changed)
    write_file("crowded", january_site.replace("tier=middling", "tier=fast"))
    write_file("quiet", "day 2027-01-29")
    expect_refusal(
      "crowded --reads jan28",
      "crowded: 4 extents start on the fast tier, which has 2 slots",
    )
    run_night("site --reads jan28")
    expect_refusal("changed --reads quiet", "changed: {what} can't change between runs")

    // books 0 is now on the fast tier, but couldn't have started there beside db.
    write_file("pinned", "{january_site}\npin fast extents=0")
    later = run_command("pinned --reads feb21 --after 2027-01-28 {outputs}")
    expect later.stdout.contains(" 4.279\n")
  })
}

test "a volume's tier= can't be corrected a day late" with scenarios {
  with_growing_site(() => {
    write_file("corrected", "{march_site}volume scans extents=3 tier=middling")
    write_file("spelled", "{march_site}volume scans extents=3 tier=slow")
    run_night("site --reads mar01")
    run_night("with_scans --reads mar02")
    expect_refusal(
      "corrected --reads mar03",
      "corrected: the starting tier of scans, which was slow, can't change between runs",
    )
    expect_night("spelled --reads mar03", scans_kept_row, Tonight {
      exchanges: 1,
      copies: 2,
      seconds: 1,
    })
  })
}

test "a site gains volumes after its others, and keeps those of a run that succeeded"
    with scenarios {
  unchangeable = "the volumes' names, sizes and order can't change between runs"
  mail = "volume mail extents=2 tier=middling\n"
  vault = "volume vault extents=2\npin slow extents=0"
  late = "{march_reads}\nscans 1 1000\nvault 0 8000"
  with_growing_site(() => {
    write_file("middle", march_site + mail + scans_volume)
    write_file("with_vault", march_site + scans_volume + mail + vault)
    write_file("bad", "day 2027-03-03\nmail 0-1 70\nvault 2 5")
    write_file("mar29", "day 2027-03-29\n{late}\nmail 0 9000\nvault 1 600")
    write_file("mar30", "day 2027-03-30\n{late}\nmail 0 7000\nvault 1 650")

    expect_night("site --reads mar01", first_march_row, Tonight {
      exchanges: 2,
      copies: 2,
      seconds: 3,
    })

    expect_night("with_scans --reads mar02", scans_added_row, Tonight {
      exchanges: 2,
      copies: 3,
      seconds: 3,
    })

    expect plan_has("scans 1 slow 3") and plan_has("db 1 fast 1 middling 2")
    expect_refusal("site --reads mar03", "site: {unchangeable}")
    expect_refusal("middle --reads mar03", "middle: {unchangeable}")
    expect_refusal("with_vault --reads bad", "bad:3: extents should be a range within 0-1, not 2")
    expect_night("with_scans --reads mar03", scans_kept_row, Tonight {
      exchanges: 1,
      copies: 2,
      seconds: 1,
    })

    expect_night(
      "with_vault --reads mar29 --after 2027-03-03",
      "2027-03-29*         1         2         20,320  11.8%    45.9%  42.3%      0.285   4.509   5.450",
      Tonight { exchanges: 2, copies: 3, seconds: 3 },
    )
    expect plan_has("mail 0 middling 1") and plan_has("vault 1 slow 7")
    expect_night(
      "with_vault --reads mar30",
      "2027-03-30*         2         3         18,370  48.4%     8.0%  43.5%      3.647   4.088   5.890",
      Tonight { exchanges: 0, copies: 0, seconds: 0 },
    )
  })
}

// The first plan copies one extent from slow to fast, and then one from slow to middling.
test "a new volume has to fit beside the copies that were really made" with scenarios {
  (volume, fitting, crowding, needed) = each([
    ("extents=26", 2, 1, "26 slots on the slow tier, which has 25 empty"),
    ("extents=2 tier=fast", 0, 1, "2 slots on the fast tier, which has 1 empty"),
  ])

  with_march_site(() => {
    write_file("grown", "{march_site}volume new {volume}")
    run_night("site --reads mar01")
    command = "grown --reads mar03 --after 2027-03-01"
    expect_refusal("{command} --done {crowding}", "grown: new volumes need {needed}")
    run_night("{command} --done {fitting}")
  })
}

test "whatever fails, a volume is added with its whole plan or not at all" with scenarios {
  with_growing_site(() => {
    run_night("site --reads mar01")
    expect_old_state_or_new("with_scans --reads mar02 {outputs}")
  })
}

test "a full site is warned of, and moves again once a tier has grown" with scenarios {
  with_march_site(() => {
    write_full_and_grown(march_site, empty_slots: [1, 11, 26])
    write_file("busy", "day 2027-03-02\nbooks 0 50000000")
    write_file("mar04", "day 2027-03-04")
    run_night("site --reads mar01")
    result = run_command("full --reads busy {outputs}")
    expect result.exit_code == 0 and result.stderr == full_warning
    expect read_file("plan") == listing.heading
    expect run_command("grown --reads mar03 {outputs}").stderr == ""
    expect plan_has("books 0 slow 0 fast 4")
    expect_refusal("full --reads mar04", "full: the fast tier's slots can't shrink from 6")
  })
}

test "a night warns just when no tier has an empty slot, and one more on any tier ends that"
    with scenarios {
  empty = [each(0, 1), each(0, 1), each(0, 1, 4_294_967_294)]
  with_tool(() => {
    for i, room in [[0, 0, 0], empty] {
      var text = "start 2027-03-01\nbudget 3\n"
      for k, tier in ["fast", "middling", "slow"] {
        text.add("tier {tier} slots={1 + room[k]} read_us={k + 1} copy_us=1\n")
        text.add("volume on_{tier} extents=1 tier={tier}\n")
      }

      write_file("site", text)
      write_file("reads", "day 2027-03-0{i + 1}\non_slow 0 900")
      result = run_command("site --reads reads {outputs}")
      is_full = room == [0, 0, 0]
      expect result.exit_code == 0 and result.stderr == if is_full { full_warning } else { "" }
      expect plan_has("on_slow 0 slow 0 fast") == not is_full
      expect run_command("site --days 2").stderr == ""
    }
  })
}

test "a state from before volumes could be added still works, and can gain one" with scenarios {
  with_growing_site(() => {
    command =
      each("site --reads mar03 --after 2027-03-01 {outputs}", "with_scans --reads mar02 {outputs}")
    run_night("site --reads mar01")
    expected = run_command(command)
    (latest, plan) = (decoded_state().latest, read_file("plan"))
    write_file("state", older_version_state)
    expect run_command(command) == expected and expected.exit_code == 0
    earlier = StateFile.decode(older_version_state).latest
    expect decoded_state() == StateFile { latest, earlier: :kept(earlier) }
    expect read_file("plan") == plan
  })
}

test "an older version's state takes its starting tiers from its next successful run"
    with scenarios {
  with_march_site(() => {
    write_file("state", older_version_state)
    write_file("failed", march_site.replace("extents=6", "extents=6 tier=middling"))
    write_file("crowded", march_site.replace("extents=6", "extents=6 tier=fast"))
    write_file("one", "day 2027-03-02\nbooks 0 1")
    expect run_command("failed --reads one --done 3 {outputs}").exit_code == 2
    expect run_command("crowded --reads one {outputs}").stdout.contains(" 9.000   0.100\n")
    expect_refusal(
      "site --reads mar03",
      "site: the starting tier of books, which was fast, can't change between runs",
    )
  })
}

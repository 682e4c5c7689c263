import ./run_list { listing }
import ./search
import ./survey { Run }

const gib = 1 << 30

fn report_on(survey: Survey, target: Int, shows_all: Bool = false) -> Text {
  report(survey, target, search.offer(survey, target, count: 2, steps: 1_000_000), shows_all)
}

test "each plan says what it frees, and why its runs free nothing alone" {
  survey = Survey {
    runs: [
      Run { name: "case-41", stay_reason: :protected("runs/case-41") },
      Run { name: "gale a", cost: 2 },
      Run { name: "gale-b", cost: 3 },
      Run { name: "spill", cost: 9 },
      Run { name: "trial", cost: 1 },
    ],
    groups: [
      Group { holders: [3], bytes: 50 * gib },
      Group { holders: [1, 2], bytes: 40 * gib, files: 3, example: "gale a/winds.nc" },
      Group { holders: [0, 2, 4], bytes: 20 * gib, example: "case-41/tides.nc" },
      Group { holders: [1], is_linked_elsewhere: true, bytes: 5 * gib, example: "gale a/coast.nc" },
      Group { holders: [1], bytes: 4096 },
    ],
  }

  expect report_on(survey, 40 * gib) == """
    Found 5 runs, holding 115.0 GiB. At most 90.0 GiB can be freed, and the target is 40.0 GiB.

    Runs that stay:
      case-41  runs/case-41 is protected

    Removing one of these alone would free next to nothing:
      gale-b    frees 0 B of 60.0 GiB      40.0 GiB is also held by 'gale a': 'gale a/winds.nc' and 2 other files
      'gale a'  frees 4.0 KiB of 45.0 GiB  40.0 GiB is also held by gale-b: 'gale a/winds.nc' and 2 other files
      trial     frees 0 B of 20.0 GiB      20.0 GiB is also held by case-41 (stays), gale-b: case-41/tides.nc

    Plan 1: remove 2 runs at a cost of 5, to free 40.0 GiB (42,949,677,056 bytes)
      Run       Cost     Holds  Frees alone
      'gale a'     2  45.0 GiB      4.0 KiB
      gale-b       3  60.0 GiB          0 B
      40.0 GiB only comes back in combination:
        40.0 GiB  held by 'gale a', gale-b: 'gale a/winds.nc' and 2 other files
      25.0 GiB of what these runs hold stays on the disk:
        20.0 GiB  also held by case-41 (stays), trial: case-41/tides.nc
         5.0 GiB  also linked from outside the runs: 'gale a/coast.nc'

    Plan 2: remove 1 run at a cost of 9, to free 50.0 GiB (53,687,091,200 bytes)
      Run    Cost     Holds  Frees alone
      spill     9  50.0 GiB     50.0 GiB

    No plan costs less than plan 1. Nothing was deleted.

    """
}

test "a search that was cut short doesn't promise the cheapest plan" {
  survey = Survey { runs: [Run { name: "a" }], groups: [Group { holders: [0], bytes: gib }] }
  text = report(survey, gib, search.offer(survey, gib, count: 1, steps: 0), shows_all: false)
  expect text.ends_with("so a cheaper plan may exist. Nothing was deleted.\n")
  expect not text.contains("No plan costs less")
}

test "long explanations are cut short unless all is asked for, but a plan's runs never are" {
  survey = Survey {
    runs: List.filled_by(8, run => Run { name: "r{run}" }),
    groups: [Group { holders: List.filled_by(8, run => run), bytes: gib, example: "r0/winds" }],
  }

  short = report_on(survey, gib)
  expect short.count(" frees 0 B ") == 5 and short.contains("  and 3 more (--all lists them)\n")
  expect short.contains("held by r0, r1, r2, r3, r4 and 3 more: r0/winds")
  expect short.count("1  1.0 GiB          0 B\n") == 8

  long = report_on(survey, gib, shows_all: true)
  expect long.count(" frees 0 B ") == 8 and not long.contains("more")
}

test "the warnings about protection come after every other caution" {
  survey = Survey {
    runs: [Run { name: "a" }],
    groups: [Group { holders: [0], bytes: gib }],
    block_sharing: "zfs",
    protection_warnings: ["case kept changing"],
  }

  expect report_on(survey, gib).ends_with("""
    and the survey can't see those.

    A plan may break something that a protected folder uses:
      case kept changing

    No plan costs less than plan 1. Nothing was deleted.

    """)
}

// The report on a list of these runs.
fn check_of(survey: Survey, runs: [Size], target: Int, shows_all: Bool = false) -> Text {
  check = Check.of(survey, listing(survey, runs), target)
  report_on_list(
    survey,
    target,
    check,
    check.top_ups(survey, count: 2, steps: 1_000_000),
    shows_all,
  )
}

test "the runs to spare stop at five unless all are asked for" {
  survey = Survey {
    runs: List.filled_by(7, run => Run { name: "r{run}", cost: 9 + run / 2 }),
    groups: List.filled_by(7, run => Group { holders: [run], bytes: gib }),
    block_sharing: "zfs",
  }

  expect check_of(survey, [6, 5, 4, 3, 2, 1, 0], gib).ends_with("""
    You could spare any one of these:
      r6  saves 12
      r4  saves 11
      r5  saves 11
      r2  saves 10
      r3  saves 10
      and 2 more (--all lists them)

    This disk is zfs. Space that a snapshot or a reflink copy also uses won't come back, and the survey can't see those.

    The list passes. Nothing was deleted.

    """)
  expect check_of(survey, [6, 5, 4, 3, 2, 1, 0], gib, shows_all: true)
    .contains("  r3  saves 10\n  r0  saves 9\n  r1  saves 9\n\n")
}

test "a top-up is explained as if the listed runs were gone" {
  survey = Survey {
    runs: [
      Run { name: "a", cost: 1 },
      Run { name: "b", cost: 2 },
      Run { name: "c", cost: 4 },
      Run { name: "case", stay_reason: :protected("runs/case") },
    ],
    groups: [
      Group { holders: [1, 2], bytes: 30 * gib, example: "b/winds" },
      Group { holders: [0, 1, 2], bytes: 20 * gib, files: 2, example: "a/tides" },
      Group { holders: [0, 1], bytes: 8 * gib, example: "a/tracks" },
      Group { holders: [0, 2, 3], bytes: 4 * gib, example: "a/coast" },
      Group { holders: [0], is_linked_elsewhere: true, bytes: 2 * gib, example: "a/chart" },
      Group { holders: [0], bytes: gib },
    ],
  }

  expect check_of(survey, [0], 50 * gib) == """
    Found 4 runs, holding 65.0 GiB. At most 59.0 GiB can be freed, and the target is 50.0 GiB.

    Your list: remove 1 run at a cost of 1, to free 1.0 GiB (1,073,741,824 bytes)
      Run  Cost     Holds  Frees alone
      a       1  35.0 GiB      1.0 GiB
      34.0 GiB of what these runs hold stays on the disk:
        20.0 GiB  also held by b, c: a/tides and 1 other file
         8.0 GiB  also held by b: a/tracks
         4.0 GiB  also held by case (stays), c: a/coast
         2.0 GiB  also linked from outside the runs: a/chart

    Top-up 1: remove 2 runs at a cost of 6, to free 58.0 GiB (62,277,025,792 bytes)
      Run  Cost     Holds  Frees alone
      b       2  58.0 GiB      8.0 GiB
      c       4  54.0 GiB          0 B
      50.0 GiB only comes back in combination:
        50.0 GiB  held by b, c: b/winds and 2 other files
      4.0 GiB of what these runs hold stays on the disk:
        4.0 GiB  also held by case (stays): a/coast

    The list fails. It's 49.0 GiB (52,613,349,376 bytes) short. No top-up costs less than top-up 1. Nothing was deleted.

    """
}

test "a search for top-ups that was cut short says so" {
  survey = Survey {
    runs: List.filled_by(3, run => Run { name: "r{run}" }),
    groups: [Group { holders: [0, 1], bytes: 2 }, Group { holders: [2], bytes: 1 }],
  }

  check = Check.of(survey, listing(survey, [0]), target: 2)
  top_ups = check.top_ups(survey, count: 1, steps: 0) else panic("the list is short")
  gave_up = TopUps { ..top_ups, offer: Offer { ..top_ups.offer, has_given_up: true } }
  expect report_on_list(survey, 2, check, gave_up, shows_all: false).ends_with("""
    The search gave up on finding more plans, so there may be others.

    The list fails. It's 2 B (2 bytes) short. There were too many combinations to try them all, so a cheaper top-up may exist. Nothing was deleted.

    """)
}

test "a line that's too long to be a name doesn't pad all the others" {
  survey = Survey { runs: [], groups: [] }
  (width, padding) = each((1023, 1021), (1024, 0))
  long = "x".repeat(width)
  check = Check.of(survey, run_list.read(survey.runs, "zz\n{long}"), target: 1)
  top_ups = check.top_ups(survey, count: 1, steps: 0)
  expect report_on_list(survey, 1, check, top_ups, shows_all: false)
    .contains("\n  zz{" ".repeat(padding)}  it isn't a run\n  {long}  it isn't a run\n")
}

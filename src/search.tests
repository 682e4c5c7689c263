import random
import ./check { Check }
import ./ledger { Group }
import ./report
import ./run_list { listing }
import ./survey { Run }

const plenty = 100_000_000

fn survey_of(costs: [Size], groups: [(List<Size>, Size)]) -> Survey {
  Survey {
    runs: costs.map(cost => Run { name: "run", cost }),
    groups: groups.map(((holders, bytes)) => Group { holders, bytes }),
  }
}

test "a pair that frees nothing alone beats a run that looks better" {
  survey = survey_of([1, 1, 5], [([0, 1], 100), ([2], 100)])
  expect offer(survey, 100, 1, plenty).plans[0].runs == [0, 1]
}

test "there's no plan for a target that's out of reach" {
  expect offer(survey_of([1, 1], [([0, 1], 100)]), 101, 1, plenty).plans.is_empty()
  expect offer(survey_of([], []), 1, 1, plenty).plans.is_empty()
}

test "one byte decides, even among petabytes" {
  huge = 1 << 55
  survey = survey_of([1, 1 << 50, (1 << 50) + 1], [([0], huge), ([1], 1), ([2], 2)])
  expect offer(survey, huge + 1, 1, plenty).plans[0].runs == [0, 1]
  expect offer(survey, huge + 2, 1, plenty).plans[0].runs == [0, 2]
}

// Up to nine runs, with ties, free runs, empty files and sizes of every scale.
fn small_survey(edit rng: random.Rng) -> Survey {
  var survey = Survey { runs: [], groups: [] }
  max_cost = 1 << rng.below(8)
  for _ in 0..rng.between(1, 9) {
    var run = Run { name: "run", cost: rng.below(max_cost + 1) }
    if rng.chance(0.1) { run.stay_reason = :unreadable("run", :denied) }
    survey.runs.push(run)
  }

  scales = rng.between(1, 40)
  for _ in 0..rng.below(20) {
    var holders: List<Size> = List.filled_by(rng.between(1, 4), _ => rng.below(survey.runs.size))
    holders.sort()
    holders.dedup()
    bytes = rng.below(4 << rng.below(scales))
    survey.groups.push(Group { holders, bytes, is_linked_elsewhere: rng.chance(0.1) })
  }

  survey
}

// The model, which tries every set of runs.
fn reaches(survey: Survey, runs: [Size], target: Int) -> Bool {
  var freed = 0
  for group in survey.groups {
    if not group.is_linked_elsewhere and group.holders.all(run => runs.has(run)) {
      freed += group.bytes
    }
  }

  freed >= target and runs.all(run => survey.runs[run].stay_reason is none)
}

// `gone` has the runs that are removed in any case.
fn plans_with_nothing_to_spare(survey: Survey, target: Int, gone: [Size] = []) -> List<List<Size>> {
  var sets: List<List<Size>> = [[]]
  for run in 0..survey.runs.size { sets += sets.map(runs => runs + [run]) }
  sets.filter(runs => {
    reaches(survey, runs + gone, target)
      and not runs.any(spared => reaches(survey, runs.filter(run => run != spared) + gone, target))
  })
}

fn cost_of(survey: Survey, runs: [Size]) -> Int { runs.sum(run => survey.runs[run].cost) }

test "the first plan is the cheapest of all" {
  var rng = random.new(1)
  for _ in 0..1500 {
    survey = small_survey(edit rng)
    target = 1 + rng.below(1 + survey.groups.sum(group => group.bytes))
    possible = plans_with_nothing_to_spare(survey, target)
    found = offer(survey, target, 1, plenty)
    expect found.is_cheapest_certain
    expect found.plans.first()?.cost == possible.map(runs => cost_of(survey, runs)).min()
    expect found.plans.all(plan => possible.has(plan.runs))
  }
}

test "it's still the cheapest when costs and sizes are too close for floats to tell apart" {
  var rng = random.new(4)
  for _ in 0..500 {
    var survey = small_survey(edit rng)
    for edit run in survey.runs { run.cost = (1 << 55) + rng.below(4) }
    for edit group in survey.groups { group.bytes = (1 << 51) + rng.below(4) }
    target = (rng.between(1, 8) << 51) + rng.below(12)
    possible = plans_with_nothing_to_spare(survey, target)
    found = offer(survey, target, 1, plenty)
    expect found.is_cheapest_certain
    expect found.plans.first()?.cost == possible.map(runs => cost_of(survey, runs)).min()
  }
}

// Whether `runs` leaves at least this many quarters of each earlier plan, and one run at the least.
fn differs(runs: [Size], earlier: [List<Size>], quarters: Int) -> Bool {
  earlier.all(plan => 4 * plan.count(run => not runs.has(run)) >= max(quarters * plan.size, 1))
}

test "each further plan is the cheapest that differs enough from those before it" {
  var rng = random.new(3)
  for _ in 0..800 {
    survey = small_survey(edit rng)
    target = 1 + rng.below(1 + survey.groups.sum(group => group.bytes))
    possible = plans_with_nothing_to_spare(survey, target)
    var earlier = List<List<Size>>()
    for count in 1..=4 {
      plans = offer(survey, target, count, plenty).plans
      expect plans.size == min(count, possible.size) and plans.map(plan => plan.cost).is_sorted()
      added = plans.first_where(plan => not earlier.has(plan.runs)) else break

      var choices = possible.filter(runs => differs(runs, earlier, quarters: 1))
      if choices.is_empty() {
        choices = possible.filter(runs => differs(runs, earlier, quarters: 0))
      }

      expect choices.has(added.runs)
      expect added.cost == choices.map(runs => cost_of(survey, runs)).min()
      earlier.push(added.runs)
    }
  }
}

// Runs that share nothing, and hold a byte each. Run n costs n.
fn separate_runs(count: Size) -> Survey {
  survey_of(List.filled_by(count, run => run), List.filled_by(count, run => ([run], 1)))
}

test "large plans differ by a quarter of their runs, or by one if that's all that can be done" {
  plans = offer(separate_runs(200), target: 40, count: 3, steps: 10_000_000).plans
  expect plans.map(plan => plan.runs.count(run => not plans[0].runs.has(run))) == [0, 10, 10]
  expect plans[2].runs.count(run => not plans[1].runs.has(run)) >= 10

  tight = offer(separate_runs(200), target: 199, count: 3, steps: 10_000_000).plans
  expect tight.map(plan => 19_900 - plan.cost) == [199, 198, 197]
}

test "each pair of three runs gets its plan, though there's no time to branch on all the rest" {
  family: List<Size> = List.filled_by(200, run => 3 + run)
  survey = survey_of(List.filled(203, 1), [([0], 10), ([1], 10), ([2], 10), (family, 100)])
  plans = offer(survey, target: 120, count: 3, steps: 100_000).plans
  expect plans.map(plan => plan.runs.filter(run => run < 3)).sorted() == [[0, 1], [0, 2], [1, 2]]
}

test "a target within reach gets a plan, even with no time to search" {
  var rng = random.new(2)
  for _ in 0..500 {
    survey = small_survey(edit rng)
    target = 1 + rng.below(1 + survey.groups.sum(group => group.bytes))
    possible = plans_with_nothing_to_spare(survey, target)
    found = offer(survey, target, count: 3, steps: 0)
    expect found.plans.is_empty() == possible.is_empty()
    expect found.plans.all(plan => possible.has(plan.runs))
    expect found.is_cheapest_certain == possible.is_empty()
  }
}

test "however short the search, the report has the plans asked for or says that there may be more" {
  var rng = random.new(5)
  for _ in 0..1500 {
    survey = small_survey(edit rng)
    target = 1 + rng.below(1 + survey.groups.sum(group => group.bytes))
    possible = plans_with_nothing_to_spare(survey, target)
    count = rng.between(1, 6)
    steps = if rng.chance(0.1) { plenty } else { rng.below(4000) }
    found = offer(survey, target, count, steps)
    if report.report(survey, target, found, shows_all: false).contains("there may be others") {
      expect 0 < found.plans.size < count and steps < plenty
    } else {
      expect found.plans.size == min(count, possible.size)
    }
  }
}

test "a list is judged as the model judges it, and its top-ups are the cheapest with none to spare" {
  var rng = random.new(6)
  for _ in 0..1000 {
    survey = small_survey(edit rng)
    target = 1 + rng.below(1 + survey.groups.sum(group => group.bytes))
    listed: List<Size> = List.filled_by(rng.below(6), _ => rng.below(survey.runs.size))
    check = Check.of(survey, listing(survey, listed), target)
    expect check.passes() == reaches(survey, listed, target)

    gone = Set.of(listed).keys().filter(run => survey.runs[run].stay_reason is none).sorted()
    expect check.runs == gone
      and check.spare.sorted()
        == gone.filter(spared => reaches(survey, gone.filter(run => run != spared), target))

    count = rng.between(1, 4)
    top_ups = check.top_ups(survey, count, plenty)
    expect (top_ups is none) == reaches(survey, gone, target)
    plans = top_ups?.offer.plans else continue
    possible = plans_with_nothing_to_spare(survey, target, gone)
    expect Set.of(plans.map(plan => plan.runs)).size == plans.size
    expect plans.size == min(count, possible.size)
    expect plans.first()?.cost == possible.map(runs => cost_of(survey, runs)).min()
    for plan in plans {
      expect possible.has(plan.runs)
      expect reaches(survey, gone + plan.runs, check.freed + plan.freed)
      expect not reaches(survey, gone + plan.runs, check.freed + plan.freed + 1)
    }
  }
}

// Families of runs that each share one input. That's simple enough to be solved exactly at any
// size.
data Family { input: Size, members: List<Member> }
data Member { cost: Size, output: Size }

fn families_survey(families: [Family]) -> Survey {
  var survey = Survey { runs: [], groups: [] }
  for family in families {
    holders: List<Size> = List.filled_by(family.members.size, at => survey.runs.size + at)
    survey.groups.push(Group { holders, bytes: family.input })
    for member in family.members {
      survey.groups.push(Group { holders: [survey.runs.size], bytes: member.output })
      survey.runs.push(Run { name: "run", cost: member.cost })
    }
  }

  survey
}

fn least_cost(families: [Family], target: Int) -> Int {
  // The most that can be freed for each cost, from the families so far.
  var most = List.filled(1 + families.sum(family => family.members.sum(member => member.cost)), 0)
  for family in families {
    before = copy most
    for member in family.members {
      for cost in reverse member.cost..most.size {
        most[cost] = max(most[cost], most[cost - member.cost] + member.output)
      }
    }

    all_cost = family.members.sum(member => member.cost)
    all_bytes = family.input + family.members.sum(member => member.output)
    for cost in all_cost..most.size {
      most[cost] = max(most[cost], before[cost - all_cost] + all_bytes)
    }
  }

  most.find_where(bytes => bytes >= target) else panic("the target is within reach")
}

test "among hundreds of runs, the first plan is within 1% of the cheapest" {
  set_time_limit(120s)
  var rng = random.new(each(0..4))
  families = List.filled_by(60, _ => {
    members = List.filled_by(rng.between(1, 12), _ => Member {
      cost: rng.between(1, 10),
      output: rng.below(2000),
    })

    Family { input: members.size * rng.between(2000, 9000), members }
  })

  survey = families_survey(families)
  target = survey.groups.sum(group => group.bytes) / each(2, 10)
  expect offer(survey, target, 1, usual_steps).plans[0].cost * 100
    <= least_cost(families, target) * 101
}

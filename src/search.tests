import random
import ./ledger { Group }
import ./survey { Run }

const plenty = 100_000_000

fn survey_of(costs: [Size], groups: [(List<Size>, Size)]) -> Survey {
  Survey {
    runs: costs.map(cost => Run { name: "run", cost }),
    groups: groups.map(((holders, bytes)) => Group { holders, bytes }),
  }
}

test "a pair that frees nothing alone beats a run that looks better" {
  survey = survey_of([1, 1, 5], [([0, 1], 100), ([2], 100)])
  expect offer(survey, 100, plenty).plans[0].runs == [0, 1]
}

test "there's no plan for a target that's out of reach" {
  expect offer(survey_of([1, 1], [([0, 1], 100)]), 101, plenty).plans.is_empty()
  expect offer(survey_of([], []), 1, plenty).plans.is_empty()
}

test "one byte decides, even among petabytes" {
  huge = 1 << 55
  survey = survey_of([1, 1 << 50, (1 << 50) + 1], [([0], huge), ([1], 1), ([2], 2)])
  expect offer(survey, huge + 1, plenty).plans[0].runs == [0, 1]
  expect offer(survey, huge + 2, plenty).plans[0].runs == [0, 2]
}

// Up to nine runs, with ties, free runs, empty files and sizes of every scale.
fn small_survey(edit rng: random.Rng) -> Survey {
  var survey = Survey { runs: [], groups: [] }
  max_cost = 1 << rng.below(8)
  for _ in 0..rng.between(1, 9) {
    var run = Run { name: "run", cost: rng.below(max_cost + 1) }
    if rng.chance(0.1) { run.hold = :unreadable("run", :denied) }
    survey.runs.push(run)
  }

  scales = rng.between(1, 40)
  for _ in 0..rng.below(20) {
    var holders: List<Size> = List.filled_by(rng.between(1, 4), _ => rng.below(survey.runs.size))
    holders.sort()
    holders.dedup()
    bytes = rng.below(4 << rng.below(scales))
    survey.groups.push(Group { holders, bytes, is_linked_elsewhere: rng.chance(0.1) })
  }

  survey
}

// The model, which tries every set of runs.
fn reaches(survey: Survey, runs: [Size], target: Int) -> Bool {
  var freed = 0
  for group in survey.groups {
    if not group.is_linked_elsewhere and group.holders.all(run => runs.has(run)) {
      freed += group.bytes
    }
  }

  freed >= target and runs.all(run => survey.runs[run].hold is none)
}

fn plans_with_nothing_to_spare(survey: Survey, target: Int) -> List<List<Size>> {
  var sets: List<List<Size>> = [[]]
  for run in 0..survey.runs.size { sets += sets.map(runs => runs + [run]) }
  sets.filter(runs => {
    reaches(survey, runs, target)
      and not runs.any(spared => reaches(survey, runs.filter(run => run != spared), target))
  })
}

fn cost_of(survey: Survey, runs: [Size]) -> Int { runs.sum(run => survey.runs[run].cost) }

test "the first plan is the cheapest of all" {
  var rng = random.new(1)
  for _ in 0..1500 {
    survey = small_survey(edit rng)
    target = 1 + rng.below(1 + survey.groups.sum(group => group.bytes))
    possible = plans_with_nothing_to_spare(survey, target)
    found = offer(survey, target, plenty)
    expect found.is_cheapest_certain
    expect found.plans.first()?.cost == possible.map(runs => cost_of(survey, runs)).min()
    expect found.plans.all(plan => possible.has(plan.runs))
  }
}

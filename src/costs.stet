// Reads what the analysts say it would cost to lose each run.
import csv
import ./survey { Run, preserves_reasons }

pub type Cost = Size

data Row { run: Text, cost: Cost }

Row is csv.Csv

pub type CostError = listed_twice(Text) | total_too_large

pub CostError is Shown {
  fn text(self) -> LogLine {
    match self {
      :listed_twice(run) => "{run} has more than one cost"
      :total_too_large => "the costs are too large to add up"
    }
  }
}

// Reads a CSV file with the columns `run` and `cost`.
pub fn parse(text: Str) -> Map<Text, Cost> {
  var costs = Map<Text, Cost>()
  for row in csv.decode<Row>(text, ',') {
    run = row.run.trim_suffix("/")  // A shell's completion adds one.
    if costs.has(run) { fail CostError.listed_twice(run) }
    costs[run] = row.cost
  }

  costs
}

// Gives each run its cost. One that has none stays, since nobody has said that it can be spared.
pub fn assign(edit runs: [Run], costs: Map<Text, Cost>, default: Cost?) {
  claim preserves_reasons(old runs, runs)

  var total = 0
  for edit run in runs {
    if (costs.get(run.name) else default) is some(cost) {
      run.cost = cost
      total = total.checked_add(cost) else fail CostError.total_too_large
    } else {
      run.make_stay(:no_cost)
    }
  }
}

// The names that have a cost but aren't runs. Each may be a typo, or a run that has gone already.
pub fn unknown_names(runs: [Run], costs: Map<Text, Cost>) -> List<Text> {
  known = Set.of(runs.map(run => run.name))
  costs.keys().filter(name => not known.has(name))
}

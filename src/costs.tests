fn runs_named(names: [Str]) -> List<Run> { names.map(name => Run { name }) }

test "a spreadsheet's export is read, and its other columns are ignored" {
  text = "\u{feff}cost,run,why\r\n7,a/,slow to rerun\r\n0,\"b, again\",\r\n"
  expect parse(text).entry_list().map(entry => (entry.key, entry.value))
    == [("a", 7), ("b, again", 0)]
}

test "a cost has to be one whole number, and not negative" {
  expect parse("run,cost\na,{each("-1", "1.5", "", "high")}\n") fails csv.RecordError {
    line: 2,
    ..,
  }

  expect parse("run,cost\na,1\na/,2\n") fails CostError.listed_twice("a")
}

test "a run with no cost stays, unless there's a default" {
  var runs = runs_named(["a", "b"])
  assign(edit runs, parse("run,cost\na,7\n"), none)
  expect runs == [Run { name: "a", cost: 7 }, Run { name: "b", stay_reason: :no_cost }]

  runs = runs_named(["a", "b"])
  assign(edit runs, parse("run,cost\na,7\n"), 3)
  expect runs == [Run { name: "a", cost: 7 }, Run { name: "b", cost: 3 }]
}

test "costs that can't be added up are refused" {
  var runs = List.filled(200, Run { name: "a" })
  expect assign(edit runs, Map(), 1 << 56) fails CostError.total_too_large
}

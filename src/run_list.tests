import system

fn runs_named(names: [Str]) -> List<Run> { names.map(name => Run { name }) }

fn meanings(runs: [Run], text: Str) -> List<Meaning> { read(runs, text).map(line => line.meaning) }

// The lines that list these runs.
pub fn listing(survey: Survey, runs: [Size]) -> List<Line> {
  runs.map(run => Line { text: words.name(survey.runs[run].name), meaning: :lists(run) })
}

test "padding, blank lines, comments and repeats are ignored" {
  runs = runs_named(["a", "b", "old run"])
  expect read(runs, "# agreed on Monday\n'old run'\r\n\n \t\r\n\r\t b \t\n  #a\nzz\na\n zz\nb") == [
    Line { text: "'old run'", meaning: :lists(2) },
    Line { text: "b", meaning: :lists(1) },
    Line { text: "zz", meaning: :nothing },
    Line { text: "a", meaning: :lists(0) },
  ]
  expect meanings(runs, "\u{feff}b\r\n") == [:lists(1)]
  expect meanings(runs, "").is_empty()
}

test "a line that's spelled any other way than in the report isn't a run" {
  line = each(
    "old run",
    "\"old run\"",
    `old\ run`,
    "'old run",
    "'a'",
    "$'a'",
    "a/",
    "./a",
    "A",
    "a b",
    "a\rb",
    "a # agreed",
    "a\u{c}",
    "a\u{a0}",
    "a\u{0}",
    "*",
    ".",
    "..",
    "''",
  )
  expect read(runs_named(["a", "b", "old run"]), line) == [Line { text: line, meaning: :nothing }]
}

test "a minus sign strikes a run out, even with spaces or tabs after it" {
  sign = each("-", "- ", "-\t", " \t- \t ", "\u{feff}-")
  expect meanings(runs_named(["a", "b", "old run"]), "{sign}'old run' \r\n# -a\n#-a\nb\n-b")
    == [:strikes_out(2), :lists(1), :strikes_out(1)]
}

test "a minus sign before anything but a run's name is a bad line" {
  line = each(
    "-",
    "-zz",
    "- zz",
    "--a",
    "- -a",
    "-old run",
    "-'a'",
    "-a/",
    "-\ra",
    "-#a",
    "-a # no",
    "a-",
    "\u{2212}a",
  )
  expect read(runs_named(["a", "b", "old run"]), line) == [Line { text: line, meaning: :nothing }]
}

test "a run's own name lists it, even if it begins with a minus sign" {
  expect meanings(runs_named(["a", "-a", "-"]), "-a\n- a\n--a\n- -a\n-\n--")
    == [:lists(1), :strikes_out(0), :strikes_out(1), :strikes_out(1), :lists(2), :strikes_out(2)]
}

test "a space only follows the sign where the line would otherwise be a run's name" {
  runs = runs_named(["--a", "-a", "-old run", "a", "b", "old run"])
  expect write(runs, [2], [0, 1, 3, 4, 5]) == "'-old run'\n---a\n- -a\n- a\n-b\n-'old run'\n"
}

// Expects that a list of all these runs has a line for each, and reads back as just those,
// whether they're listed or struck out.
fn expect_round_trip(names: [List<u8>]) {
  runs = Set.of(names).keys().map(name => Run { name: system.decode_file_name(name) })
  all: List<Size> = List.filled_by(runs.size, run => run)
  for count in [runs.size, runs.size / 2, 0] {
    (listed, struck) = (all[..count], all[count..])
    list = write(runs, listed, struck)
    expect list.count("\n") == runs.size

    // So if one is a bad line, the report shows it as it shows that run's name elsewhere.
    expect list.lines().all(line => words.line(line) == line)
    expect meanings(runs, system.decode_file_name(list))
      == listed.map(run => Meaning.lists(run)) + struck.map(run => Meaning.strikes_out(run))
  }
}

test "every short name made of awkward pieces reads back as itself" {
  // The last three are a byte order mark, a direction mark and what 0xff is decoded as.
  texts = [
    "a",
    " ",
    "\t",
    "\r",
    "\n",
    "#",
    "-",
    "'",
    "$",
    "\\",
    "x0a",
    "\u{feff}",
    "\u{200e}",
    "\u{10feff}",
  ]
  pieces = texts.map(text => copy text.bytes) + [[0xff], []]
  pairs = pieces.flat_map(first => pieces.map(second => first + second))
  expect_round_trip(pairs.flat_map(pair => pieces.map(third => pair + third)))

  // The start of a file is special.
  for pair in pairs { expect_round_trip([pair]) }
}

test "any names read back as themselves, even beside runs that are named as they're written" (
  names: List<List<u8>>,
) {
  written = names.map(name => words.name(system.decode_file_name(name)).into_bytes())
  expect_round_trip(
    names + written + written.flat_map(name => [concat(["-", name]), concat(["- ", name])].list())
  )
}

test "paths are the names' own bytes, even for runs in the root" {
  runs = runs_named(["a", "it's\n", system.decode_file_name([0xff])])
  (path, prefix) = each(("/", "/"), ("/old runs", "/old runs/"))
  expect paths(Survey { runs, groups: [], path }, [1, 2])
    == concat([prefix, "it's\n", [0], prefix, [0xff, 0]])
}

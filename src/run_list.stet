// Lists of runs for an analyst to take away and edit. Each line is a name as the report writes it.
// A minus sign before the name strikes that run out.
import system
import ./route
import ./survey { Run, Survey }
import ./words

const padding = ascii_set(" \t\r")
const after_sign = ascii_set(" \t")

// `text` is the line as it was typed, without its padding.
pub data Line { text: Text, meaning: Meaning }

pub type Meaning = lists(Size) | strikes_out(Size) | nothing

pub fn write(runs: [Run], listed: [Size], struck_out: [Size]) -> Text {
  names = runs.map(run => words.name(run.name))
  taken = Set.of(names)
  var text = listed.map(run => "{names[run]}\n").join("")
  for run in struck_out {
    // The line `-a` would list a run of that name, but no name is written with a bare space.
    sign = if taken.has("-{names[run]}") { "- " } else { "-" }
    text.add("{sign}{names[run]}\n")
  }

  text
}

// Returns the lines in order, without blank ones, comments and repeats. Quotes are never undone, so
// no other spelling of a name can be taken for a run.
pub fn read(runs: [Run], text: Str) -> List<Line> {
  // A run is only taken to be listed if a line has its name, spelled just as the report spells it.
  claim every line in result {
    if line.meaning is :lists(run) {
      run < runs.size
        and line.text == words.name(runs[run].name)
        and any padded in text.lines() { padded.trim_chars(padding) == line.text }
    }
  }

  // No line that strikes out a run is missed, unless the whole line is another run's name.
  claim every padded in text.lines() {
    line = padded.trim_chars(padding)
    if (any run in runs { strikes(line, words.name(run.name)) })
        and (every run in runs { line != words.name(run.name) }) {
      any at, run in runs {
        is_struck_out(result, at) and strikes(line, words.name(run.name))
      }
    }
  }

  // Nor is one that begins with a minus sign and means nothing.
  claim every padded in text.lines() {
    line = padded.trim_chars(padding)
    if line.starts_with("-")
        and (every run in runs {
          line != words.name(run.name) and not strikes(line, words.name(run.name))
        }) {
      result.has(Line { text: line, meaning: :nothing })
    }
  }

  var positions = Map<Text, Size>()
  for at, run in runs {
    invariant every earlier in runs[..at] { positions.has(words.name(earlier.name)) }
    invariant every name, run_at in positions {
      run_at < runs.size and name == words.name(runs[run_at].name)
    }

    positions[words.name(run.name)] = at
  }

  var seen = Set<Text>(), lines = List<Line>()
  for done, padded in text.lines() {
    invariant every line in seen { lines.has(read_line(positions, line)) }
    invariant every earlier in text.lines()[..done] {
      line = earlier.trim_chars(padding)
      if line.starts_with("-") { lines.has(read_line(positions, line)) }
    }

    line = padded.trim_chars(padding)
    if line.is_empty() or line.starts_with("#") or seen.has(line) { continue }
    seen.add(line)
    lines.push(read_line(positions, line))
  }

  lines
}

pub spec fn is_listed(lines: [Line], run: Size) -> Bool {
  any line in lines { line.meaning == :lists(run) }
}

pub spec fn is_struck_out(lines: [Line], run: Size) -> Bool {
  any line in lines { line.meaning == :strikes_out(run) }
}

// The line is a minus sign, then any spaces or tabs, and then this name.
spec fn strikes(line: Str, name: Str) -> Bool {
  line.strip_prefix("-") is some(rest) and rest.trim_start_chars(after_sign) == name
}

fn read_line(positions: Map<Text, Size>, text: Str) -> Line {
  Line { text, meaning: meaning_of(positions, text) }
}

// A run's own name comes first, or a list with the run `-a` would read back as striking out `a`.
fn meaning_of(positions: Map<Text, Size>, line: Str) -> Meaning {
  if positions.get(line) is some(run) { return :lists(run) }
  if struck_name(line) is some(name) and positions.get(name) is some(run) {
    return :strikes_out(run)
  }

  :nothing
}

fn struck_name(line: Str) -> Str? { (try line.strip_prefix("-")).trim_start_chars(after_sign) }

// The runs that these lines strike out, once each and in table order.
pub fn struck_out(lines: [Line]) -> List<Size> {
  Set.of(lines.filter_map(line => if line.meaning is :strikes_out(run) { run } else { none }))
    .keys()
    .sorted()
}

// Makes the runs that these lines strike out stay.
pub fn strike_out(edit runs: [Run], lines: [Line]) {
  claim is_struck_out_by(lines, old runs, runs)

  for line in lines {
    if line.meaning is :strikes_out(run) { runs[run].make_stay(:struck_out) }
  }
}

// Each run that the lines strike out stays, for the reason that it had if any. Nothing else
// differs.
pub spec fn is_struck_out_by(lines: [Line], before: [Run], after: [Run]) -> Bool {
  after.size == before.size and every at, run in before {
    after[at]
      == if is_struck_out(lines, at) and run.stay_reason is none {
        Run { ..run, stay_reason: :struck_out }
      } else {
        run
      }
  }
}

// The runs' real paths for a script, unquoted and each ended by a zero byte.
pub fn paths(survey: Survey, listed: [Size]) -> List<u8> {
  listed.flat_map(
    run => system.raw_name_bytes(route.join(survey.path, survey.runs[run].name)) + [0]
  )
}

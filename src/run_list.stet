// Lists of runs for an analyst to take away and edit. Each line is a name as the report writes it.
import system
import ./route
import ./survey { Run, Survey }
import ./words

const padding = ascii_set(" \t\r")

pub type Line = run(Size) | other(Text)

pub fn write(runs: [Run], listed: [Size]) -> Text {
  listed.map(run => "{words.name(runs[run].name)}\n").join("")
}

// Returns the lines in order, without blank ones, comments and repeats. Quotes are never undone, so
// no other spelling of a name can be taken for a run.
pub fn read(runs: [Run], text: Str) -> List<Line> {
  // A run is only taken to be listed if a line has its name, spelled just as the report spells it.
  claim every line in result {
    if line is :run(run) {
      run < runs.size
        and any padded in text.lines() { padded.trim_chars(padding) == words.name(runs[run].name) }
    }
  }

  var positions = Map<Text, Size>()
  for at, run in runs {
    invariant every name, run_at in positions {
      run_at < runs.size and name == words.name(runs[run_at].name)
    }

    positions[words.name(run.name)] = at
  }

  var seen = Set<Text>(), lines = List<Line>()
  for padded in text.lines() {
    line = padded.trim_chars(padding)
    if line.is_empty() or line.starts_with("#") or seen.has(line) { continue }
    seen.add(line)
    lines.push(if positions.get(line) is some(run) { :run(run) } else { :other(line) })
  }

  lines
}

// The runs' real paths for a script, unquoted and each ended by a zero byte.
pub fn paths(survey: Survey, listed: [Size]) -> List<u8> {
  listed.flat_map(
    run => system.raw_name_bytes(route.join(survey.path, survey.runs[run].name)) + [0]
  )
}

// Lists of runs for an analyst to take away and edit. Each line is a name as the report writes it.
import system
import ./route
import ./survey { Run, Survey }
import ./words

const padding = ascii_set(" \t\r")

pub type Line = run(Size) | other(Text)

pub fn write(runs: [Run], listed: [Size]) -> Text {
  listed.map(run => "{words.name(runs[run].name)}\n").join("")
}

// Returns the lines in order, without blank ones, comments and repeats. Quotes are never undone, so
// no other spelling of a name can be taken for a run.
pub fn read(runs: [Run], text: Str) -> List<Line> {
  var positions = Map<Text, Size>()
  for at, run in runs { positions[words.name(run.name)] = at }

  var seen = Set<Text>(), lines = List<Line>()
  for padded in text.lines() {
    line = padded.trim_chars(padding)
    if line.is_empty() or line.starts_with("#") or seen.has(line) { continue }
    seen.add(line)
    lines.push(if positions.get(line) is some(run) { :run(run) } else { :other(line) })
  }

  lines
}

// The runs' real paths for a script, unquoted and each ended by a zero byte.
pub fn paths(survey: Survey, listed: [Size]) -> List<u8> {
  listed.flat_map(
    run => system.raw_name_bytes(route.join(survey.path, survey.runs[run].name)) + [0]
  )
}

// Lists of runs for an analyst to take away and edit. Each line is a name as the report writes it.
import ./survey { Run }
import ./words

pub fn write(runs: [Run], listed: [Size]) -> Text {
  listed.map(run => "{words.name(runs[run].name)}\n").join("")
}

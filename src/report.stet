// Words the survey for the analyst.
import unicode
import ./survey { Hold, Survey }
import ./words { name, size }

pub fn overview(survey: Survey) -> Text {
  stored = survey.groups.sum(group => group.bytes)
  heading = "Found {survey.runs.size.with_noun("run")}, holding {size(stored)}.\n"
  held = survey.runs.filter_map(run => [name(run.name), reason(try run.hold)].list())
  heading + section("Runs that stay:", held, [])
}

fn reason(hold: Hold) -> Text {
  match hold {
    :unreadable(path, why) => "{name(path)} can't be read: {why}"
  }
}

// A titled table, or nothing if it has no rows.
fn section(title: Str, rows: [List<Text>], alignments: [unicode.Align]) -> Text {
  if rows.is_empty() { return "" }
  "\n{title}\n" + indented(unicode.format_table(rows, alignments))
}

fn indented(text: Str) -> Text { text.lines().map(line => "  {line}\n").join("") }

// make-room: reads the command line, surveys the folder and prints the report.
import cli
import io
import settings
import ./report
import ./scan
import ./search

// The survey changes nothing on any disk.
claim never uses files except [files.read]

// Offers cheap sets of runs whose removal would free the target. It deletes nothing.
data Options {
  folder: cli.File,
  target: Target,  // the space to free, such as 500G or 1.5T, in powers of 1,024
}

Options is cli.Cli { folder as "FOLDER", target as "-t --target SIZE" }

data Target { bytes: Int } where bytes > 0

Target is Shown, FromText {
  misfit = "must be a size above zero, such as 500G"

  fn text(self) -> Text { "{@bytes}" }

  fn read(text: Str) -> Target? {
    bytes = try settings.SizeBase.binary.parse_size(text)
    if bytes > 0 { Target { bytes } } else { none }
  }
}

// Returns the exit code, which is 1 if the target is out of reach.
fn survey_and_report(options: Options) -> u8 {
  target = options.target.bytes
  survey = scan.scan(io.Folder.open_to_read(options.folder.path()))
  offer = search.offer(survey, target, search.usual_steps)
  io.write_stdout(report.report(survey, target, offer))
  if offer.plans.is_empty() { 1 } else { 0 }
}

fn main() -> u8 {
  options = cli.read<Options>("make-room") catch e { return cli.report(e) }
  survey_and_report(options) catch e { io.report(2, "make-room: {e}") }
}

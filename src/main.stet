// make-room: reads the command line, surveys the folder and prints the report.
import cli
import io
import ./report
import ./scan

// The survey changes nothing on any disk.
claim never uses files except [files.read]

// Surveys the runs in FOLDER. It deletes nothing.
data Options { folder: cli.File }

Options is cli.Cli { folder as "FOLDER" }

fn survey_and_report(options: Options) -> u8 {
  survey = scan.scan(io.Folder.open_to_read(options.folder.path()))
  io.write_stdout(report.overview(survey))
  0
}

fn main() -> u8 {
  options = cli.read<Options>("make-room") catch e { return cli.report(e) }
  survey_and_report(options) catch e { io.report(2, "make-room: {e}") }
}

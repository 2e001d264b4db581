// Gives hours to the command, and reads its report back.
import server/scenarios { run_command }
import ../capacity
import ../cover { Cover }
import ../hours { Count, Hour }
import ../model
import ../report

pub fn as_csv(counts: [(Count, Count)]) -> Text {
  "arrivals,departures\n" + counts.map(hour => "{hour.0},{hour.1}\n").join("")
}

// Returns the numbers in each row of a printed section, which begins with a title and a header.
pub fn printed_rows(section: Str) -> List<List<Int>> {
  section.lines()[2..].map(line => line.words().filter_map(word => word.to_int()))
}

// Runs the command on these hours, expects a report with `size` sections and just the model's
// warnings, and returns those sections.
pub fn printed_sections(args: Str, counts: [(Count, Count)], size: Size) -> List<Text> {
  ran = run_command(args, input: as_csv(counts))
  expect ran.exit_code == 0
  expect ran.stderr == model.warnings(counts)
  sections = ran.stdout.split_text("\n\n").map(section => "{section}")
  expect sections.size == size
  sections
}

// Makes the report directly, without the command and its warnings.
pub fn direct_report(counted: [Hour], cover: Cover) -> Text {
  found = capacity.estimate(counted, cover)
  report.render(counted, found.envelope, found.curve)
}

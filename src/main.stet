// runway [FILE] [--cover PERCENT]
import cli
import io
import system
import ./capacity { Cover }
import ./hours
import ./newton
import ./report

// Fits a runway capacity envelope to hourly counts, and lists the hours that went above it.
data Options {
  file: cli.FileOrDash?,  // CSV with the columns arrivals and departures, or else standard input
  cover: Cover = 99,      // the percentage of hours that the envelope has to cover
}

Options is cli.Cli { file as "FILE", cover as "--cover PERCENT" }

fn main() -> u8 { run(newton.default_max_steps) }

// No known input keeps the fit from converging, so a test gets there by allowing fewer steps.
fn run(max_steps: Size) -> u8 {
  options = cli.read<Options>("runway") catch e { return cli.report(e) }
  input = io.reader_or_stdin(options.file?.path()).read_all() catch e {
    return report_error(2, "{e}")
  }

  counted = hours.parse(input) catch problem { return report_error(1, problem.message()) }
  estimate = capacity.estimate(counted, options.cover, max_steps) catch newton.NoConvergence {} {
    return report_error(4, "the fit didn't converge")
  }

  output = report.render(counted, estimate)
  io.with_stdout(write => write(output)) catch e {
    return report_error(3, "the output is incomplete: {e}")
  }

  0
}

fn report_error(exit_code: u8, message: Str) -> u8 {
  io.report(exit_code, "runway: {system.unquoted_line(message)}")
}

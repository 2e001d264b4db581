// runway [FILE] [--cover PERCENT] [--frontier] [--from-zero]
import cli
import io
import system
import ./capacity
import ./cover { Cover }
import ./doubts
import ./frontier
import ./hours { Hour }
import ./newton
import ./report

// Fits a runway capacity envelope to hourly counts, and lists the hours that went above it.
data Options {
  file: cli.FileOrDash?,  // CSV with the columns arrivals and departures, or else standard input
  cover: Cover = 99,      // the percentage of hours that the envelope has to cover
  frontier: Bool,         // print a frontier that follows what was flown, in place of the envelope
  from_zero: Bool,        // start the table at 0 arrivals
}

Options is cli.Cli { file as "FILE", cover as "--cover PERCENT" }

fn main() -> u8 { run(newton.default_max_steps) }

// No known input keeps the fit from converging, so a test gets there by allowing fewer steps.
fn run(max_steps: Size) -> u8 {
  // The table is fitted to all of the hours that were read, for the cover that was asked for.
  claim before capacity.estimate(fitted, cover, _) {
    (last hours.parse(_) returned parsed and fitted == parsed)
      and any cli.read<Options>(_, _, _, _, _) returned chosen {
        cover == chosen.cover and not chosen.frontier
      }
  }

  claim before frontier.find(followed, cover) {
    (last hours.parse(_) returned parsed and followed == parsed)
      and any cli.read<Options>(_, _, _, _, _) returned chosen {
        cover == chosen.cover and chosen.frontier
      }
  }

  // The report is made from the same hours and that table, which is extended only if that was
  // asked for.
  claim before report.render(listed, shown, curve) {
    last capacity.estimate(fitted, _, _) returned found
      and identical(curve, found.curve)
      and listed == fitted
      and any cli.read<Options>(_, _, _, _, _) returned chosen {
        shown == if chosen.from_zero { found.envelope.from_zero() } else { found.envelope }
      }
  }

  claim before report.render_frontier(listed, shown) {
    last frontier.find(followed, _) returned found
      and listed == followed
      and any cli.read<Options>(_, _, _, _, _) returned chosen {
        shown == if chosen.from_zero { found.from_zero() } else { found }
      }
  }

  // Apart from --help, it prints nothing without a report, and exits with 0 only after all of one.
  claim if not report.render called and not report.render_frontier called and not wants_help() {
    io.printed() == "".bytes
  }

  claim if result == 0 and not wants_help() {
    (last report.render(_, _, _) returned text and io.printed() == text.bytes)
      or (last report.render_frontier(_, _) returned text and io.printed() == text.bytes)
  }

  // Nothing ends the program behind its back, and whatever it prints, lost output gives 3.
  claim Exit.quit never called and Console.print never called and Console.line never called
  claim never uses Stdout except [io.with_stdout, cli.read, cli.report]
  claim if io.with_stdout failed { result == 3 }

  // The hours that were read are checked for doubtful counts once, and a refused run has no
  // warnings.
  claim before warn(checked) { last hours.parse(_) returned parsed and checked == parsed }
  claim warn.calls.size == if hours.parse returned _ { 1 } else { 0 }

  options = cli.read<Options>("runway", prints_help: false) catch e {
    if e.reason is :help {
      return print(e.help.map(line => "{line.unquoted()}\n").join(""))
    }

    return cli.report(e)
  }

  input = io.reader_or_stdin(options.file?.path()).read_all() catch e {
    return report_error(2, "{e}")
  }

  counted = hours.parse(input) catch problem { return report_error(1, problem.message()) }

  // The warnings come first, so that they aren't lost when a closed pipe ends the report.
  warn(counted)
  if options.frontier {
    found = frontier.find(counted, options.cover)
    shown = if options.from_zero { found.from_zero() } else { found }
    return print(report.render_frontier(counted, shown))
  }

  estimate = capacity.estimate(counted, options.cover, max_steps) catch newton.NoConvergence {} {
    return report_error(4, "the fit didn't converge")
  }

  shown = if options.from_zero { estimate.envelope.from_zero() } else { estimate.envelope }
  print(report.render(counted, shown, estimate.curve))
}

spec fn wants_help() -> Bool { cli.read<Options> failed cli.Error { reason: :help, .. } }

// Writes all of a run's output, and returns its exit code.
fn print(output: Str) -> u8 {
  io.with_stdout(write => write(output)) catch e {
    return report_error(3, "the output is incomplete: {e}")
  }

  0
}

// A warning that can't be written is dropped, and doesn't change the exit code.
fn warn(counted: [Hour]) {
  // Each doubtful count gets one message, in the order that they were found.
  claim io.print_error.calls.size == doubts.find(counted).size
  claim before io.print_error(text) {
    doubts.find(counted).get(io.print_error.calls.size) is some(doubt)
      and text == warning(counted, doubt)
  }

  for doubt in doubts.find(counted) { io.print_error(warning(counted, doubt)) }
}

fn warning(counted: [Hour], doubt: doubts.Doubt) -> Text {
  "runway: warning: line {counted[doubt.position].line}: "
    + "{doubt.count} {doubt.movement.name} is far above the usual peak of {doubt.peak}"
}

fn report_error(exit_code: u8, message: Str) -> u8 {
  io.report(exit_code, "runway: {system.unquoted_line(message)}")
}

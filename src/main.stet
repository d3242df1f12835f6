// kitchen-check [--mend] [FILE]
//
// Reads a plan from the named file, or from standard input, and prints the judgment of it.
// With --mend, it first makes the suggested changes.
import cli
import io
import system
import ./advice
import ./findings { Verdict }
import ./kitchen
import ./mending { mend }
import ./plan { read_plan }
import ./report

// Judges a kitchen plan. Exits with 0 if it's sound, 3 if it's awkward and 4 if it's unbuildable.
data Options {
  file: cli.File?,
  mend: Bool,  // make the best suggestion, again and again, until none is left
}

Options is cli.Cli { file as "FILE" }

const lost_output: u8 = 1
const bad_input: u8 = 2

table exit_code(verdict: Verdict) -> u8 {
  :sound       => 0
  :awkward     => 3
  :unbuildable => 4
}

fn judge_file(options: Options) -> (Verdict, Text) {
  reader = io.reader_or_stdin(options.file?.path())
  source = reader.read_all()
  if options.mend { mend_source(source) } else { judge_source(source) }
}

fn judge_source(source: [u8]) -> (Verdict, Text) {
  plan = read_plan(source)
  judgment = kitchen.judge(plan)
  (judgment.verdict, report.report_text(plan, judgment, advice.suggest(plan, judgment)))
}

fn mend_source(source: [u8]) -> (Verdict, Text) {
  plan = read_plan(source)
  mending = mend(plan)
  (mending.judgment.verdict, report.mending_text(plan, mending))
}

fn report_error(code: u8, message: Str) -> u8 {
  io.report(code, "kitchen-check: {system.unquoted_line(message)}")
}

fn main() -> u8 {
  options = cli.read<Options>("kitchen-check") catch e { return cli.report(e) }
  (verdict, text) = judge_file(options) catch e { return report_error(bad_input, "{e}") }
  io.with_stdout(print => print(text)) catch e {
    return report_error(lost_output, "the output is incomplete: {e}")
  }

  exit_code(verdict)
}

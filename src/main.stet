// kitchen-check [--mend [--save FILE]] [FILE]
//
// Reads a plan from the named file, or from standard input, and prints the judgment of it.
// With --mend, it first makes the suggested changes, and --save writes the plan that they leave.
import cli
import io
import system
import ./advice
import ./findings { Verdict }
import ./kitchen
import ./mending { mend }
import ./plan { Plan, read_plan, write_plan }
import ./report

// Judges a kitchen plan. Exits with 0 if it's sound, 3 if it's awkward and 4 if it's unbuildable.
data Options {
  file: cli.File?,
  mend: Bool,       // make the best suggestion, again and again, until none is left
  save: cli.File?,  // write the mended plan to a new file
} where mend or save is none, "--save needs --mend"

Options is cli.Cli { file as "FILE", save as "--save FILE" }

const write_failed: u8 = 1  // The plan wasn't saved, or the output was lost.
const bad_input: u8 = 2

table exit_code(verdict: Verdict) -> u8 {
  :sound       => 0
  :awkward     => 3
  :unbuildable => 4
}

// The plan as it ends up, and what's said of it.
data Outcome { plan: Plan, verdict: Verdict, text: Text }

fn judge_file(options: Options) -> Outcome {
  reader = io.reader_or_stdin(options.file?.path())
  source = reader.read_all()
  if options.mend { mend_source(source) } else { judge_source(source) }
}

fn judge_source(source: [u8]) -> Outcome {
  plan = read_plan(source)
  judgment = kitchen.judge(plan)
  text = report.report_text(plan, judgment, advice.suggest(plan, judgment))
  Outcome { plan, verdict: judgment.verdict, text }
}

fn mend_source(source: [u8]) -> Outcome {
  entered = read_plan(source)
  mending = mend(entered)
  text = report.mending_text(entered, mending)
  Outcome { plan: mending.plan, verdict: mending.judgment.verdict, text }
}

fn report_error(code: u8, message: Str) -> u8 {
  io.report(code, "kitchen-check: {system.unquoted_line(message)}")
}

fn main() -> u8 {
  options = cli.read<Options>("kitchen-check") catch e { return cli.report(e) }
  outcome = judge_file(options) catch e { return report_error(bad_input, "{e}") }
  if options.save is some(file) {
    io.save_new(file.path(), write_plan(outcome.plan)) catch e {
      return report_error(write_failed, "the plan wasn't saved: {e}")
    }
  }

  io.with_stdout(print => print(outcome.text)) catch e {
    return report_error(write_failed, "the output is incomplete: {e}")
  }

  exit_code(outcome.verdict)
}

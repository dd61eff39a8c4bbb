// split-bill COSTS [--test PROPOSAL] [--top N]
// split-bill --rates PLAN [--test PROPOSAL] [--top N]
// split-bill --rates PLAN (--hire GROUP | --costs)
//
// Reads the files and prints the report. No other module uses a port.
import cli
import io
import ./mistakes { Mistake }
import ./plan { Plan }
import ./pricing
import ./report { Report }
import ./sheet { Sheet }
import ./tables { Top }

// Splits a shared bill so that no group of units would do better alone, or proves that it can't be
// done. Exits with 0 if the split satisfies every group, 1 if it doesn't, and 2 for wrong input.
data Options {
  costs: cli.File?,  // a line for each group of up to 7 units, such as: Main + Stunts = 1,250.00
  rates: cli.File?,  // work the costs out from this plan of hire rates and daily needs
  proposal: cli.File?,  // test this split, which has a line for each unit, such as: Main = 700.00
  top: Top?,  // list the savings of only the N least happy groups, and count the rest
  hire: Text?,  // only print what this group of the plan's units hires, such as: Main + Stunts
  prints_costs: Bool,  // only print the plan's costs, as a file to edit
}
  where top is none or (hire is none and not prints_costs),
    "--top doesn't go with --hire or --costs",
    costs is not none or rates is not none, "too few arguments: expected COSTS or --rates PLAN",
    costs is none or rates is none, "give either COSTS or --rates PLAN, but not both",
    hire is none or rates is not none, "--hire needs --rates",
    not prints_costs or rates is not none, "--costs needs --rates",
    [proposal is not none, hire is not none, prints_costs].count(is_given => is_given) <= 1,
    "give only one of --test, --hire and --costs"

Options is cli.Cli {
  costs as "COSTS",
  rates as "--rates PLAN",
  proposal as "--test PROPOSAL",
  top as "--top N",
  hire as "--hire GROUP",
  prints_costs as "--costs"
}

type BadInput { message: Text }

fn load<T: Owned>(file: cli.File, parse: fn(Str) -> T fails Mistake) -> T {
  text = io.read_text(file.path()) catch e { fail BadInput { message: e.unquoted() } }
  parse(text) catch mistake {
    line = if mistake.line is some(number) { ":{number}" } else { "" }
    fail BadInput { message: "{file.text()}{line}: {mistake.message}" }
  }
}

fn run(options: Options) -> Report {
  claim if succeeds and options.rates is none and options.proposal is none {
    any sheet.from_lines(_) returned entered { result == report.on_nucleolus(entered, options.top) }
  }

  claim if succeeds and options.rates is none and options.proposal is not none {
    any sheet.Sheet.proposal_in(entered, _) returned proposal {
      sheet.from_lines returned entered
        and result == report.on_proposal(entered, proposal, options.top)
    }
  }

  // Whatever is printed for a plan comes from that plan, and from the costs that are worked out for
  // it.
  claim if succeeds and options.rates is not none {
    any pricing.sheet_for(planned) returned priced {
      plan.from_sections returned planned
        and if options.prints_costs {
          result == report.on_costs(priced)
        } else if options.hire is some(names) {
          any plan.Plan.read_group(asked, named) returned group {
            asked == planned and named == names and result == report.on_hires(planned, group)
          }
        } else if options.proposal is none {
          result == report.on_nucleolus(priced, options.top).with_hires(planned)
        } else {
          any sheet.Sheet.proposal_in(asked, _) returned proposal {
            asked == priced
              and result == report.on_proposal(priced, proposal, options.top).with_hires(planned)
          }
        }
    }
  }

  if options.costs is some(file) {
    return report_on(load(file, text => sheet.read(text)), options.proposal, options.top)
  }

  file = options.rates else panic("the options have a plan if they have no costs")
  (planned, priced) = load(file, text => read_plan(text))
  if options.prints_costs { return report.on_costs(priced) }
  if options.hire is some(names) {
    group = planned.read_group(names) catch mistake {
      fail BadInput { message: "--hire: {mistake.message}" }
    }

    return report.on_hires(planned, group)
  }

  report_on(priced, options.proposal, options.top).with_hires(planned)
}

fn read_plan(text: Str) -> (Plan, Sheet) {
  planned = plan.read(text)
  priced = pricing.sheet_for(planned)
  (planned, priced)
}

fn report_on(entered: Sheet, proposal: cli.File?, top: Top?) -> Report {
  file = proposal else return report.on_nucleolus(entered, top)
  report.on_proposal(entered, load(file, text => entered.read_proposal(text)), top)
}

fn main() -> u8 {
  // The command line is always read, and if it's accepted, it's acted on just as it was given.
  claim cli.read<Options> called
  claim after cli.read<Options>(_) returned options { run(options) called }

  // Whatever output is lost, even the help, the exit code says so.
  claim if io.with_stdout failed _ { result == 3 }

  // Otherwise the whole report is printed, and the exit code is its verdict.
  claim every run(_) returned answer {
    if not (io.with_stdout failed _) {
      io.printed() == answer.text.bytes and result == if answer.finds_fault { 1 } else { 0 }
    }
  }

  claim if run failed _ { result == 2 and io.with_stdout never called }

  // If cli printed the help, it would exit with 101 when that's lost.
  options = cli.read<Options>("split-bill", reject_repeats: true, prints_help: false) catch e {
    if e.reason is not :help { return cli.report(e) }
    return print(e.help.map(line => "{line}\n").join(""), 0)
  }

  answer = run(options) catch bad {
    io.print_error("split-bill: {bad.message}")
    return 2
  }

  print(answer.text, if answer.finds_fault { 1 } else { 0 })
}

// Returns `exit_code`, or 3 if the text couldn't be written.
fn print(text: Str, exit_code: u8) -> u8 {
  io.with_stdout(add => add(text)) catch e {
    return io.report(3, "split-bill: the output is incomplete: {e}")
  }

  exit_code
}

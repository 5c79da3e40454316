// The command line. This is the only module that reads files or prints.
import cli
import io
import system
import time
import ./check_sheets { CheckReport }
import ./columns { Purpose }
import ./conflicts { Schedule }
import ./contacts { Contact }
import ./layout { Layout }
import ./leap_file
import ./leaps { LeapTable }
import ./lengths { parse_length }
import ./network { Network }
import ./plan_csv
import ./plan_sheets { PlanReport }
import ./plans { Plan }
import ./scales { Scale }
import ./text_files
import ./timeline { ticks_per_nano }

// No sheet or plan is written once any input has turned out to be unreadable or wrong.
claim before CheckReport.write(_, _) { is_all_input_good() }
claim before PlanReport.write(_, _) { is_all_input_good() }
claim before plan_csv.write(_, _, _) { is_all_input_good() }

spec fn is_all_input_good() -> Bool {
  io.read never failed
    and text_files.decode never failed
    and leap_file.parse never failed
    and network.parse never failed
    and contacts.parse never failed
    and Plan.of never failed
}

// Reconciles satellite contact schedules that are written in different time scales.
data Options {
  leaps: cli.File,    // the leap table, in the format of leap-seconds.list
  network: cli.File,  // the definitions of the scales, stations and antennas
  command: Command,
}

type Command =
  | check(files: Files)                // print each station's sheet, from CSV files of contacts
  | plan(files: Files, Planning)       // settle the conflicts, by trimming or dropping contacts
  | convert(times: Times, Conversion)  // write times in another scale

type Files = List<cli.File> where it.size > 0
type Times = List<Text> where it.size > 0

data Planning {
  min: Text = "60s",  // drop a contact rather than trim it to less than this
  csv: Bool,          // print a contacts file in place of the sheets
}

data Conversion {
  from: Text,  // the scale that the times are in
  to: Text,    // the scale to write them in
}

Options is cli.Cli { command as "COMMAND" }
Planning is cli.Cli { min as "--min LENGTH" }
Conversion is cli.Cli { from as "--from SCALE", to as "--to SCALE" }

table Outcome | exit_code: u8 {
  clear       | 0
  conflicts   | 1
  bad_input   | 2
  output_lost | 3
}

// Input that can't be used, with a message for each thing that's wrong with it.
data BadInput { messages: List<Text> }

fn bad_input(take message: Text) -> BadInput { BadInput { messages: [message] } }

fn read_bytes(file: cli.File) -> List<u8> {
  io.read(file.path()) catch e { fail bad_input("{e.unquoted()}") }
}

spec fn was_read(file: cli.File, bytes: [u8]) -> Bool {
  any io.read(path, _) returned whole { path == file.path() and whole == bytes }
}

fn read_leaps(file: cli.File) -> LeapTable {
  claim before leap_file.parse(bytes) { was_read(file, bytes) }

  bytes = read_bytes(file)
  leap_file.parse(bytes) catch mistake { fail bad_input(mistake.describe(file.text())) }
}

fn read_network(file: cli.File, leaps: LeapTable) -> Network {
  claim before network.parse(bytes, _) { was_read(file, bytes) }

  bytes = read_bytes(file)
  network.parse(bytes, leaps) catch mistake { fail bad_input(mistake.describe(file.text())) }
}

spec fn parsed_contacts() -> [Contact] {
  contacts.parse.calls.flat_map(call => call.result else [])
}

spec fn was_parsed(file: cli.File) -> Bool {
  any io.read(path, _) returned whole {
    path == file.path() and any contacts.parse(parsed, _, _, _, _) returned _ { parsed == whole }
  }
}

// Each file's own bytes have been parsed for contacts, and there's been one parse for each file.
spec fn were_each_parsed(files: [cli.File]) -> Bool {
  contacts.parse.calls.size == files.size and every file in files { was_parsed(file) }
}

spec fn are_last_lines_whole() -> Bool {
  every io.read(_, _) returned whole { whole.ends_with("\n") }
}

// Goes through all the files before it fails, so that one run shows every mistake.
fn read_contacts(
  files: [cli.File],
  definitions: Network,
  leaps: LeapTable,
  purpose: Purpose,
) -> List<Contact> {
  claim if succeeds {
    every contact in result { contact.belongs_to(definitions) }
  }

  claim if succeeds { io.read never failed and contacts.parse never failed }
  claim if succeeds { were_each_parsed(files) and result == parsed_contacts() }
  claim if succeeds { are_last_lines_whole() }

  var all = List<Contact>(), messages = List<Text>()
  for at, file in files {
    all.append(contacts.parse(read_bytes(file), definitions, leaps, purpose, at)) catch failure {
      match failure {
        BadInput(bad) => messages.extend(bad.messages)
        contacts.Rejected(rejected) =>
          messages.append(rejected.mistakes.map(mistake => mistake.describe(file.text())))
      }
    }
  }

  if not messages.is_empty() { fail BadInput { messages } }
  all
}

fn check(files: [cli.File], definitions: Network, leaps: LeapTable) -> Outcome {
  // What's judged is every file's contacts, each with its own antenna's turnaround.
  claim before CheckReport.write(report, _) {
    were_each_parsed(files)
      and is_permutation(report.schedule.contacts, parsed_contacts())
      and every contact in report.schedule.contacts { contact.belongs_to(definitions) }
  }

  // No sheet comes from a file that stops in the middle of a line.
  claim before CheckReport.write(_, _) { are_last_lines_whole() }

  schedule = Schedule.of(read_contacts(files, definitions, leaps, :checking))
  report = CheckReport { schedule, layout: Layout { definitions, leaps } }
  io.with_stdout(add => report.write(add))
  if schedule.conflicts.is_empty() { :clear } else { :conflicts }
}

// Reads the value of --min, in ticks.
fn parse_shortest(text: Str) -> i128 {
  nanos = parse_length(text) catch invalid { fail bad_input("--min: {invalid.message}") }
  i128(nanos) * ticks_per_nano
}

fn print_plan(report: PlanReport, as_csv: Bool) {
  if as_csv {
    io.with_stdout(add => plan_csv.write(report.plan, report.layout, add))
    io.print_error(report.summary())
  } else {
    io.with_stdout(add => report.write(add))
  }
}

spec fn was_made(plan: Plan) -> Bool {
  any Plan.of(_, _, _, _) returned made { made.placements == plan.placements }
}

fn make_plan(
  files: [cli.File],
  planning: Planning,
  definitions: Network,
  leaps: LeapTable,
) -> Outcome {
  // What's planned is every file's contacts, in order, and no file stops in the middle of a line.
  claim before Plan.of(all, ticks, _, _) {
    were_each_parsed(files)
      and are_last_lines_whole()
      and all == parsed_contacts()
      and (every contact in all { contact.belongs_to(definitions) })
      and time.parsed_duration(planning.min) is some(length)
      and ticks == length * ticks_per_nano
  }

  // That plan is the one that's printed.
  claim before PlanReport.write(shown, _) { was_made(shown.plan) }
  claim before plan_csv.write(shown, _, _) { was_made(shown) }

  shortest = parse_shortest(planning.min)
  requests = read_contacts(files, definitions, leaps, :planning)
  layout = Layout { definitions, leaps }
  plan = Plan.of(requests, shortest, definitions, leaps) catch unplannable {
    names = files.map(file => file.text())
    fail BadInput { messages: unplannable.describe(requests, names, layout) }
  }

  print_plan(PlanReport { plan, layout }, as_csv: planning.csv)
  if plan.keeps_all() { :clear } else { :conflicts }
}

fn find_scale(definitions: Network, name: Str) -> Scale {
  definitions.scales.get(name) else fail bad_input("the network has no scale '{name}'")
}

fn convert(times: [Text], source: Scale, target: Scale, leaps: LeapTable) -> Outcome {
  instants = times.map(text => source.read(text, leaps)) catch invalid {
    fail bad_input(invalid.message)
  }

  io.with_stdout(add => for instant in instants { add("{target.show(instant, source, leaps)}\n") })
  :clear
}

fn run(options: Options) -> Outcome {
  leaps = read_leaps(options.leaps)
  definitions = read_network(options.network, leaps)
  match options.command {
    :check(files) => check(files, definitions, leaps)
    :plan(files, planning) => make_plan(files, planning, definitions, leaps)
    :convert(times, conversion) => {
      source = find_scale(definitions, conversion.from)
      convert(times, source, find_scale(definitions, conversion.to), leaps)
    }
  }
}

fn complain(message: Str) { Log.line("passes: {system.unquoted_line(message)}") }

fn main() -> u8 {
  claim is_all_input_good() or result == 2

  // The exit code never says that all is clear if there's a conflict, or the other way around.
  claim every Schedule.of(_) returned schedule {
    result == 3 or result == if schedule.conflicts.is_empty() { 0 } else { 1 }
  }

  // Nor that every contact is kept whole if one isn't, or the other way around.
  claim every Plan.of(_, _, _, _) returned plan {
    is_whole = every placement in plan.placements { placement.decision is :kept }
    result == 3 or result == if is_whole { 0 } else { 1 }
  }

  options = cli.read<Options>("passes") catch e { return cli.report(e) }
  outcome = run(options) catch failure {
    match failure {
      BadInput(bad) => {
        for message in bad.messages { complain(message) }
        Outcome.bad_input
      }
      io.Error(reason) => {
        complain("the output is incomplete: {reason}")
        Outcome.output_lost
      }
    }
  }

  outcome.exit_code
}

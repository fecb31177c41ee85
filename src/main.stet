// showgo COMMAND FILE
//
// Checks a musical's understudy cover against absences.
import cli
import io
import system
import ./absences { AbsenceSize }
import ./booklet
import ./casting
import ./company { Company, Performer, Performers }
import ./company_file
import ./lessons
import ./masks
import ./plans { LessonCount }
import ./risks
import ./sheets
import ./turns
import ./verdict { is_complete, is_present }

// Checks a musical's understudy cover. FILE has lines like these:
//
//     scene Storm
//     role Captain: Storm
//     performer Ada: *Captain
//     performer Bo: Captain
//     performer Cy:
//     learner Cy: Captain
//
// A star marks the role that a performer usually plays.
// A learner line lists the roles that a performer could be taught.
type Command =
  // print the cover sheet for when these people are out (--turn NAME says whose turn it is)
  | cover(file: cli.File, absent: List<Text>, CoverOptions)
  // print the usual cast, and the changes to it for every set of absences
  | sheets(file: cli.File, UpTo<1>)
  // list the combinations of absences that would cancel the show
  | risks(file: cli.File, UpTo<4>)
  // find the most useful role to teach next
  | teach(file: cli.File, UpTo<4>)
  // plan a schedule of lessons, picking the most useful one at each step
  | plan(file: cli.File, UpTo<4>, PlanOptions)

// If an option is repeated, cli keeps just its last value. So --turn is a list, which lets a second
// one be refused.
data CoverOptions {
  turns: List<Text>,  // the performer whose turn it is to go on, if that moves no more people
}

fn CoverOptions.turn(self) -> Text? {
  if @turns.size > 1 { fail cli.invalid("showgo", "--turn was given twice") }
  @turns.first()
}

data UpTo<by_default> {
  size: AbsenceSize = by_default,  // the most people who are out at once
}

data PlanOptions {
  in_all: LessonCount = 5,  // the most lessons in all
  per_pupil: LessonCount?,  // the most lessons for one pupil, with no limit by default
}

Command is cli.Cli
CoverOptions is cli.Cli { turns as "--turn NAME" }
UpTo<by_default> is cli.Cli { size as "-n --up-to N" }
PlanOptions is cli.Cli { in_all as "--lessons N", per_pupil as "--each N" }

table Outcome | exit_code: u8 {
  fine        | 0
  canceled    | 1
  bad_input   | 2
}

type BadInput { message: Text }

fn main() -> u8 {
  outcome = run() catch error {
    return match error {
      cli.Error(misuse) => cli.report(misuse)
      BadInput(bad) =>
        io.report(Outcome.bad_input.exit_code, "showgo: {system.unquoted_line(bad.message)}")
      io.Error(reason) => io.report(Outcome.bad_input.exit_code, "showgo: {reason}")
    }
  }

  outcome.exit_code
}

fn run() -> Outcome {
  // If cli printed the help itself, a failure to write it would exit with 101.
  command = cli.read<Command>("showgo", prints_help: false) catch error {
    if error.reason is not :help { fail error }
    print(error.help.map(line => help_line("{line}")).join(""))
    return :fine
  }

  match command {
    :cover(file, names, options) => {
      turn = options.turn()  // A second turn is reported before any mistake in the file.
      print_cover(load(file), names, turn)
    }
    :sheets(file, up_to) => print_sheets(load(file), up_to.size)
    :risks(file, up_to) => print_risks(load(file), up_to.size)
    :teach(file, up_to) => print_advice(load(file), up_to.size)
    :plan(file, up_to, options) => print_plan(load(file), up_to.size, options)
  }
}

// The help from cli says that every list can be repeated, which isn't so for --turn.
fn help_line(line: Str) -> Text {
  shown = if line.starts_with("  --turn ") { line.trim_suffix(" (can be repeated)") } else { line }
  "{shown}\n"
}

fn load(file: cli.File) -> Company {
  claim if succeeds { is_complete(result) }

  company_file.parse(io.read_text(file.path())) catch company_file.Mistake(mistake) {
    place = if mistake.line_number is some(number) { ":{number}" } else { "" }
    fail BadInput { message: "{file.text()}{place}: {mistake.message}" }
  }
}

fn print_cover(company: Company, absent_names: [Text], turn_name: Text?) -> Outcome {
  proved require is_complete(company)

  var absent: Performers = 0
  for name in absent_names { absent |= masks.only(performer_called(company, name)) }
  turn: Performer? = if turn_name is some(name) { turn_taker(company, absent, name) } else { none }

  verdict = match turn {
    some(performer) => turns.cover(company, absent, performer)
    none => casting.cover(company, absent)
  }

  var sheet = sheets.full_sheet(company, absent, verdict)
  if turn is some(performer) { sheet.add(turns.footnote(company, verdict, performer)) }
  print(sheet)
  if verdict is :goes_on(_) { :fine } else { :canceled }
}

fn turn_taker(company: Company, absent: Performers, name: Str) -> Performer {
  claim if succeeds { is_present(company, absent, result) }

  performer = performer_called(company, name)
  if masks.has(absent, performer) {
    spelling = company.performers.name(performer)
    fail BadInput { message: "\"{name}\" can't have a turn, since {spelling} is absent" }
  }

  performer
}

fn performer_called(company: Company, name: Str) -> Performer {
  claim if succeeds { result < company.performers.count() }

  company.performers.find(name)
    else fail BadInput { message: "there is no performer called \"{name}\"" }
}

// There can be gigabytes of sheets, so they're printed as they're found.
fn print_sheets(company: Company, up_to: AbsenceSize) -> Outcome {
  proved require is_complete(company)

  io.with_stdout(add => booklet.write(company, up_to, add))
  :fine
}

fn print_risks(company: Company, up_to: AbsenceSize) -> Outcome {
  proved require is_complete(company)

  found = risks.survey(company, up_to)
  io.with_stdout(add => found.write(company, add))
  if found.dangers.is_empty() { :fine } else { :canceled }
}

fn print_advice(company: Company, up_to: AbsenceSize) -> Outcome {
  proved require is_complete(company)

  print(lessons.advise(company, company.performers.all(), up_to).describe(company))
  :fine
}

fn print_plan(company: Company, up_to: AbsenceSize, options: PlanOptions) -> Outcome {
  proved require is_complete(company)

  limits = plans.Limits { in_all: options.in_all, per_pupil: options.per_pupil }
  plan = plans.plan(company, up_to, limits)
  print(plan.describe(company))
  if plan.outlook is :all_saved { :fine } else { :canceled }
}

fn print(text: Str) { io.with_stdout(add => add(text)) }

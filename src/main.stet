// The command: reads the arguments, opens the store, and prints the answer or the failure.
import cli
import io
import system
import time
import ./catalog
import ./changes { Change, LinkChange }
import ./csv_input
import ./dates { Period }
import ./names { Name, NewName }
import ./planner
import ./query
import ./report
import ./revisions { Revision }
import ./rollup { Milligrams, Quantity }
import ./saved_levels
import ./storage/runs
import ./storage/store
import ./substances { Substance }
import ./verdicts
import ./declarations { Amounts, Kind, NewDeclaration }

// No command can store a link without the search for cycles.
claim never uses store.Store.commit except [changes.apply]

// Nor can one write a file by itself, or read the store's files without their checksums.
claim never uses files except [
  read_changes,
  store.create,
  store.open,
  store.Store.commit_merged,
  runs.open,
  runs.read_checked,
]

// The store's files are only reached through its open folder. The folder's path may lead to another
// store by now, which this command hasn't locked or read.
claim never uses files except [
  read_changes,
  io.Folder.open_or_create,
  io.Folder.open_to_read,
  io.Folder.open_to_edit,
  io.Folder.lock,
  io.Folder.exists,
  io.Folder.list_names,
  io.Folder.open,
  io.Folder.open_to_write,
  io.Folder.save,
  io.Folder.save_with,
  io.Folder.remove,
  io.File.read_all,
  io.File.read_exact,
  system.Disk.lock,
]

// Keeps parts lists and suppliers' declarations, and totals a substance for each vehicle.
data Options { folder: cli.File, command: Command }

Options is cli.Cli { folder as "STORE", command as "COMMAND" }

type Command =
  | init  // make an empty store
  | link(assembly: NewName, component: NewName, quantity: Quantity, Dates)  // set a quantity
  | unlink(assembly: Name, component: Name, Dates)  // stop using a component
  // give a part's contents, as SUBSTANCE=MG
  | declare(part: NewName, contents: Contents, Dates, DeclareOptions)
  | withdraw(part: Name, Dates)  // remove a declaration
  | load(Files)  // read links and declarations from CSV files, as one change
  | show(part: Name)  // print what's stored about a part
  | total(substance: Name, vehicles: List<Name>, TotalOptions)  // total a substance
  | compact  // merge the store's files, checking every row

data Dates {
  from: time.Date?,     // the first day
  through: time.Date?,  // the last day
}

Dates is cli.Cli { from as "--from DATE", through as "--through DATE" }

data DeclareOptions {
  partial: Bool,  // set only the substances named, and don't count the others as 0 mg
}

DeclareOptions is cli.Cli

data Files {
  links: cli.File?,  // with the columns assembly, component, quantity, from and through
  // with the columns part, substance, milligrams, and maybe from and through
  declarations: cli.File?,
  partial: Bool,  // set only the substances named, and don't count the others as 0 mg
}
  where links is not none or declarations is not none, "give --links, --declarations or both",
    declarations is not none or not partial, "--partial needs --declarations"

Files is cli.Cli

data TotalOptions {
  on: time.Date?,            // the date of the parts lists, if it isn't today in UTC
  paths: Size = 5,           // how many of each vehicle's heaviest paths to list
  limit: Milligrams?,        // exit with 4 unless every total is complete and at most this
  plan: planner.Direction?,  // work in this direction, and not the cheaper one
  no_save: Bool,             // save no levels, and let other such queries run meanwhile
  explain: Bool,             // say how the answer was worked out
}

TotalOptions is cli.Cli { on as "--on DATE", limit as "--limit MG", plan as "--plan" }

type Contents = List<Text> where it.size > 0

data BadArgument { message: Text }

// What a command prints, and how it exits once that has been written.
data Output { text: Text = "", exit: Exit = :done }

fn Dates.period(self) -> Period {
  Period.between(@from, @through) else fail BadArgument { message: "--through is before --from" }
}

fn kind_for(is_partial: Bool) -> Kind {
  if is_partial { :partial } else { :whole }
}

fn parse_content(text: Str) -> (NewName, Milligrams)? {
  (spelling, amount) = text.cut_last('=')
  substance = names.new_name(spelling) catch flaw {
    match flaw {
      :not_a_name => return none
      :invisible_end => fail BadArgument {
        message: "a substance can't start or end with an invisible character: {text}",
      }
    }
  }

  (substance, try Milligrams.of(try (try amount).to_int()))
}

fn parse_amounts(contents: [Text]) -> Amounts {
  var declaration = NewDeclaration()
  for text in contents {
    (substance, milligrams) = parse_content(text)
      else fail BadArgument { message: "expected SUBSTANCE=MG, in whole milligrams: {text}" }
    declaration.add(substance, milligrams) catch twice {
      fail BadArgument { message: "{twice.first_spelling} is given twice" }
    }
  }

  declaration.finish()
}

fn read_changes(file: Path, parse: fn(Str) -> List<Change> fails csv_input.BadRow) -> List<Change> {
  text = io.read_text(file) catch e { fail BadArgument { message: e.unquoted() } }
  parse(text) catch row {
    fail BadArgument { message: "{file}, line {row.line}: {row.message}" }
  }
}

fn Files.read(self) -> List<Change> {
  var wanted = List<Change>()
  if @links is some(file) { wanted.append(read_changes(file.path(), csv_input.links)) }
  if @declarations is some(file) {
    wanted.append(
      read_changes(file.path(), text => csv_input.declarations(text, kind_for(@partial)))
    )
  }

  wanted
}

fn change(folder: Path, wanted: [Change]) {
  var opened = store.open(folder, :writing)
  if not changes.apply(edit opened, wanted) { Log.line("rollup: nothing needed to change") }
}

fn show(folder: Path, name: Str) -> Text {
  var opened = store.open(folder, :reading)
  catalog.check_exists(edit opened, name)
  report.of_part(name, catalog.part(edit opened, name), catalog.users(edit opened, name))
}

fn total(folder: Path, spelling: Str, vehicles: [Name], options: TotalOptions) -> Output {
  // A limit is met just when there are vehicles, and all of them are known to be within it.
  claim if succeeds {
    any query.answer(_, _) returned found {
      is_unmet =
        options.limit is some(allowed) and not verdicts.all_are_within(found.totals, allowed)
      result.exit == if is_unmet { Exit.not_cleared } else { Exit.done }
    }
  }

  // With a limit or without, the output starts with the whole report.
  claim if succeeds {
    any report.of_answer(_, _, _) returned text { result.text.starts_with(text) }
  }

  // The verdict on those totals comes straight after the report, and only --explain adds more.
  claim if succeeds and options.limit is some(allowed) {
    any query.answer(_, _) returned found {
      any report.of_answer(_, _, reported) returned text {
        judged = report.of_verdict(verdicts.judge(found.totals, allowed))
        work = if options.explain { report.of_work(found.work) } else { "" }
        identical(reported, found) and result.text == text + judged + work
      }
    }
  }

  date = options.on else time.date(Clock.now())
  question = query.Question {
    scope: catalog.Scope { substance: Substance(spelling), day: date.day_number() },
    vehicles: vehicles.map(vehicle => Text(vehicle)),
    direction: options.plan,
    path_count: options.paths,
  }

  var opened = store.open(folder, if options.no_save { :reading } else { :writing })
  answer = query.answer(edit opened, question)
  var output = Output { text: report.of_answer(spelling, question.scope.day, answer) }
  if options.limit is some(limit) {
    verdict = verdicts.judge(answer.totals, limit)
    output.text.add(report.of_verdict(verdict))
    if not verdict.passes() { output.exit = :not_cleared }
  }

  if options.explain { output.text.add(report.of_work(answer.work)) }
  output
}

fn compact(folder: Path) {
  var opened = store.open(folder, :writing)
  opened.compact()
}

// Returns the output, so that it's printed once the store is closed, and a slow reader holds up no
// other command.
fn run(folder: Path, command: Command) -> Output {
  match command {
    :init => store.create(folder)
    :link(assembly, component, quantity, days) => {
      change(folder, [:link(LinkChange { assembly, component, period: days.period(), quantity })])
    }
    :unlink(assembly, component, days) => {
      link = LinkChange { assembly, component, period: days.period(), quantity: none }
      change(folder, [:link(link)])
    }
    :declare(part, contents, days, options) => {
      period = days.period()
      revision = Revision.declaring(kind_for(options.partial), period, parse_amounts(contents))
      change(folder, [:revise(part, revision)])
    }
    :withdraw(part, days) => change(folder, [:revise(part, :withdrawal(days.period()))])
    :load(files) => change(folder, files.read())
    :show(part) => return Output { text: show(folder, part) }
    :total(substance, vehicles, options) => return total(folder, substance, vehicles, options)
    :compact => compact(folder)
  }

  Output {}
}

table Exit       | code: u8 {
  done           | 0
  refused        | 1
  bad_input      | 2
  storage_failed | 3
  not_cleared    | 4
}

fn stop(exit: Exit, message: Str) -> u8 {
  io.report(exit.code, "rollup: {system.unquoted_line(message)}")
}

// This looks at the arguments themselves, since a request for help leaves them unparsed.
fn is_limit_given() -> Bool {
  for argument in Env.args() {
    if argument == "--" { break }
    if argument == "--limit" or argument.starts_with("--limit=") { return true }
  }

  false
}

fn main() -> u8 {
  // A total exits with 0 only if that was its answer, and all of its text has been written.
  claim every total returned answer {
    if result == 0 { answer.exit is :done and io.printed() == answer.text.bytes }
  }

  options = cli.read<Options>("rollup", reject_repeats: true, prints_help: false) catch e {
    // Help exits with 0, which a script that passed on a vehicle named -h would take for a yes.
    if e.reason is :help and is_limit_given() {
      return stop(:bad_input, "--limit can't be given with -h or --help")
    }

    return cli.report(e)
  }

  output = run(options.folder.path(), options.command) catch failure {
    return match failure {
      changes.Refusal(refusal) => stop(:refused, refusal.describe())
      catalog.NoSuchPart(part) => stop(:refused, "there's no part named {part.name}")
      BadArgument(bad) => stop(:bad_input, bad.message)
      store.FolderProblem(:no_store) =>
        stop(:storage_failed, "there's no store in {options.folder}")
      store.FolderProblem(:has_other_files) => {
        stop(:storage_failed, "{options.folder} has files in it, but no store")
      }
      store.DerivedFault(fault) => stop(:storage_failed, saved_levels.describe(fault))
      runs.Damaged(damaged) => stop(:storage_failed, damaged.describe())
      io.Error(e) => stop(:storage_failed, e.unquoted())
    }
  }

  io.with_stdout(add => add(output.text)) catch e {
    return stop(:storage_failed, "the output is incomplete: {e.unquoted()}")
  }

  output.exit.code
}

// The `copies` command. Only this module reads files or prints.
import cli
import io
import system
import time { Date }
import ./bounds { Bounds, Unmet }
import ./demand { Demand }
import ./histories { Histories }
import ./history { Copies }
import ./ledger
import ./limits { Limit, Limits }
import ./network { Network }
import ./packing
import ./pieces { GaveUp, Split }
import ./print_run { BundleSize, PrintRun }
import ./quick
import ./report { Night }
import ./sheet { Mistake }

// Estimates each newsstand's demand despite sellouts, and divides a print run among them.
// FOLDER holds agents.csv, markets.csv and deliveries.csv.
// A plan also obeys its limits.csv and vans.csv, if it has them.
type Command =
  | demand(folder: cli.File)      // print each agent's estimated demand, as CSV
  | plan(folder: cli.File, Plan)  // print a packing list for each van

data Plan {
  date: Date,           // the day that the papers go out, such as 2027-01-31
  print_run: Copies,    // the copies printed
  bundle: BundleSize,   // the copies in a bundle
  reserve: Copies = 0,  // the copies to keep back
  serve_all: Bool,      // give each stand a first bundle before any gets an extra one
}

Command is cli.Cli
Plan is cli.Cli { date as "--date DATE" }

type Failure = bad_books(Text) | bad_run(Text) | read_failed(Text) | write_failed(Text)

// Passes one of the folder's files to `parse`, and adds the file's name to any mistake.
fn read_sheet<T: Owned>(folder: Path, name: Str, parse: fn(Str) -> T fails Mistake) -> T {
  bytes = io.read("{folder}/{name}") catch e { fail Failure.read_failed("{e}") }
  parse(sheet.text_of(bytes)) catch mistake {
    place = if mistake.line is some(line) { "{name}, line {line}" } else { "{name}" }
    fail Failure.bad_books("{place}: {mistake.message}")
  }
}

// Returns none if the folder has nothing of that name, in any capitals. A link to nothing can't be
// read.
fn read_optional_sheet<T: Owned>(folder: Path, name: Str, parse: fn(Str) -> T fails Mistake) -> T? {
  names = io.list_names(folder) catch e { fail Failure.read_failed("{e}") }
  if names.first_where(other => other != name and other.equals_no_case_ascii(name)) is some(other) {
    fail Failure.read_failed("\"{other}\" wouldn't be read, since the name has to be {name}")
  }

  if names.has(name) { read_sheet(folder, name, parse) } else { none }
}

// Returns none if `read` gives up or the file changes or fails. The plain reader then says what's
// wrong, if anything is.
fn read_quickly<T: Owned>(path: Path, read: fn(io.File, Split) -> T fails GaveUp) -> T? {
  claim if result is not none { io.File.fail_if_changed returned _ }

  {
    file = io.open(path)
    file.fail_if_changed(() => read(file, pieces.split_for(file.size())))
  } catch _ {
    none
  }
}

fn read_at(file: io.File, at: Int, edit buffer: [u8]) -> Int {
  file.read_at(at, edit buffer) catch _ { fail GaveUp {} }
}

fn read_agents(folder: Path) -> Network {
  found = read_quickly("{folder}/agents.csv", (file, split) => {
    quick.read_agents((at, edit buffer) => read_at(file, at, edit buffer), split)
  })

  found else read_sheet(folder, "agents.csv", text => network.read_agents(text))
}

fn read_deliveries(folder: Path, network: Network) -> Histories {
  found = read_quickly("{folder}/deliveries.csv", (file, split) => {
    quick.read_histories((at, edit buffer) => read_at(file, at, edit buffer), network, split)
  })

  if take found is some(histories) { return histories }
  :listed(read_sheet(folder, "deliveries.csv", text => ledger.read_histories(text, network)))
}

// `demands` has an item for each of the network's agents.
type Books { network: Network, demands: List<Demand> }

fn read_books(folder: Path) -> Books {
  // The demands are the estimates from this network's deliveries.
  claim if succeeds {
    last demand.estimate(estimated, pasts) returned estimates
      and identical(result.network, estimated)
      and identical(result.demands, estimates)
      and last read_deliveries(_, served) returned found
      and identical(served, estimated)
      and identical(pasts, found)
  }

  // The markets come first, since a row's kind of day is decided as it's read.
  claim before read_deliveries(_, _) { Network.read_markets returned _ }

  var agents = read_agents(folder)
  read_sheet(folder, "markets.csv", text => agents.read_markets(text))
  histories = read_deliveries(folder, agents)
  demands = demand.estimate(agents, histories) catch _ {
    fail Failure.bad_books(
      "deliveries.csv: no delivery has both arrived and had its returns counted"
    )
  }

  Books { network: agents, demands }
}

fn read_limits(folder: Path, network: Network, date: Date) -> Limits {
  claim if succeeds {
    result.capacities.size == network.vans.size
      and result.agents.size == network.agents.size
      and every at, agent in network.agents { result.van_of[at] == Int(agent.van) }
  }

  agents =
    read_optional_sheet(folder, "limits.csv", text => limits.read_limits(text, network, date))
  capacities =
    read_optional_sheet(folder, "vans.csv", text => limits.read_capacities(text, network))
  Limits {
    agents: agents else List.filled(network.agents.size, Limit {}),
    van_of: network.agents.map(agent => Int(agent.van)),
    capacities: capacities else List<Copies?>.filled(network.vans.size, none),
  }
}

fn print(fill: fn(fn([u8]) fails io.Error) fails io.Error) {
  io.with_stdout(fill) catch e {
    fail Failure.write_failed("the output is incomplete: {e.text()}")
  }
}

fn print_demand(folder: Path) {
  books = read_books(folder)
  print(add => report.demand_table(books.network, books.demands, add))
}

fn print_run_of(plan: Plan) -> PrintRun {
  PrintRun(plan.print_run, plan.reserve, plan.bundle, plan.serve_all) catch problem {
    :loose_copies(loose) =
      problem else fail Failure.bad_run("the reserve is more than the print run")
    (larger, smaller) = (plan.reserve + loose, plan.reserve + loose - plan.bundle)
    choices = if smaller >= 0 { "{smaller} or {larger}" } else { "{larger}" }
    fail Failure.bad_run(
      "the print run less the reserve isn't whole bundles of {plan.bundle}; try --reserve {choices}"
    )
  }
}

fn explain(unmet: Unmet, network: Network, run: PrintRun) -> Text {
  match unmet {
    :no_bundles_fit(agent) => "agent \"{network.id(agent)}\" can't get whole bundles of "
      + "{run.bundle_size} between its minimum and its maximum"
    :van_too_small(van, needed) =>
      "the minimums on van \"{network.vans[van]}\" need {needed} copies, "
        + "which is more than it can carry"
    :run_too_small(needed) => "the minimums need {needed} copies, "
      + "but the print run less the reserve is {run.copies - run.reserve}"
    :run_too_large(reserve) =>
      "the agents and vans can't take the print run less the reserve; " + "try --reserve {reserve}"
  }
}

fn print_plan(folder: Path, plan: Plan) {
  // The run that's divided is the one that was asked for, by each agent's own demand on that date.
  claim before packing.pack(network, curves, divided) {
    divided.run.copies == plan.print_run
      and divided.run.reserve == plan.reserve
      and divided.run.bundle_size == plan.bundle
      and divided.run.serves_all == plan.serve_all
      and last read_books returned books
      and identical(network, books.network)
      and curves.size == books.demands.size
      and every agent, curve in curves {
        identical(curve, books.demands[agent].on(network.day_kind(agent, plan.date)))
      }
  }

  // And the lists are of those loads.
  claim before Night.packing_lists(night, loads, _) {
    last packing.pack(_, _, divided) returned packed
      and loads == packed
      and identical(night.run, divided.run)
  }

  claim before Night.packing_lists(night, _, _) {
    last read_books returned books
      and identical(night.network, books.network)
      and identical(night.demands, books.demands)
      and night.date == plan.date
  }

  claim before Night.packing_lists(_, loads, _) {
    loads.sum(load => load.stops.sum(stop => stop.bundles)) * plan.bundle + plan.reserve
      == plan.print_run
  }

  // No list puts an agent outside the limits that were read for that date, or overloads a van.
  claim before Night.packing_lists(night, loads, _) {
    last read_limits(_, limited, date) returned promised
      and identical(limited, night.network)
      and date == plan.date
      and night.limits == promised
      and every van, load in loads { load.keeps_to(promised, van, plan.bundle) }
  }

  // Any list that meets the limits could be chosen, and they're refused only if none does.
  claim before packing.pack(_, _, divided) {
    last read_limits returned promised and every held: List<Int> {
      if promised.allow(held, plan.bundle) and held.sum() == divided.run.bundles {
        divided.allow(held)
      }
    }
  }

  claim before explain(_, _, _) {
    last read_limits returned promised and every held: List<Int> {
      not (promised.allow(held, plan.bundle)
        and held.sum() * plan.bundle + plan.reserve == plan.print_run)
    }
  }

  claim if succeeds { Night.packing_lists.calls.size == 1 }

  print_run = print_run_of(plan)
  books = read_books(folder)
  curves = List.filled_by(books.demands.size, agent => {
    books.demands[agent].on(books.network.kind_of_day(agent, plan.date))
  })

  promised = read_limits(folder, books.network, plan.date)
  bounds = Bounds(promised, print_run) catch unmet {
    fail Failure.bad_run(explain(unmet, books.network, print_run))
  }

  loads = packing.pack(books.network, curves, bounds)
  night = Night {
    network: books.network,
    demands: books.demands,
    limits: promised,
    date: plan.date,
    run: print_run,
  }

  print(add => night.packing_lists(loads, add))
}

fn run(command: Command) {
  match command {
    :demand(folder) => print_demand(folder.path())
    :plan(folder, plan) => print_plan(folder.path(), plan)
  }
}

fn report_error(exit_code: u8, message: Str) -> u8 {
  io.report(exit_code, "copies: {system.unquoted_line(message)}")
}

fn main() -> u8 {
  command = cli.read<Command>("copies") catch e { return cli.report(e) }
  run(command) catch failure {
    return match failure {
      :bad_books(message) => report_error(1, message)
      :bad_run(message) | :read_failed(message) => report_error(2, message)
      :write_failed(message) => report_error(3, message)
    }
  }

  0
}

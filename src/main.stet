import cli
import io
import settings
import sockets
import system
import ./findings { Conclusion }
import ./orders { Order }
import ./postgres { Isolation, Postgres }
import ./replay
import ./report
import ./script { Script }
import ./search

type Count = Int where it >= 1

// Runs a script's database sessions in each possible order, and flags results that no one-at-a-time
// run produces. DATABASE_URL names the test engine, as in postgres://user:password@host/database.
// Exits with 0 if it passed, 1 if an outcome was flagged, 2 if it failed, or 3 if inconclusive.
data Options {
  script: cli.File,
  isolation: Isolation?,        // the sessions' default isolation level
  budget: Count = 1000,         // the most orders to try; if there are more, a random sample
  seed: Int = 0,                // chooses that sample
  serial_budget: Count = 1000,  // the most one-at-a-time orderings to compare an outcome with
  jobs: Count = 4,              // how many trials to run at once
  timeout: Duration = 5s,       // how long a trial may be unable to go on before it's stuck
  replay: Text?,                // try only this order, as in ann,bo,ann
} where timeout > 0s, "--timeout must be more than 0s"

Options is cli.Cli {
  script as "SCRIPT", isolation as "--isolation", jobs as "-j --jobs", replay as "--replay ORDER"
}

type CannotStart { message: Text }

fn main() -> u8 {
  options = cli.read<Options>("interleave") catch e { return cli.report(e) }
  run(options) catch e { complain(e.message) }
}

fn run(options: Options) -> u8 {
  loaded = load_script(options.script.path(), "{options.script}")
  chosen = if options.replay is some(text) { read_order(loaded, text) } else { none }
  engine = Postgres {
    address: engine_address(),
    isolation: options.isolation,
    timeout: options.timeout,
  }

  limits = search.Options {
    budget: options.budget,
    serial_budget: options.serial_budget,
    jobs: options.jobs,
    seed: options.seed,
  }

  (findings, received) = sockets.until_signal([:int, :term, :hup], engine.time_limit() * 2, () => {
    match chosen {
      some(order) => search.replay(engine, loaded, limits, order)
      none => search.explore(engine, loaded, limits)
    }
  })

  var exit_code = findings.conclusion().exit_code
  io.write_stdout(report.format(loaded, findings)) catch e {
    exit_code = complain("the report is incomplete: {e}")
  }

  for error in findings.errors { _ = complain(error.message) }
  if received is some(signal) { Signals.exit_with_signal(signal) }
  exit_code
}

fn load_script(path: Path, name: Str) -> Script {
  text = io.read_text(path) catch e { fail CannotStart { message: "{e}" } }
  script.parse(text) catch e {
    fail CannotStart { message: "{name}:{e.line}: {e.problem.message}" }
  }
}

fn read_order(loaded: Script, text: Str) -> Order {
  replay.parse(loaded, text) catch e { fail CannotStart { message: "--replay: {e.message()}" } }
}

fn engine_address() -> settings.Postgres {
  found = settings.postgres("DATABASE_URL") catch e { fail CannotStart { message: "{e}" } }
  address = found else fail CannotStart { message: "set DATABASE_URL to the test engine's address" }

  // Ignoring an option such as sslmode=require would be worse than refusing it.
  for (name, value) in address.options {
    if name != "sslmode" or value is not "disable" | "allow" | "prefer" {
      fail CannotStart { message: "DATABASE_URL: this {name} option isn't supported" }
    }
  }

  address
}

fn complain(message: Str) -> u8 {
  io.report(Conclusion.failed.exit_code, "interleave: {system.unquoted_line(message)}")
}

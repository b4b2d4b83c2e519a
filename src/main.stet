// An overload test server that sheds calls by importance and user journey. See README.md.
import cli
import net
import tasks
import server/listener
import ./gate { TargetDelay, WorkerCount }
import ./shedder { Settings, Shedder }
import ./state { Shared, State }
import ./talk
import ./workers

// The shedder's decisions are only asked for by the methods that are proved to pass them on.
claim never uses Shedder.begin except [State.obey]
claim never uses Shedder.submit except [State.submit]
claim never uses Shedder.start_next except [State.start_next]
claim never uses Shedder.complete except [State.complete]
claim never uses Shedder.tick except [State.tick]
claim never uses Shedder.shut_down except [State.shut_down]
claim never uses Shedder.withdraw except [State.leave]
claim never uses Shedder.end_journey except [State.obey]

// A call is only answered because it was refused or has run.
claim never uses State.answer except [State.refuse, State.complete]

type JourneyTimeout = Duration where it > 0s

// Runs simulated calls, and sheds whole journeys when there are too many.
data Options is cli.Cli {
  listen: net.Address,               // where clients connect
  workers: WorkerCount = 8,          // how many calls can run at once
  target_delay: TargetDelay = 50ms,  // the queue delay above which calls are shed
  seed: u64 = 0,                     // decides which journeys are favored
  // how long a journey may be quiet before it counts as abandoned
  journey_timeout: JourneyTimeout = 30s,
}

// The exit code is 2 for a bad option, and 1 for any other failure.
fn main() {
  options = cli.read<Options>("shed")
  settings = Settings {
    workers: options.workers,
    target_delay: options.target_delay,
    seed: options.seed,
    journey_timeout: options.journey_timeout,
  }

  with Shared = state.new(Shedder(settings, Clock.monotonic())) {
    has_listened = listener.serve(
      options.listen.host,
      options.listen.port,
      talk.options,
      port => Console.line("listening on {options.listen.line_with_port(port)}"),
      talk.handle_connection,
      talk.send_goodbye,
      background: () => workers.run_all(options.workers),
    )
    if not has_listened { tasks.quit(1) }
  }
}

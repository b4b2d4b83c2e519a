// The lines that clients send and receive. README.md describes them.
import ./calls { Call, Importance, Name, Refusal, Run }
import ./ledger { Ending, NotEnded }
import ./plans { Plan, Step, Verdict }
import ./shedder { Report }

pub const max_line_size = 512

// A begin may be longer, so that it has room for the most steps under the longest names.
pub const max_begin_size = "begin ".size + 64 + plans.most_steps * (" critical ".size + 64)

const max_duration = 1h

pub type Command =
  | begin(journey: Name, Plan)
  | call(Call)
  | end(journey: Name, Ending)
  | report
  | costs

// Why a line was rejected. The client is told `message`.
pub table BadLine | message: Str {
  command         | "not a command"
  name            | "a name is 1 to 64 letters, digits or any of -_.:/"
  importance      | "the importance is critical, high, normal or low"
  duration        | "a time is a whole number of milliseconds, up to an hour"
  plan            | "a plan is 1 to 32 steps, each an importance and a kind"
  too_long        | "a line is at most 512 bytes"
  begin_too_long  | "a begin is at most 2438 bytes"
  no_memory       | "the server is out of memory"
  id_in_use       | "a call with that id hasn't been answered yet"
}

pub fn is_begin(start_of_line: [u8]) -> Bool { start_of_line.starts_with("begin ") }

pub fn parse_command(line: [u8]) -> Command fails BadLine {
  text = line.utf8() else fail BadLine.command
  words = text.words().list()
  match words {
    ["begin", journey, ..] => :begin(parse_name(journey), parse_plan(words[2..]))
    ["call", id, journey, importance, deadline, kind, cost] => :call(Call {
      id: parse_name(id),
      journey: parse_name(journey),
      importance: parse_importance(importance),
      time_allowed: parse_duration(deadline),
      kind: parse_name(kind),
      cost: parse_duration(cost),
    })
    ["finish", journey] => :end(parse_name(journey), :finished)
    ["abandon", journey] => :end(parse_name(journey), :abandoned)
    ["report"] => :report
    ["costs"] => :costs
    else => fail BadLine.command
  }
}

fn parse_plan(words: [Str]) -> Plan fails BadLine {
  var steps = List<Step>()
  for pair in words.chunks(2) {
    [importance, kind] = pair else fail BadLine.plan
    steps.push(Step { importance: parse_importance(importance), kind: parse_name(kind) })
  }

  Plan.of(steps) else fail BadLine.plan
}

fn parse_importance(word: Str) -> Importance fails BadLine {
  Importance.from_name(word) else fail BadLine.importance
}

fn parse_name(word: Str) -> Name fails BadLine { Name.of(word) else fail BadLine.name }

fn parse_duration(word: Str) -> Duration fails BadLine {
  ms = word.parse_digits(10) else fail BadLine.duration
  if ms > max_duration.ms() { fail BadLine.duration }
  Duration.from_ms(Int(ms))
}

pub fn error_line(bad: BadLine) -> Text { "error {bad.message}\n" }

pub fn verdict_line(journey: Name, verdict: Verdict) -> Text {
  match verdict {
    :begun => "begun {journey}\n"
    :already => "already {journey}\n"
    :shutdown => "declined {journey} shutdown\n"
    :declined(rank, door) => "declined {journey} rank={rank} door={door}\n"
  }
}

pub fn result_line(run: Run, ended: MonotonicTime) -> Text {
  waited = run.started - run.attempt.arrived
  ran = ended - run.started
  outcome = if run.is_late(ended) { "late" } else { "done" }
  "{outcome} {run.attempt.call.id} waited_ms={waited.ms()} ran_ms={ran.ms()}\n"
}

pub fn refusal_line(refusal: Refusal) -> Text {
  id = refusal.attempt.call.id
  match refusal.reason {
    :shed(threshold) => "refused {id} shed rank={refusal.attempt.rank} threshold={threshold}\n"
    :deadline => "refused {id} deadline\n"
    :shutdown => "refused {id} shutdown\n"
    :withdrawn => "refused {id} withdrawn\n"
    :abandoned => "refused {id} abandoned\n"
  }
}

pub fn ended_line(journey: Name, ending: Ending, work: Duration) -> Text {
  "{ending.name} {journey} work_ms={work.ms()}\n"
}

pub fn not_ended_line(journey: Name, why: NotEnded) -> Text {
  match why {
    :unknown => "unknown {journey}\n"
    :busy => "busy {journey}\n"
    :unfinished(left) => "unfinished {journey} left={left}\n"
  }
}

pub fn report_line(report: Report) -> Text {
  fields = [
    "threshold={report.threshold}",
    "delay_ms={report.delay.ms()}",
    "calls={report.calls}",
    "waiting={report.waiting}",
    "running={report.tally.running}",
    "done={report.tally.done}",
    "late={report.tally.late}",
    "shed={report.tally.shed}",
    "deadline={report.tally.deadline}",
    "shutdown={report.tally.shutdown}",
    "withdrawn={report.tally.withdrawn}",
    "open={report.open_journeys}",
    "finished={report.totals.finished}",
    "broken={report.totals.broken}",
    "turned_away={report.totals.turned_away}",
    "open_ms={report.totals.open_work.ms()}",
    "useful_ms={report.totals.useful_work.ms()}",
    "wasted_ms={report.totals.wasted_work.ms()}",
    "door={report.door}",
    "declined={report.declined}",
  ]
  "report {fields.join(" ")}\n"
}

pub fn costs_line(costs: [(Name, Duration)]) -> Text {
  fields = costs.map(((kind, cost)) => " {kind}={(cost.float_seconds() * 1000.0).to_fixed(1)}")
  "costs{fields.join("")}\n"
}

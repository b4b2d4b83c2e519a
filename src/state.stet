// The state that connections and workers share: the shedder, and each client's unsent replies.
import shared_state { SharedState, Table, Tx, Visitor }
import tasks
import ./calls { Attempt, Call, ClientId, Name, Refusal, Run }
import ./ledger { Ending }
import ./protocol { BadLine, Command }
import ./shedder { Shedder }

pub const call_may_start = tasks.Notify.new()
const reply_added = tasks.Notify.new()

pub shared port Shared = SharedState<State>

pub type State {
  shedder: Shedder,
  clients: Table<ClientId, Client> = Table(),
  next_client: Int = 0,
}

// A connection empties its outbox before it reads another line, so the outbox only ever holds the
// replies to that line and to calls that were unanswered then.
type Client {
  outbox: shared_state.Queue<Text> = shared_state.Queue(),
  unanswered: shared_state.KeyQueue<Text> = shared_state.KeyQueue(),
}

fn Client.visit_tables(edit self, edit visitor: Visitor) {
  @outbox.visit(edit visitor)
  @unanswered.visit(edit visitor)
}

fn State.visit_tables(edit self, edit visitor: Visitor) {
  @shedder.visit_tables(edit visitor)
  @clients.visit_with_rows(edit visitor, Client.visit_tables)
}

pub fn new(take shedder: Shedder) -> SharedState<State> {
  shared_state.new(State { shedder }, State.visit_tables)
}

pub fn reply_added_for(client: ClientId) -> tasks.Notify { reply_added.derive(Int(client)) }

pub fn State.join(edit self) -> ClientId {
  client = ClientId(@next_client)
  @next_client += 1
  @clients.put(client, Client {})
  client
}

pub fn State.leave(edit self, client: ClientId, now: MonotonicTime) {
  claim before Shedder.withdraw(_, gone, _) { gone == client }

  if not @clients.at(client).unanswered.is_empty() { _ = @shedder.withdraw(client, now) }
  @clients.remove(client)
}

// How many of the unanswered calls there's a worker for, and how many more there are.
pub fn State.load(self) -> (Int, Int) {
  unanswered = @shedder.unanswered_calls()
  running = min(unanswered, @shedder.worker_count())
  (running, unanswered - running)
}

pub fn State.has_replies(self, client: ClientId) -> Bool {
  not @clients.at(client).outbox.is_empty()
}

// Whether the client has been sent an answer to every call.
pub fn State.is_settled(self, client: ClientId) -> Bool {
  @clients.at(client).unanswered.is_empty() and not @has_replies(client)
}

pub fn State.take_replies(edit self, client: ClientId) -> Text {
  edit outbox = @clients.at_to_edit(client).outbox
  var replies = ""
  while outbox.pop_front() is some(line) { replies.add(line) }
  replies
}

pub fn State.obey(edit self, edit tx: Tx, client: ClientId, command: Command, now: MonotonicTime)
    fails BadLine {
  claim before Shedder.submit(_, sender, call, arrived) {
    sender == client and command == :call(call) and arrived == now
  }

  claim before Shedder.begin(_, journey, plan, time) {
    command == :begin(journey, plan) and time == now
  }

  // A journey ends as its client said, since that decides whether its work was wasted.
  claim before Shedder.end_journey(_, journey, ending, _) { command == :end(journey, ending) }

  match command {
    :begin(journey, plan) =>
      @tell(client, protocol.verdict_line(journey, @shedder.begin(journey, plan, now)))
    :call(call) => @submit(edit tx, client, call, now)
    :end(journey, ending) => @tell(client, @end_journey(edit tx, journey, ending, now))
    :report => @tell(client, protocol.report_line(@shedder.report(now)))
    :costs => @tell(client, protocol.costs_line(@shedder.costs.list()))
  }
}

fn State.submit(edit self, edit tx: Tx, client: ClientId, call: Call, now: MonotonicTime)
    fails BadLine {
  claim if succeeds {
    Shedder.submit.calls.size == 1 and State.refuse.calls.size == 1
  }

  claim after Shedder.submit returned refusals { State.refuse(refusals: refusals) called }

  // If two calls shared an id, the client couldn't tell which of them a reply was about.
  edit unanswered = @clients.at_to_edit(client).unanswered
  if unanswered.has(call.id) { fail BadLine.id_in_use }
  unanswered.push_back(call.id)

  @refuse(edit tx, @shedder.submit(client, call, now))
  tx.wake_all(call_may_start)
}

fn State.end_journey(
  edit self,
  edit tx: Tx,
  journey: Name,
  ending: Ending,
  now: MonotonicTime,
) -> Text {
  claim State.refuse.calls.size <= 1
  claim after Shedder.end_journey returned ended { State.refuse(refusals: ended.1) called }

  (work, refusals) = @shedder.end_journey(journey, ending, now) catch why {
    return protocol.not_ended_line(journey, why)
  }

  @refuse(edit tx, refusals)
  protocol.ended_line(journey, ending, work)
}

pub fn State.start_next(edit self, edit tx: Tx, now: MonotonicTime) -> Run? {
  claim before Shedder.start_next(_, time) { time == now }
  claim Shedder.start_next.calls.size == 1 and State.refuse.calls.size == 1
  claim every Shedder.start_next returned picked { result == picked.0 }
  claim after Shedder.start_next returned picked { State.refuse(refusals: picked.1) called }

  (run, refusals) = @shedder.start_next(now)
  @refuse(edit tx, refusals)
  run
}

pub fn State.tick(edit self, edit tx: Tx, now: MonotonicTime) {
  claim before Shedder.tick(_, time) { time == now }
  claim State.refuse.calls.size == 1
  claim after Shedder.tick returned refusals { State.refuse(refusals: refusals) called }

  @refuse(edit tx, @shedder.tick(now))
  @offer_kept_calls(edit tx)
}

pub fn State.shut_down(edit self, edit tx: Tx, now: MonotonicTime) {
  claim State.refuse.calls.size == 1
  claim after Shedder.shut_down returned refusals { State.refuse(refusals: refusals) called }

  @refuse(edit tx, @shedder.shut_down(now))
}

pub fn State.complete(edit self, edit tx: Tx, run: Run, now: MonotonicTime) {
  claim Shedder.complete.calls.size == 1 and Shedder.complete(_, run, now) called
  claim State.answer.calls.size == 1
  claim before State.answer(_, _, attempt, line) {
    attempt == run.attempt and line == protocol.result_line(run, now)
  }

  @shedder.complete(run, now)
  @answer(edit tx, run.attempt, protocol.result_line(run, now))
  @offer_kept_calls(edit tx)
}

// A slow call that was kept from an idle worker may be able to start now.
fn State.offer_kept_calls(self, edit tx: Tx) {
  if @shedder.has_waiting_calls() { tx.wake_all(call_may_start) }
}

// It wakes nobody, which suits a reply to the command that the client's own task is running.
fn State.tell(edit self, client: ClientId, take line: Text) {
  @clients.at_to_edit(client).outbox.push_back(line)
}

fn State.refuse(edit self, edit tx: Tx, refusals: [Refusal]) {
  // Each refusal is answered once, in its own words.
  claim State.answer.calls.size == refusals.size
  claim before State.answer(_, _, attempt, line) {
    refusals.get(State.answer.calls.size) is some(refusal)
      and attempt == refusal.attempt
      and line == protocol.refusal_line(refusal)
  }

  for refusal in refusals {
    @answer(edit tx, refusal.attempt, protocol.refusal_line(refusal))
  }
}

fn State.answer(edit self, edit tx: Tx, attempt: Attempt, take line: Text) {
  // The answer goes to the client that made the call, and to no other.
  claim every other: ClientId {
    if other != attempt.client { identical(@clients.get(other), (old @clients).get(other)) }
  }

  claim if (old @clients).has(attempt.client) {
    State.tell.calls.size == 1 and State.tell(_, attempt.client, old line) called
  }

  edit client = @clients.get_to_edit(attempt.client) else return  // It has disconnected.
  client.unanswered.remove(attempt.call.id)
  @tell(attempt.client, line)
  tx.wake_all(reply_added_for(attempt.client))
}

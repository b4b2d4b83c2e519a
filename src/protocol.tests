import ./ledger { Totals }
import ./tally { Tally }

test "a call's fields are read in order" {
  expect parse_command("call c1 cart-7 high 250 pay 20") == :call(Call {
    id: "c1",
    journey: "cart-7",
    importance: :high,
    time_allowed: 250ms,
    kind: "pay",
    cost: 20ms,
  })
}

test "a time is from 0 to an hour" {
  expect parse_command("call c j low 3600000 k 0") is :call(call) and call.time_allowed == 1h
  bad = each("3600001", "-1", "+1", "1.5", "1s", "99999999999999999999")
  expect parse_command("call c j low {bad} k 1") fails :duration
  expect parse_command("call c j low 1 k {bad}") fails :duration
}

test "a name is short and plain" {
  expect parse_command("call {"x".repeat(64)} j low 1 k 1") is :call(_)
  bad = each("x".repeat(65), "a=b", "é", "a\u{1b}")
  expect parse_command("call {bad} j low 1 k 1") fails :name
  expect parse_command("call c {bad} low 1 k 1") fails :name
  expect parse_command("call c j low 1 {bad} 1") fails :name
}

expect parse_command("call c j urgent 1 k 1") fails :importance
expect parse_command("call c j low 1 k") fails :command
expect parse_command("") fails :command
expect parse_command([0xff]) fails :command

test "a plan's steps are read in order, and may repeat" {
  pay = Step { importance: :high, kind: "pay" }
  expect parse_command("begin cart-7 high pay low mail high pay")
    == :begin("cart-7", [pay, Step { importance: :low, kind: "mail" }, pay])
}

expect parse_command("begin") fails :command
expect parse_command("begin j") fails :plan
expect parse_command("begin j low k low") fails :plan
expect parse_command("begin j k low") fails :importance
expect parse_command("begin j low a=b") fails :name
expect parse_command("begin a=b low k") fails :name

test verdict_line {
  "j", :begun              => "begun j\n"
  "j", :already            => "already j\n"
  "j", :shutdown           => "declined j shutdown\n"
  "j", :declined(900, 800) => "declined j rank=900 door=800\n"
}

test "a report shows each number under its own name" {
  report = Report {
    threshold: 1,
    delay: 2ms,
    calls: 3,
    waiting: 4,
    tally: Tally {
      running: 5,
      done: 6,
      late: 7,
      shed: 8,
      deadline: 9,
      shutdown: 10,
      withdrawn: 11,
    },
    open_journeys: 12,
    totals: Totals {
      finished: 13,
      broken: 14,
      turned_away: 15,
      open_work: 16ms,
      useful_work: 17ms,
      wasted_work: 18ms,
    },
    door: 19,
    declined: 20,
  }

  expect report_line(report)
    == "report threshold=1 delay_ms=2 calls=3 waiting=4 running=5 done=6 late=7 shed=8 deadline=9 "
      + "shutdown=10 withdrawn=11 open=12 finished=13 broken=14 turned_away=15 open_ms=16 "
      + "useful_ms=17 wasted_ms=18 door=19 declined=20\n"
}

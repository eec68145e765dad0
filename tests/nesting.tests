// Scripts that are nested too deeply to be read by recursion.
import ../script { Accept, Amount, Call, Condition, Script, Step, run }
import ./scripting { call, serve, x_after }

const depth = 300_000

// A line of servers from t1 down, each the child of the one before. Each serves its entry "in".
fn line_of_servers(body_of: fn(Int) -> List<Step>) -> List<Script> {
  var children = List<Script>()
  for number in reverse 1..=depth {
    steps: List<Step> = [serve([Accept { entry: "in", body: body_of(number) }])]
    children = [Script { name: "t{number}", entries: ["in"], steps, children }]
  }

  children
}

test "a call is forwarded down a long line of descendants, who then all end" {
  set_time_limit(120s)
  children = line_of_servers(number => {
    if number == depth { [:answer(:number(7))] } else { [:forward("t{number + 1}.in")] }
  })

  report = run(Script { name: "main", steps: [call("t1.in")], children })
  expect report.history.has((0, :served("main", 7))) and report.ending == :all_ended
}

test "a long line of descendants is cancelled from the first to the last" {
  set_time_limit(120s)
  children = line_of_servers(_ => [])
  report = run(Script { name: "main", steps: [:sleep(1), :cancel("t1")], children })
  expect report.ending == :all_ended
  for number in 1..=depth {
    expect report.history[number] == (1, :cancelled("t{number}"))
  }
}

// Each place where a step holds other steps.
type StepNest = call | accept | timeout | then | otherwise | repeat | repeat_while

test "steps can nest to any depth" {
  set_time_limit(120s)
  nest = each(StepNest.all)
  var step: Step = :set("x", :number(7))
  for _ in 0..depth {
    step = match nest {
      :call => :call(Call { to: "box.closed", timeout: 0, otherwise: [step] })
      :accept => :select([Accept { entry: "a", body: [step] }], :wait)
      :timeout => :select([], :timeout(0, [step]))
      :then => :branch(:always, [step], [])
      :otherwise => :branch(:unless(:always), [], [step])
      :repeat => :repeat(1, [step])
      :repeat_while => :repeat_while(:less(:variable("x"), :number(7)), [step])
    }
  }

  expect x_after([step], guests: if nest == :accept { depth } else { 0 }) == 7
}

test "amounts can nest to any depth" {
  set_time_limit(120s)
  (is_sum, is_left) = (each(true, false), each(true, false))
  var amount: Amount = :number(7)
  for _ in 0..2_000_000 {
    amount = match (is_sum, is_left) {
      (true, true) => :sum(amount, :number(0))
      (true, false) => :sum(:number(0), amount)
      (false, true) => :difference(amount, :number(0))
      (false, false) => :difference(:number(0), amount)
    }
  }

  expect x_after([:set("x", amount)]) == 7
}

type ConditionNest = unless | both_left | both_right | either_left | either_right

test "conditions can nest to any depth" {
  set_time_limit(120s)
  nest = each(ConditionNest.all)
  var condition: Condition = :equal(:variable("x"), :number(0))
  for _ in 0..2_000_000 {
    condition = match nest {
      :unless => :unless(condition)
      :both_left => :both(condition, :always)
      :both_right => :both(:always, condition)
      :either_left => :either(condition, :unless(:always))
      :either_right => :either(:unless(:always), condition)
    }
  }

  expect x_after([:branch(condition, [:set("x", :number(7))], [])]) == 7
}

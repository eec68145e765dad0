// Scripts that cancel tasks, and what those do in their cleanup.
import ../script { Accept, Call, Script, Step, run }
import ./scripting { accept, call, lines, serve }

test "a cancelled script gives back its lock" {
  take_it = Accept {
    entry: "take",
    when: :equal(:variable("held"), :number(0)),
    body: [:set("held", :number(1))],
  }

  lock = Script {
    name: "lock",
    entries: ["take", "give"],
    variables: [("held", 0)],
    steps: [serve([take_it, Accept { entry: "give", body: [:set("held", :number(0))] }])],
  }

  a = Script {
    name: "a",
    steps: [call("lock.take", 1), :sleep(100)],
    cleanup: [call("lock.give", 4)],
  }

  with_fallback = Call { to: "lock.take", send: :number(2), otherwise: [:sleep(50)] }
  b = Script { name: "b", steps: [:call(with_fallback)] }
  c = Script { name: "c", steps: [call("lock.take", 3)], cleanup: [call("lock.give", 5)] }
  children: List<Script> = [lock, Script { name: "team", children: [a, b] }, c]
  expect lines(run(Script { name: "main", steps: [:sleep(3), :cancel("team")], children })) == [
    "0 team finishes",
    "0 lock.take accepts a with 1",
    "0 a is served with 1",
    "3 main cancels team",
    "3 a is cancelled",
    "3 b is cancelled",
    "3 main finishes",
    "3 lock.give accepts a with 4",
    "3 b finishes",
    "3 a is served with 4",
    "3 lock.take accepts c with 3",
    "3 a finishes",
    "3 c is served with 3",
    "3 c finishes",
    "3 main's servers end together: lock",
    "every task has ended",
  ]
}

test "a task that cancels itself runs on until it waits, and cleans up with its variables" {
  fallback: List<Step> = [:set("x", :number(3))]
  wait: Step = each(
    :sleep(5),
    :select([], :timeout(0, fallback)),
    :call(Call { to: "log.note", send: :number(4), into: "x", otherwise: fallback }),
  )

  worker = Script {
    name: "w",
    variables: [("x", 1)],
    steps: [:cancel("w"), :set("x", :number(2)), wait, :set("x", :number(5))],
    cleanup: [:cancel("w"), :sleep(1), :call(Call { to: "log.note", send: :variable("x") })],
  }

  steps: List<Step> = [accept("note")]
  expect lines(run(Script { name: "log", entries: ["note"], steps, children: [worker] })) == [
    "0 w cancels w",
    "0 w is cancelled",
    "0 w cancels w",
    "1 log.note accepts w with 2",
    "1 w is served with 2",
    "1 log finishes",
    "1 w finishes",
    "every task has ended",
  ]
}

test "a task that finishes or is shut down before it's told doesn't clean up" {
  quick = Script { name: "quick", cleanup: [:sleep(7)] }
  idle = Script { name: "idle", steps: [serve([])], cleanup: [:sleep(7)] }
  steps: List<Step> = [:cancel("quick"), :sleep(1), :cancel("quick")]
  expect lines(run(Script { name: "main", steps, children: [quick, idle] })) == [
    "0 main cancels quick",
    "0 quick finishes",
    "1 main cancels quick",
    "1 main finishes",
    "1 main's servers end together: idle",
    "every task has ended",
  ]
}

test "every worker that times out cancels the group, which is told once" {
  timed = Call { to: "main.in", timeout: 5, otherwise: [:cancel("main")] }
  children = ["a", "b"].map(name => Script { name, steps: [:call(timed)] })
  expect lines(run(Script { name: "main", entries: ["in"], steps: [:sleep(100)], children })) == [
    "5 a times out at main.in",
    "5 b times out at main.in",
    "5 a cancels main",
    "5 main is cancelled",
    "5 a finishes",
    "5 b cancels main",
    "5 b finishes",
    "5 main finishes",
    "every task has ended",
  ]
}

test "a call in cleanup outlasts a second cancel, and only a timeout limits it" {
  (timeout, rest): (Size?, List<Text>) = each(
    (none, ["10 main finishes", "10 w is turned away from main.log", "10 w finishes"]),
    (3, ["3 w times out at main.log", "3 w finishes", "10 main finishes"]),
  )

  w = Script { name: "w", steps: [:sleep(100)], cleanup: [:call(Call { to: "main.log", timeout })] }
  steps: List<Step> = [:cancel("w"), :sleep(1), :cancel("w"), :sleep(9)]
  start: List<Text> = ["0 main cancels w", "0 w is cancelled", "1 main cancels w"]
  expect lines(run(Script { name: "main", entries: ["log"], steps, children: [w] }))
    == start + rest + ["every task has ended"]
}

test "an answer after a forward to a cancelled server tells the caller that it failed" {
  cake = Accept { entry: "cake", body: [:forward("kitchen.bake"), :answer(:number(-1))] }
  children: List<Script> = [
    Script { name: "counter", entries: ["cake"], steps: [serve([cake])] },
    Script { name: "kitchen", entries: ["bake"], steps: [serve([Accept { entry: "bake" }])] },
  ]

  steps: List<Step> = [:cancel("kitchen"), :sleep(1), call("counter.cake", 99)]
  expect lines(run(Script { name: "main", steps, children })) == [
    "0 main cancels kitchen",
    "0 kitchen is cancelled",
    "0 kitchen finishes",
    "1 counter.cake accepts main with 99",
    "1 main can't be forwarded to kitchen.bake, which has ended",
    "1 main is served with -1",
    "1 main finishes",
    "1 main's servers end together: counter",
    "every task has ended",
  ]
}

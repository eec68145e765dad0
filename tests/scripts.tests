import ../script { Accept, Amount, Call, Condition, Report, Script, Step, run }
import ./scripting { accept, call, family, lines, serve, task, x_after }

fn x_plus(n: Int) -> Amount { :sum(:variable("x"), :number(n)) }

// The history, without the run's ending or the tasks that finish by themselves.
fn lines_but_endings(report: Report) -> List<Text> {
  report.history.filter(pair => pair.1 is not :finished(_)).map(((at, what)) => "{at} {what}")
}

test "a condition holds a caller back until another call makes it true" {
  take_one = Accept {
    entry: "a",
    when: :less(:number(0), :variable("x")),
    body: [:answer(:variable("x"))],
  }

  put_one = Accept { entry: "b", body: [:set("x", :value)] }
  report = run(family([
    task("box", [serve([take_one, put_one])]),
    task("ann", [call("box.a")]),
    task("bob", [:sleep(3), call("box.b", 7)]),
  ]))

  expect report.ending == :all_ended
  expect lines_but_endings(report) == [
    "3 box.b accepts bob with 7",
    "3 bob is served with 7",
    "3 box.a accepts ann with 0",
    "3 ann is served with 7",
    "3 main's servers end together: box",
  ]
}

test "a call that isn't served runs its other steps, and a deadline wins a tie" {
  report = run(family([
    task("box", [:sleep(2), :select([Accept { entry: "a" }], :timeout(1, [:sleep(4)]))]),
    task("ann", [:call(Call { to: "box.a", timeout: 2, otherwise: [call("box.b")] })]),
  ]))

  expect lines_but_endings(report) == [
    "2 ann times out at box.a",
    "3 box stops waiting for a caller",
    "7 ann is turned away from box.b",
  ]
}

test "a forward leaves the accept, unless its target has ended" {
  report = run(family([
    task("gone", []),
    task("box", [
      accept("a", [:forward("gone.a"), :forward("box.b"), :answer(:number(9))]),
      :sleep(5),
      accept("b"),
    ]),
    task("ann", [:call(Call { to: "box.a", timeout: 1, otherwise: [call("gone.a")] })]),
  ]))

  expect lines_but_endings(report) == [
    "0 box.a accepts ann with 0",
    "0 ann can't be forwarded to gone.a, which has ended",
    "0 ann is forwarded to box.b",
    "5 box.b accepts ann with 0",
    "5 ann is served with 0",
  ]
}

test "a forward from an inner accept leaves only that one" {
  inner = accept("b", [:forward("back.a"), :answer(:number(9))])
  report = run(family([
    task("box", [accept("a", [inner, :answer(:sum(:value, :number(100)))])]),
    task("back", [accept("a")]),
    task("ann", [call("box.a", 1)]),
    task("bob", [call("box.b", 2)]),
  ]))

  expect report.ending == :all_ended
  expect lines_but_endings(report) == [
    "0 box.a accepts ann with 1",
    "0 box.b accepts bob with 2",
    "0 bob is forwarded to back.a",
    "0 back.a accepts bob with 2",
    "0 ann is served with 101",
    "0 bob is served with 2",
  ]
}

test "of several accepts for one entry, the first that's open gets the call" {
  accepts: List<Accept> = [
    Accept { entry: "a", when: :unless(:always), body: [:answer(:number(1))] },
    Accept { entry: "a", body: [:answer(:number(2))] },
    Accept { entry: "a", body: [:answer(:number(3))] },
  ]

  box = task("box", [:select(accepts, :wait)])
  ann = task("ann", [call("box.a")])
  expect lines_but_endings(run(family(each([box, ann], [ann, box]))))
    == ["0 box.a accepts ann with 0", "0 ann is served with 2"]
}

test "each parent's servers are reported as one group" {
  inner = Script { ..task("inner", [serve([])]), children: [task("leaf", [serve([])])] }
  expect lines_but_endings(run(family([inner, task("other", [serve([])])])))
    == ["0 main's servers end together: inner, other", "0 inner's servers end together: leaf"]
}

test "a root's offer to end is never taken" {
  a = Script { name: "a", steps: [call("main.in", 1)] }
  steps: List<Step> = [serve([Accept { entry: "in" }])]
  expect lines(run(Script { name: "main", entries: ["in"], steps, children: [a] })) == [
    "0 main.in accepts a with 1",
    "0 a is served with 1",
    "0 a finishes",
    "these tasks would wait forever: main",
  ]
}

test "servers under a task with no steps end at once, though an outsider would call later" {
  kitchen = Script {
    name: "kitchen",
    entries: ["bake"],
    steps: [serve([Accept { entry: "bake" }])],
  }

  children: List<Script> = [Script { name: "services", children: [kitchen] }]
  expect lines(run(Script { name: "main", steps: [:sleep(1), call("kitchen.bake")], children }))
    == [
      "0 services finishes",
      "0 services's servers end together: kitchen",
      "1 main is turned away from kitchen.bake",
      "1 main finishes",
      "every task has ended",
    ]
}

const no: Condition = :equal(:number(1), :number(2))

test x_after {
  [:call(Call { to: "box.a", send: :number(5), into: "x" })]                 => 105
  [:repeat(3, [:repeat(4, [:set("x", x_plus(1))])])]                         => 12
  [:repeat(0, [:set("x", x_plus(1))])]                                       => 0
  [:repeat_while(:less(:variable("x"), :number(6)), [:set("x", x_plus(2))])] => 6
  [:branch(:either(no, :always), [:set("x", x_plus(1))], [:set("x", x_plus(2))])] => 1
  [:branch(:both(:always, no), [:set("x", x_plus(1))], [:set("x", x_plus(2))])] => 2
  [:set("x", :difference(:number(2), :number(5)))]                           => -3
}

test "an overflow in a condition only counts if that part is needed" {
  huge: Condition = :less(:sum(:number(Int.max_value()), :number(1)), :number(0))
  (condition, ending): (Condition, script.Ending) = each(
    (:both(no, huge), :all_ended),
    (:either(:always, huge), :all_ended),
    (:both(:always, huge), :overflow("ann")),
    (:either(no, :unless(huge)), :overflow("ann")),
    (:both(huge, no), :overflow("ann")),
    (:either(huge, :always), :overflow("ann")),
  )

  expect run(task("ann", [:branch(condition, [], [])])).ending == ending
}

test "a call that isn't served leaves its variable alone" {
  // Nobody accepts at ann.a, and main has finished.
  to = each("ann.a", "main.a")
  unserved = Call { to, send: :number(5), into: "x", timeout: 1 }
  expect x_after([:set("x", :number(7)), :call(unserved)]) == 7
}

test "a run that can't end well says why" {
  (ann, bob, ending): (List<Step>, List<Step>, script.Ending) = each(
    ([call("bob.a")], [call("ann.a")], :deadlock(["ann", "bob"])),
    ([:repeat_while(:always, [])], [], :out_of_steps),
    ([:select([], :wait)], [], :refused("ann", :no_open_entry)),
    ([call("bob.a")], [accept("a", [:forward("bob.b")])], :refused("bob", :owes_reply)),
    ([:repeat(2, [:set("x", x_plus(Int.max_value()))])], [], :overflow("ann")),
    ([:set("x", :difference(:number(Int.min_value()), :number(1)))], [], :overflow("ann")),
    ([:repeat(200, [:sleep(1 << 56)])], [], :overflow("ann")),
  )

  expect run(family([task("ann", ann), task("bob", bob)]), max_steps: 1000).ending == ending
}

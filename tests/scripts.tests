import ../script { Accept, Amount, Call, Condition, Report, Script, Step, run }

fn task(name: Str, take steps: List<Step>) -> Script {
  Script { name, entries: ["a", "b"], variables: [("x", 0)], steps }
}

fn family(take children: List<Script>) -> Script {
  Script { name: "main", entries: ["a"], children }
}

fn accept(entry: Str, take body: List<Step> = []) -> Step {
  :select([Accept { entry, body }], :wait)
}

fn serve(take accepts: List<Accept>) -> Step {
  :repeat_while(:always, [:select(accepts, :offer_to_end)])
}

fn call(to: Str, value: Int = 0) -> Step { :call(Call { to, send: :number(value), into: "x" }) }

fn x_plus(n: Int) -> Amount { :sum(:variable("x"), :number(n)) }

// The history, without the tasks that finish by themselves.
fn lines(report: Report) -> List<Text> {
  report.history.filter(pair => pair.1 is not :finished(_)).map(((at, what)) => "{at} {what}")
}

test "a condition holds a caller back until another call makes it true" {
  take_one = Accept {
    entry: "a",
    when: :less(:number(0), :variable("x")),
    body: [:answer(:variable("x"))],
  }

  put_one = Accept { entry: "b", body: [:set("x", :value)] }
  report = run(family([
    task("box", [serve([take_one, put_one])]),
    task("ann", [call("box.a")]),
    task("bob", [:sleep(3), call("box.b", 7)]),
  ]))

  expect report.ending == :all_ended
  expect lines(report) == [
    "3 box.b accepts bob with 7",
    "3 bob is served with 7",
    "3 box.a accepts ann with 0",
    "3 ann is served with 7",
    "3 main's servers end together: box",
  ]
}

test "a call that isn't served runs its other steps, and a deadline wins a tie" {
  report = run(family([
    task("box", [:sleep(2), :select([Accept { entry: "a" }], :timeout(1, [:sleep(4)]))]),
    task("ann", [:call(Call { to: "box.a", timeout: 2, otherwise: [call("box.b")] })]),
  ]))

  expect lines(report) == [
    "2 ann times out at box.a",
    "3 box stops waiting for a caller",
    "7 ann is turned away from box.b",
  ]
}

test "a forward leaves the accept, unless its target has ended" {
  report = run(family([
    task("gone", []),
    task("box", [
      accept("a", [:forward("gone.a"), :forward("box.b"), :answer(:number(9))]),
      :sleep(5),
      accept("b"),
    ]),
    task("ann", [:call(Call { to: "box.a", timeout: 1, otherwise: [call("gone.a")] })]),
  ]))

  expect lines(report) == [
    "0 box.a accepts ann with 0",
    "0 ann can't be forwarded to gone.a, which has ended",
    "0 ann is forwarded to box.b",
    "5 box.b accepts ann with 0",
    "5 ann is served with 0",
  ]
}

test "a forward from an inner accept leaves only that one" {
  inner = accept("b", [:forward("back.a"), :answer(:number(9))])
  report = run(family([
    task("box", [accept("a", [inner, :answer(:sum(:value, :number(100)))])]),
    task("back", [accept("a")]),
    task("ann", [call("box.a", 1)]),
    task("bob", [call("box.b", 2)]),
  ]))

  expect report.ending == :all_ended
  expect lines(report) == [
    "0 box.a accepts ann with 1",
    "0 box.b accepts bob with 2",
    "0 bob is forwarded to back.a",
    "0 back.a accepts bob with 2",
    "0 ann is served with 101",
    "0 bob is served with 2",
  ]
}

test "of several accepts for one entry, the first that's open gets the call" {
  accepts: List<Accept> = [
    Accept { entry: "a", when: :unless(:always), body: [:answer(:number(1))] },
    Accept { entry: "a", body: [:answer(:number(2))] },
    Accept { entry: "a", body: [:answer(:number(3))] },
  ]

  box = task("box", [:select(accepts, :wait)])
  ann = task("ann", [call("box.a")])
  expect lines(run(family(each([box, ann], [ann, box]))))
    == ["0 box.a accepts ann with 0", "0 ann is served with 2"]
}

test "each parent's servers are reported as one group" {
  inner = Script { ..task("inner", [serve([])]), children: [task("leaf", [serve([])])] }
  expect lines(run(family([inner, task("other", [serve([])])])))
    == ["0 main's servers end together: inner, other", "0 inner's servers end together: leaf"]
}

// What x is after some steps, which may call a server that adds 100.
fn x_after(take steps: List<Step>) -> Int? {
  closed = Accept { entry: "a", when: :unless(:always) }
  adder = Accept { entry: "a", body: [:answer(:sum(:value, :number(100)))] }
  steps.push(:call(Call { to: "box.b", send: :variable("x") }))
  report =
    run(family([task("box", [serve([closed, adder, Accept { entry: "b" }])]), task("ann", steps)]))
  for (_, what) in reverse report.history {
    if what is :served(_, value) { return value }
  }

  none
}

const no: Condition = :equal(:number(1), :number(2))

test x_after {
  [call("box.a", 5)]                                 => 105
  [:repeat(3, [:repeat(4, [:set("x", x_plus(1))])])] => 12
  [:repeat(0, [:set("x", x_plus(1))])]               => 0
  [:repeat_while(:less(:variable("x"), :number(6)), [:set("x", x_plus(2))])] => 6
  [:branch(:either(no, :always), [:set("x", x_plus(1))], [:set("x", x_plus(2))])] => 1
  [:branch(:both(:always, no), [:set("x", x_plus(1))], [:set("x", x_plus(2))])] => 2
  [:set("x", :difference(:number(2), :number(5)))]   => -3
}

test "an overflow in a condition only counts if that part is needed" {
  huge: Condition = :less(:sum(:number(Int.max_value()), :number(1)), :number(0))
  (condition, ending): (Condition, script.Ending) = each(
    (:both(no, huge), :all_ended),
    (:either(:always, huge), :all_ended),
    (:both(:always, huge), :overflow("ann")),
    (:either(no, :unless(huge)), :overflow("ann")),
    (:both(huge, no), :overflow("ann")),
    (:either(huge, :always), :overflow("ann")),
  )

  expect run(task("ann", [:branch(condition, [], [])])).ending == ending
}

test "a call that isn't served leaves its variable alone" {
  // Nobody accepts at ann.a, and main has finished.
  to = each("ann.a", "main.a")
  unserved = Call { to, send: :number(5), into: "x", timeout: 1 }
  expect x_after([:set("x", :number(7)), :call(unserved)]) == 7
}

test "a run that can't end well says why" {
  (ann, bob, ending): (List<Step>, List<Step>, script.Ending) = each(
    ([call("bob.a")], [call("ann.a")], :deadlock(["ann", "bob"])),
    ([:repeat_while(:always, [])], [], :out_of_steps),
    ([:select([], :wait)], [], :refused("ann", :no_open_entry)),
    ([call("bob.a")], [accept("a", [:forward("bob.b")])], :refused("bob", :owes_reply)),
    ([:repeat(2, [:set("x", x_plus(Int.max_value()))])], [], :overflow("ann")),
    ([:set("x", :difference(:number(Int.min_value()), :number(1)))], [], :overflow("ann")),
    ([:repeat(200, [:sleep(1 << 56)])], [], :overflow("ann")),
  )

  expect run(family([task("ann", ann), task("bob", bob)]), max_steps: 1000).ending == ending
}

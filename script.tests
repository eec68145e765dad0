fn mistake_in(take step: Step) -> Mistake? {
  other = Script { name: "other", entries: ["theirs"] }
  script = Script {
    name: "main",
    entries: ["mine"],
    variables: [("x", 0)],
    steps: [step],
    children: [other],
  }

  _ = compile(script) catch e { return e.mistake }
  none
}

test mistake_in {
  :call(Call { to: "other.theirs", send: :variable("x"), into: "x" }) => none
  :call(Call { to: "other.mine" })                 => :unknown_entry("other.mine")
  :call(Call { to: "other.theirs", into: "y" })    => :unknown_variable("y")
  :call(Call { to: "other.theirs", send: :value }) => :outside_accept
  :select([Accept { entry: "theirs" }], :wait)     => :unknown_entry("theirs")
  :select([Accept { entry: "mine", body: [:answer(:value)] }], :wait) => none
  :select([], :timeout(1, [:answer(:number(1))]))  => :outside_accept
  :forward("main.mine")                            => :outside_accept
  :set("y", :number(1))                            => :unknown_variable("y")
  :set("x", :sum(:number(1), :variable("y")))      => :unknown_variable("y")
  :cancel("main")                                  => none
  :cancel("other")                                 => none
  :cancel("other.theirs")                          => :unknown_task("other.theirs")
}

test "a mistake in cancelling or cleaning up names its task" {
  select: Step = :select([], :timeout(1, []))
  (steps, cleanup, message): (List<Step>, List<Step>, Text) = each(
    ([:cancel("nobody")], [], "w: there's no task called nobody"),
    ([], [:cancel("nobody")], "w: there's no task called nobody"),
    ([], [select], "w: cleanup can't have a select"),
    ([], [:branch(:always, [], [select])], "w: cleanup can't have a select"),
    ([], [:repeat(0, [select])], "w: cleanup can't have a select"),
    ([], [:call(Call { to: "w.e", otherwise: [select] })], "w: cleanup can't have a select"),
    ([], [:forward("w.e")], "w: value, answer and forward only work inside an accept"),
  )

  root = Script { name: "main", children: [Script { name: "w", entries: ["e"], steps, cleanup }] }
  expect run(root) fails BadScript { task, mistake } and "{BadScript { task, mistake }}" == message
}

test "a condition can't read the value of the call that it guards" {
  when: Condition = :both(:always, :unless(:less(:number(0), :value)))
  expect mistake_in(:select([Accept { entry: "mine", when }], :wait)) == :outside_accept
}

test "no name may be declared twice" {
  (script, name) = each(
    (Script { name: "a", children: [Script { name: "a" }] }, "a"),
    (Script { name: "a", entries: ["e", "e"] }, "a.e"),
    (Script { name: "a", variables: [("x", 0), ("x", 1)] }, "x"),
  )

  expect compile(script) fails BadScript { task: "a", mistake: :duplicate_name(found) }
    and found == name
}

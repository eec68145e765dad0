// Short ways to write a script and to read its report, for the tests of `script`.
import ../script { Accept, Call, Report, Script, Step, run }

// A task with the entries a and b, and the variable x.
pub fn task(name: Str, take steps: List<Step>) -> Script {
  Script { name, entries: ["a", "b"], variables: [("x", 0)], steps }
}

// A root called main, which finishes at once.
pub fn family(take children: List<Script>) -> Script {
  Script { name: "main", entries: ["a"], children }
}

pub fn call(to: Str, value: Int = 0) -> Step { :call(Call { to, send: :number(value) }) }

// Accepts one call.
pub fn accept(entry: Str, take body: List<Step> = []) -> Step {
  :select([Accept { entry, body }], :wait)
}

// Accepts calls until its offer to end is taken.
pub fn serve(take accepts: List<Accept>) -> Step {
  :repeat_while(:always, [:select(accepts, :offer_to_end)])
}

// The whole history, and then the ending.
pub fn lines(report: Report) -> List<Text> {
  report.history.map(((at, what)) => "{at} {what}") + ["{report.ending}"]
}

// What ann's x is after some steps. A call to box.a adds 100, and box.closed accepts nobody. Each
// guest calls ann.a once.
pub fn x_after(take steps: List<Step>, guests: Int = 0) -> Int? {
  shut = Accept { entry: "a", when: :unless(:always) }
  adder = Accept { entry: "a", body: [:answer(:sum(:value, :number(100)))] }
  box = Script {
    name: "box",
    entries: ["a", "show", "closed"],
    steps: [serve([shut, adder, Accept { entry: "show" }])],
  }

  steps.push(:call(Call { to: "box.show", send: :variable("x") }))
  var root = family([box, task("ann", steps)])
  for number in 0..guests {
    root.children.push(Script { name: "guest{number}", steps: [call("ann.a")] })
  }

  for (_, what) in reverse run(root).history {
    if what is :served("ann", x) { return x }
  }

  none
}

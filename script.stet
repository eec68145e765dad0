// Runs a family of scripted tasks on the kernel, and returns every meeting, timeout and shutdown.

pub module

part scripts/compile, scripts/formulas, scripts/report, scripts/machine, scripts/sizes

import ./rendezvous { Cause, Entry, Kernel, Refusal, Task }

// One task. Others name its entries as "task.entry". Only the task itself can see its variables, so
// a condition can't change while the task waits on it.
pub data Script {
  name: Text,
  entries: List<Text> = [],
  variables: List<(Text, Int)> = [],
  steps: List<Step> = [],
  children: List<Script> = [],
  // What the task does, in place of its other steps, if it's told that it's cancelled. Its entries
  // are gone by then, so this can't have a select.
  cleanup: List<Step> = [],
}

pub type Step =
  | set(variable: Text, to: Amount)
  | call(Call)
  | select(List<Accept>, Otherwise)
  // Inside an accept, this replaces the caller's value.
  | answer(Amount)
  // Inside an accept, this forwards the caller to "task.entry" and leaves the accept. If that task
  // has ended, the accept goes on with its next step.
  | forward(to: Text)
  | sleep(ticks: Size)
  | branch(Condition, then: List<Step>, otherwise: List<Step>)
  | repeat(times: Size, List<Step>)
  | repeat_while(Condition, List<Step>)
  // Cancels a task and its descendants, and doesn't wait for them. It may name its own task.
  | cancel(task: Text)

pub data Call {
  to: Text,
  send: Amount = :number(0),
  // The variable that gets the value back, if the call is served.
  into: Text? = none,
  // How many ticks the call waits to be accepted.
  timeout: Size? = none,
  // What to do if the call times out or is turned away.
  otherwise: List<Step> = [],
}

// The caller is released when the body ends.
pub data Accept { entry: Text, when: Condition = :always, body: List<Step> = [] }

// What a select does if nobody is waiting at an open entry.
pub type Otherwise = wait | timeout(ticks: Size, then: List<Step>) | offer_to_end

pub type Amount =
  | number(Int)
  | variable(Text)
  // The value of the call that the innermost accept is serving.
  | value
  | sum(Amount, Amount)
  | difference(Amount, Amount)

pub type Condition =
  | always
  | less(Amount, Amount)
  | equal(Amount, Amount)
  | unless(Condition)
  | both(Condition, Condition)
  | either(Condition, Condition)

// Something that's wrong with a task's script, which is found before anything runs.
pub data BadScript { task: Text, mistake: Mistake }

pub type Mistake =
  | duplicate_name(Text)
  | unknown_entry(Text)
  | unknown_variable(Text)
  | outside_accept
  | unknown_task(Text)
  | select_in_cleanup

BadScript is Shown {
  fn text(self) -> Text {
    match @mistake {
      :duplicate_name(name) => "{@task}: the name {name} is declared twice"
      :unknown_entry(name) => "{@task}: there's no entry called {name}"
      :unknown_variable(name) => "{@task}: there's no variable called {name}"
      :outside_accept => "{@task}: value, answer and forward only work inside an accept"
      :unknown_task(name) => "{@task}: there's no task called {name}"
      :select_in_cleanup => "{@task}: cleanup can't have a select"
    }
  }
}

// Runs a task and its descendants in simulated time, until none of them can go on. The same script
// always gives the same report. Give `max_steps` for a script that might never stop.
//
// A step counts one each time that any task begins it, and each pass through a loop's body counts
// one more. The run stops just before the step or pass that would go over `max_steps`.
pub fn run(root: Script, max_steps: Size? = none) -> Report fails BadScript {
  program = compile(root)
  var machine = Machine(program, max_steps) catch _ {
    panic("the kernel has room for the whole program")
  }

  ending = machine.run(program)
  Report { history: take machine.history, ending }
}

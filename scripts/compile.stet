// Checks scripts and flattens them to instructions, so that a waiting task's place is one number.

part of script

// Tasks and entries are numbered in the order that they're declared, with parents first.
type Program {
  tasks: List<Declared> = [],
  entry_names: List<Text> = [],
  code: List<Instruction> = [],
  // Where each label is in the code.
  positions: List<Int> = [],
  counters: Size = 0,
}

type Declared {
  name: Text,
  parent: Int?,
  entries: Map<Text, Int>,
  variables: Map<Text, Int>,
  start: Label,
}

type Label = Int

type Instruction =
  | set(Text, Amount)
  // A call that isn't served, or a select that times out, goes on to the next instruction.
  | call(Calling)
  | select(List<Alternative>, Patience)
  | answer(Amount)
  | reply
  | forward(entry: Int, if_forwarded: Label)
  | sleep(Size)
  | jump(Label)
  | jump_unless(Condition, Label)
  | set_counter(counter: Int, times: Size)
  | count_down(counter: Int, if_zero: Label)
  | finish

type Calling { entry: Int, send: Amount, into: Text?, timeout: Size?, if_served: Label }
type Alternative { entry: Int, when: Condition, body: Label }
type Patience = wait | timeout(Size) | offer_to_end

type Compiler {
  program: Program = Program {},
  task_numbers: Map<Text, Int> = Map(),
  entry_numbers: Map<Text, Int> = Map(),
}

// Where a step stands: in which task, and inside which accept, if any.
type Scope { task: Int, accept_end: Label? = none }

fn compile(root: Script) -> Program fails BadScript {
  var compiler = Compiler {}
  compiler.declare(root, none)
  compiler.add_task(root)
  take compiler.program
}

// This pass comes first, so that a step can name an entry that's declared after it.
fn Compiler.declare(edit self, script: Script, parent: Int?) fails BadScript {
  number = @program.tasks.size
  define(edit @task_numbers, script.name, number, script)

  var entries = Map<Text, Int>(), variables = Map<Text, Int>()
  for entry in script.entries {
    full_name = "{script.name}.{entry}"
    define(edit @entry_numbers, full_name, @program.entry_names.size, script)
    entries[entry] = @program.entry_names.size
    @program.entry_names.push(full_name)
  }

  for (name, value) in script.variables { define(edit variables, name, value, script) }

  start = @new_label()
  @program.tasks.push(Declared { name: script.name, parent, entries, variables, start })
  for child in script.children { @declare(child, number) }
}

fn define(edit names: Map<Text, Int>, name: Str, value: Int, script: Script) {
  if names.has(name) {
    fail BadScript { task: script.name, mistake: :duplicate_name(name) }
  }

  names[name] = value
}

fn Compiler.add_task(edit self, script: Script) fails BadScript {
  task = @task_numbers.get(script.name) else panic("every task has been declared")
  @place(@program.tasks[task].start)
  @add_steps(script.steps, Scope { task })
  @emit(:finish)
  for child in script.children { @add_task(child) }
}

fn Compiler.add_steps(edit self, steps: [Step], scope: Scope) fails BadScript {
  claim terminates

  for step in steps {
    match step {
      :set(variable, amount) => {
        @check_variable(variable, scope)
        @check_amount(amount, scope)
        @emit(:set(variable, amount))
      }
      :call(call) => @add_call(call, scope)
      :select(accepts, otherwise) => @add_select(accepts, otherwise, scope)
      :answer(amount) => {
        _ = @accept_end(scope)
        @check_amount(amount, scope)
        @emit(:answer(amount))
      }
      :forward(to) => @emit(:forward(@entry_named(to, scope), @accept_end(scope)))
      :sleep(ticks) => @emit(:sleep(ticks))
      :branch(condition, then, otherwise) => {
        end = @new_label()
        @add_guarded(condition, then, end, scope)
        @add_steps(otherwise, scope)
        @place(end)
      }
      :repeat(times, body) => @add_repeat(times, body, scope)
      :repeat_while(condition, body) => {
        top = @new_label()
        @add_guarded(condition, body, top, scope)
      }
    }
  }
}

// Adds steps that run if a condition holds, and then go to `next`.
fn Compiler.add_guarded(edit self, condition: Condition, steps: [Step], next: Label, scope: Scope)
    fails BadScript {
  @check_condition(condition, scope)
  skipped = @new_label()
  @emit(:jump_unless(condition, skipped))
  @add_steps(steps, scope)
  @emit(:jump(next))
  @place(skipped)
}

fn Compiler.add_repeat(edit self, times: Size, body: [Step], scope: Scope) fails BadScript {
  counter = @program.counters
  @program.counters += 1
  @emit(:set_counter(counter, times))
  top = @new_label()
  end = @new_label()
  @emit(:count_down(counter, end))
  @add_steps(body, scope)
  @emit(:jump(top))
  @place(end)
}

fn Compiler.add_call(edit self, call: Call, scope: Scope) fails BadScript {
  Call { to, send, into, timeout, otherwise } = call
  @check_amount(send, scope)
  if into is some(variable) { @check_variable(variable, scope) }

  if_served = @new_label()
  @emit(:call(Calling { entry: @entry_named(to, scope), send, into, timeout, if_served }))
  @add_steps(otherwise, scope)
  @place(if_served)
}

fn Compiler.add_select(edit self, accepts: [Accept], otherwise: Otherwise, scope: Scope)
    fails BadScript {
  var alternatives = List<Alternative>()
  for accept in accepts {
    entry = @program.tasks[scope.task].entries.get(accept.entry)
      else fail @blame(scope, :unknown_entry(accept.entry))
    @check_condition(accept.when, scope)
    alternatives.push(Alternative { entry, when: accept.when, body: @new_label() })
  }

  match otherwise {
    :wait => @emit(:select(alternatives, :wait))
    :offer_to_end => @emit(:select(alternatives, :offer_to_end))
    :timeout(ticks, then) => {
      @emit(:select(alternatives, :timeout(ticks)))
      @add_steps(then, scope)
    }
  }

  end = @new_label()
  for at, accept in accepts {
    @emit(:jump(end))
    @place(alternatives[at].body)
    @add_steps(accept.body, Scope { ..scope, accept_end: end })
    @emit(:reply)
  }

  @place(end)
}

fn Compiler.check_condition(self, condition: Condition, scope: Scope) fails BadScript {
  match condition {
    :always => {}
    :less(left, right) | :equal(left, right) => {
      @check_amount(left, scope)
      @check_amount(right, scope)
    }
    :unless(inner) => @check_condition(inner, scope)
    :both(left, right) | :either(left, right) => {
      @check_condition(left, scope)
      @check_condition(right, scope)
    }
  }
}

fn Compiler.check_amount(self, amount: Amount, scope: Scope) fails BadScript {
  match amount {
    :number(_) => {}
    :variable(name) => @check_variable(name, scope)
    :value => _ = @accept_end(scope)
    :sum(left, right) | :difference(left, right) => {
      @check_amount(left, scope)
      @check_amount(right, scope)
    }
  }
}

fn Compiler.check_variable(self, name: Str, scope: Scope) {
  if not @program.tasks[scope.task].variables.has(name) {
    fail @blame(scope, :unknown_variable(name))
  }
}

fn Compiler.entry_named(self, name: Str, scope: Scope) -> Int {
  @entry_numbers.get(name) else fail @blame(scope, :unknown_entry(name))
}

fn Compiler.accept_end(self, scope: Scope) -> Label {
  scope.accept_end else fail @blame(scope, :outside_accept)
}

fn Compiler.blame(self, scope: Scope, take mistake: Mistake) -> BadScript {
  BadScript { task: @program.tasks[scope.task].name, mistake }
}

fn Compiler.emit(edit self, take instruction: Instruction) { @program.code.push(instruction) }

// A new label is at the next instruction, until `place` moves it.
fn Compiler.new_label(edit self) -> Label {
  @program.positions.push(@program.code.size)
  @program.positions.size - 1
}

fn Compiler.place(edit self, label: Label) { @program.positions[label] = @program.code.size }

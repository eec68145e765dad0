// Checks scripts and flattens them to instructions, so that a waiting task's place is one number.
// Nothing here recurses, since a script may be nested more deeply than the stack allows.

part of script

// Tasks and entries are numbered in the order that they're declared, with parents first.
type Program {
  tasks: List<Declared> = [],
  entry_names: List<Text> = [],
  code: List<Instruction> = [],
  // Where each label is in the code.
  positions: List<Int> = [],
  counters: Size = 0,
}

type Declared {
  name: Text,
  parent: Int?,
  entries: Map<Text, Int>,
  variables: Map<Text, Int>,
  start: Label,
  cleanup: Label,
}

type Label = Int

type Instruction =
  // Each step's code begins with one of these.
  | set(Text, Formula)
  // A call that isn't served, or a select that times out, goes on to the next instruction.
  | call(Calling)
  | select(List<Alternative>, Patience)
  | answer(Formula)
  | forward(entry: Int, if_forwarded: Label)
  | sleep(Size)
  | cancel(task: Int)
  | branch(Formula, if_false: Label)
  | repeat(counter: Int, times: Size)
  | repeat_while(Frozen<WhileLoop>)
  // These begin a loop's next pass, or else leave it.
  | count_down(counter: Int, if_zero: Label)
  | test_again(Frozen<WhileLoop>)
  // These end an accept, a block and a task.
  | reply
  | jump(Label)
  | finish

fn Instruction.begins_step(self) -> Bool {
  self is not :count_down(_, _) | :test_again(_) | :reply | :jump(_) | :finish
}

type Calling { entry: Int, send: Formula, into: Text?, timeout: Size?, if_served: Label }
type Alternative { entry: Int, when: Formula, body: Label }
type Patience = wait | timeout(Size) | offer_to_end
type WhileLoop { condition: Formula, body: Label, end: Label }

type Compiler {
  program: Program = Program {},
  task_numbers: Map<Text, Int> = Map(),
  entry_numbers: Map<Text, Int> = Map(),
}

// Where a step stands: in which task, and inside which accept, if any.
type Scope { task: Int, accept_end: Label? = none, is_cleanup: Bool = false }

fn compile(root: Script) -> Program fails BadScript {
  claim terminates

  members = list_family(root)
  var compiler = Compiler {}
  for member in members { compiler.declare(member.script, member.parent) }
  for task, member in members { compiler.add_task(task, member.script) }
  take compiler.program
}

type Member { script: read Script, parent: Int? }

// A script and its descendants, in the order that they're declared.
fn list_family(root: Script) -> List<Member> {
  var members = List<Member>(), to_do: List<Member> = [Member { script: root, parent: none }]
  while to_do.pop() is some(member) {
    decreases to_do.sum(each => tasks_in(each.script))

    for child in reverse member.script.children {
      to_do.push(Member { script: child, parent: members.size })
    }

    members.push(member)
  }

  members
}

// This pass comes first, so that a step can name an entry that's declared after it.
fn Compiler.declare(edit self, script: Script, parent: Int?) fails BadScript {
  define(edit @task_numbers, script.name, @program.tasks.size, script)

  var entries = Map<Text, Int>(), variables = Map<Text, Int>()
  for entry in script.entries {
    full_name = "{script.name}.{entry}"
    define(edit @entry_numbers, full_name, @program.entry_names.size, script)
    entries[entry] = @program.entry_names.size
    @program.entry_names.push(full_name)
  }

  for (name, value) in script.variables { define(edit variables, name, value, script) }

  (start, cleanup) = (@new_label(), @new_label())
  @program.tasks.push(Declared { name: script.name, parent, entries, variables, start, cleanup })
}

fn define(edit names: Map<Text, Int>, name: Str, value: Int, script: Script) {
  if names.has(name) {
    fail BadScript { task: script.name, mistake: :duplicate_name(name) }
  }

  names[name] = value
}

// A part of a task's code that's yet to be added.
type Piece = steps([Step], Scope) | instruction(Instruction) | label(Label)

fn Compiler.add_task(edit self, task: Int, script: Script) fails BadScript {
  @place(@program.tasks[task].start)

  // The last of these comes first.
  var to_do: List<Piece> = [
    :instruction(:finish),
    :steps(script.cleanup, Scope { task, is_cleanup: true }),
    :label(@program.tasks[task].cleanup),
    :instruction(:finish),
    :steps(script.steps, Scope { task }),
  ]

  while to_do.pop() is some(piece) {
    decreases (steps_left(to_do), to_do.size)

    match take piece {
      :instruction(instruction) => @program.code.push(instruction)
      :label(label) => @place(label)
      :steps(block, scope) => {
        if block.is_empty() { continue }
        to_do.push(:steps(block[1..], scope))
        var pieces = @pieces_of(block[0], scope)
        pieces.reverse()
        to_do.append(pieces)
      }
    }
  }
}

// Checks one step, but not the steps inside it, and returns its code in order.
fn Compiler.pieces_of(edit self, step: Step, scope: Scope) -> List<Piece> fails BadScript {
  from step
  claim if succeeds { steps_left(result) < steps_in(step) }

  match step {
    :set(variable, amount) => {
      @check_variable(variable, scope)
      [:instruction(:set(variable, @formula(:amount(amount), scope)))]
    }
    :call(call) => @call_pieces(call, scope)
    :select(accepts, otherwise) => @select_pieces(accepts, otherwise, scope)
    :answer(amount) => {
      _ = @accept_end(scope)
      [:instruction(:answer(@formula(:amount(amount), scope)))]
    }
    :forward(to) => [:instruction(:forward(@entry_named(to, scope), @accept_end(scope)))]
    :sleep(ticks) => [:instruction(:sleep(ticks))]
    :cancel(name) => [:instruction(:cancel(@task_named(name, scope)))]
    :branch(condition, then, otherwise) => {
      (skipped, end) = (@new_label(), @new_label())
      [
        :instruction(:branch(@formula(:condition(condition), scope), skipped)),
        :steps(then, scope),
        :instruction(:jump(end)),
        :label(skipped),
        :steps(otherwise, scope),
        :label(end),
      ]
    }
    :repeat(times, body) => {
      (counter, top, end) = (@new_counter(), @new_label(), @new_label())
      [
        :instruction(:repeat(counter, times)),
        :label(top),
        :instruction(:count_down(counter, end)),
        :steps(body, scope),
        :instruction(:jump(top)),
        :label(end),
      ]
    }
    :repeat_while(condition, body) => {
      (top, end) = (@new_label(), @new_label())
      test =
        Frozen.of(WhileLoop { condition: @formula(:condition(condition), scope), body: top, end })
      [
        :instruction(:repeat_while(test)),
        :label(top),
        :steps(body, scope),
        :instruction(:test_again(test)),
        :label(end),
      ]
    }
  }
}

fn Compiler.call_pieces(edit self, call: Call, scope: Scope) -> List<Piece> fails BadScript {
  from call

  Call { to, into, timeout, otherwise, .. } = call
  send = @formula(:amount(call.send), scope)
  if into is some(variable) { @check_variable(variable, scope) }

  if_served = @new_label()
  calling = Calling { entry: @entry_named(to, scope), send, into, timeout, if_served }
  [:instruction(:call(calling)), :steps(otherwise, scope), :label(if_served)]
}

fn Compiler.select_pieces(
  edit self,
  accepts: [Accept],
  otherwise: Otherwise,
  scope: Scope,
) -> List<Piece> fails BadScript {
  from accepts, otherwise
  claim if succeeds {
    steps_left(result) == steps_in_accepts(accepts) + steps_in_fallback(otherwise)
  }

  if scope.is_cleanup { fail @blame(scope, :select_in_cleanup) }

  end = @new_label()
  var alternatives = List<Alternative>(), bodies = List<Piece>()
  for at, accept in accepts {
    invariant steps_left(bodies) == steps_in_accepts(accepts[..at])

    entry = @program.tasks[scope.task].entries.get(accept.entry)
      else fail @blame(scope, :unknown_entry(accept.entry))
    body = @new_label()
    alternatives.push(Alternative { entry, when: @formula(:condition(accept.when), scope), body })
    bodies.append([
      :instruction(:jump(end)),
      :label(body),
      :steps(accept.body, Scope { ..scope, accept_end: end }),
      :instruction(:reply),
    ])
  }

  var pieces: List<Piece> = match otherwise {
    :wait => [:instruction(:select(alternatives, :wait))]
    :offer_to_end => [:instruction(:select(alternatives, :offer_to_end))]
    :timeout(ticks, then) => [
      :instruction(:select(alternatives, :timeout(ticks))),
      :steps(then, scope),
    ]
  }

  pieces.append(bodies)
  pieces.push(:label(end))
  pieces
}

fn Compiler.formula(self, term: Term, scope: Scope) -> Formula fails BadScript {
  formula = flatten(term)
  for operation in formula {
    if operation is :variable(name) { @check_variable(name, scope) }
    if operation is :value { _ = @accept_end(scope) }
  }

  formula
}

fn Compiler.check_variable(self, name: Str, scope: Scope) {
  if not @program.tasks[scope.task].variables.has(name) {
    fail @blame(scope, :unknown_variable(name))
  }
}

fn Compiler.task_named(self, name: Str, scope: Scope) -> Int {
  @task_numbers.get(name) else fail @blame(scope, :unknown_task(name))
}

fn Compiler.entry_named(self, name: Str, scope: Scope) -> Int {
  @entry_numbers.get(name) else fail @blame(scope, :unknown_entry(name))
}

fn Compiler.accept_end(self, scope: Scope) -> Label {
  scope.accept_end else fail @blame(scope, :outside_accept)
}

fn Compiler.blame(self, scope: Scope, take mistake: Mistake) -> BadScript {
  BadScript { task: @program.tasks[scope.task].name, mistake }
}

fn Compiler.new_counter(edit self) -> Int {
  @program.counters += 1
  @program.counters - 1
}

// A new label means nothing until it's placed.
fn Compiler.new_label(edit self) -> Label {
  @program.positions.push(-1)
  @program.positions.size - 1
}

fn Compiler.place(edit self, label: Label) { @program.positions[label] = @program.code.size }

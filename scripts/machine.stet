// A small runtime on top of the kernel. Each task runs until it waits, and the clock only moves
// when no task can run.

part of script

type Machine {
  kernel: Kernel<Int>,
  // These two are in the program's order.
  threads: List<Thread> = [],
  entries: List<Entry> = [],
  task_numbers: Map<Task, Int> = Map(),
  counters: List<Size>,
  // How many more steps and passes may begin, if there's a limit.
  steps_left: Size?,
  runnable: Deque<Int> = Deque(),
  history: List<(Int, Happening)> = [],
}

type Thread {
  handle: Task,
  variables: Map<Text, Int>,
  // While the task waits, this is just after the instruction that it's waiting in.
  next: Int,
  // The entry and the body of each accept that was open in its latest select.
  open: List<(Int, Label)> = [],
  has_ended: Bool = false,
}

type Overflow {}
type OutOfSteps {}

fn Machine.new(program: Program, max_steps: Size?) -> Machine {
  var machine = Machine {
    kernel: Kernel(u32(program.tasks.size), u32(program.entry_names.size)),
    counters: List.filled(program.counters, Size(0)),
    steps_left: max_steps,
  }

  for task, declared in program.tasks {
    handle = machine.kernel.spawn(declared.parent.map(parent => machine.threads[parent].handle))
    next = program.positions[declared.start]
    machine.threads.push(Thread { handle, variables: declared.variables, next })
    machine.task_numbers[handle] = task
    machine.runnable.push_back(task)
    for _ in 0..declared.entries.size { machine.entries.push(machine.kernel.add_entry(handle)) }
  }

  machine
}

fn Machine.run(edit self, program: Program) -> Ending {
  while @next_to_run(program) is some(task) {
    is_running = @execute(program, task) catch e {
      name = program.tasks[task].name
      return match e {
        Refusal(refusal) => :refused(name, refusal)
        Overflow(_) => :overflow(name)
        OutOfSteps(_) => :out_of_steps
      }
    }

    if not is_running { _ = @runnable.pop_front() }
    @collect_events(program)
  }

  var stuck = List<Text>()
  for task, thread in @threads {
    if not thread.has_ended { stuck.push(program.tasks[task].name) }
  }

  if stuck.is_empty() { :all_ended } else { :deadlock(stuck) }
}

fn Machine.next_to_run(edit self, program: Program) -> Int? {
  if @runnable.is_empty() and @kernel.next_deadline() is some(deadline) {
    @kernel.advance(deadline) catch _ { panic("the next deadline is in the future") }
    @collect_events(program)
  }

  @runnable.first()
}

// Runs one instruction, and returns whether the task can run another.
fn Machine.execute(edit self, program: Program, task: Int) -> Bool {
  handle = @threads[task].handle
  instruction = program.code[@threads[task].next]
  @threads[task].next += 1
  if instruction.begins_step() { @count_step() }
  match instruction {
    :set(variable, amount) => @threads[task].variables[variable] = @amount(amount, task)
    :call(call) => {
      until: Int? = if call.timeout is some(ticks) { @deadline_in(ticks) } else { none }
      @kernel.call(handle, @entries[call.entry], @amount(call.send, task), until)
    }
    :select(alternatives, patience) => @select(alternatives, patience, task)
    :answer(amount) => @kernel.value(handle) = @amount(amount, task)
    :forward(entry, end) => if @forward(program, entry, task) { @jump(program, end, task) }
    :sleep(ticks) => @kernel.sleep(handle, @deadline_in(ticks))
    :cancel(target) => {
      @kernel.cancel(@threads[target].handle)
      @record(:cancels(program.tasks[task].name, program.tasks[target].name))
    }
    :branch(condition, label) => if not @holds(condition, task) { @jump(program, label, task) }
    :repeat(counter, times) => @counters[counter] = times
    :count_down(counter, end) => if @counters[counter] > 0 {
      @count_step()
      @counters[counter] -= 1
    } else {
      @jump(program, end, task)
    }
    :repeat_while(test) | :test_again(test) => if @holds(test.condition, task) {
      @count_step()
      @jump(program, test.body, task)
    } else {
      @jump(program, test.end, task)
    }
    :reply => @kernel.reply(handle)
    :jump(label) => @jump(program, label, task)
    :finish => {
      @kernel.finish(handle)
      @threads[task].has_ended = true
      @record(:finished(program.tasks[task].name))
    }
  }

  instruction is not :call(_) | :select(_, _) | :sleep(_) | :finish
}

// Counts a step or a pass toward `max_steps`, before it does anything.
fn Machine.count_step(edit self) fails OutOfSteps {
  left = @steps_left else return
  if left == 0 { fail OutOfSteps {} }
  @steps_left = left - 1
}

fn Machine.select(edit self, alternatives: [Alternative], patience: Patience, task: Int) {
  @threads[task].open.clear()
  for accept in alternatives {
    if @holds(accept.when, task) { @threads[task].open.push((accept.entry, accept.body)) }
  }

  arms = @threads[task].open.map(((entry, _)) => @entries[entry].open())
  otherwise: rendezvous.Otherwise = match patience {
    :wait => :wait
    :timeout(ticks) => :until(@deadline_in(ticks))
    :offer_to_end => :offer_to_end
  }

  @kernel.select(@threads[task].handle, arms, otherwise)
}

// Returns whether the caller was forwarded.
fn Machine.forward(edit self, program: Program, entry: Int, task: Int) -> Bool {
  server = @threads[task].handle
  caller = @name_of(program, @kernel.caller(server))
  if not @kernel.is_callable(@entries[entry]) {
    @record(:not_forwarded(caller, program.entry_names[entry]))
    return false
  }

  @kernel.forward(server, @entries[entry])
  @record(:forwarded(caller, program.entry_names[entry]))
  true
}

// This follows every instruction, so the history is complete and in order wherever the run stops.
fn Machine.collect_events(edit self, program: Program) {
  while @kernel.next() is some(event) {
    task = @number_of(event.task)
    @resume(program, task, event.cause)
    if not @threads[task].has_ended { @runnable.push_back(task) }
  }
}

fn Machine.resume(edit self, program: Program, task: Int, cause: Cause<Int>) {
  name = program.tasks[task].name
  match (program.code[@threads[task].next - 1], cause) {
    (:call(call), :served(value)) => {
      if call.into is some(variable) { @threads[task].variables[variable] = value }
      @jump(program, call.if_served, task)
      @record(:served(name, value))
    }
    (:call(call), :timed_out(_)) => @record(:timed_out(name, program.entry_names[call.entry]))
    (:call(call), :turned_away(_)) => @record(:turned_away(name, program.entry_names[call.entry]))
    (:select(_, _), :met(entry, caller)) => @begin_accept(program, task, entry, caller)
    (:select(_, _), :woke) => @record(:select_timed_out(name))
    (:select(_, _), :shut_down(parent)) => {
      @threads[task].has_ended = true
      @record_shutdown(@name_of(program, parent), name)
    }
    (:sleep(_), :woke) => {}
    (:call(_) | :select(_, _) | :sleep(_), :cancelled(_)) => {
      @jump(program, program.tasks[task].cleanup, task)
      @record(:cancelled(name))
    }
    else => panic("a task's event answers the request that it's waiting in")
  }
}

fn Machine.begin_accept(edit self, program: Program, task: Int, entry: Entry, caller: Task) {
  (number, body) = @threads[task].open.first_where(((each, _)) => @entries[each] == entry)
    else panic("a caller is accepted at an open entry")
  value = @kernel.value(@threads[task].handle) catch _ { panic("the task is in a meeting") }
  @jump(program, body, task)
  @record(:met(@name_of(program, caller), program.entry_names[number], value))
}

fn Machine.record(edit self, take happening: Happening) { @history.push((@kernel.now, happening)) }

// The kernel reports a group's servers one after another, and this gathers them.
fn Machine.record_shutdown(edit self, parent: Str, server: Str) {
  if edit @history.last() is some((_, :shut_down(group, servers))) and group == parent {
    servers.push(server)
  } else {
    @record(:shut_down(parent, [server]))
  }
}

fn Machine.jump(edit self, program: Program, label: Label, task: Int) {
  @threads[task].next = program.positions[label]
}

fn Machine.number_of(self, handle: Task) -> Int {
  @task_numbers.get(handle) else panic("every task was spawned by the machine")
}

fn Machine.name_of(self, program: Program, handle: Task) -> Text {
  program.tasks[@number_of(handle)].name
}

fn Machine.deadline_in(self, ticks: Size) -> Int {
  @kernel.now.checked_add(ticks) else fail Overflow {}
}

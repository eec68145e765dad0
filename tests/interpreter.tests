// A plain version of `script.run`. It walks the steps as they're written, with no labels or jumps,
// and runs them on the plain model in place of the kernel.
import ../script { Accept, Amount, Condition, Ending, Happening, Report, Script, Step }
import ./model { Model, ModelTask, Outcome }

type Work =
  | step(Step)
  | end_of_accept
  // What's left of a loop that has begun.
  | passes(Int, List<Step>)
  | passes_while(Condition, List<Step>)

type Actor {
  name: Text,
  variables: Map<Text, Int>,
  cleanup: List<Step>,
  // The last of these comes first.
  to_do: List<Work> = [],
  latest_step: Step? = none,
  // The accepts whose conditions held when its latest select began.
  open: List<Accept> = [],
}

type Interpreter {
  steps_left: Int,
  model: Model = Model {},
  actors: List<Actor> = [],
  entry_names: List<Text> = [],
  turns: List<Int> = [],
  history: List<(Int, Happening)> = [],
}

pub fn interpret(root: Script, max_steps: Int) -> Report {
  var interpreter = Interpreter { steps_left: max_steps }
  interpreter.add(root, none)
  ending = interpreter.run() catch e { e }
  Report { history: interpreter.history, ending }
}

fn Interpreter.add(edit self, script: Script, parent: Int?) {
  id = @actors.size
  @actors.push(Actor {
    name: script.name,
    variables: Map.of_pairs(script.variables),
    cleanup: script.cleanup,
  })

  @model.tasks.push(ModelTask { parent })
  @turns.push(id)
  @do_next(id, script.steps)
  for entry in script.entries {
    @entry_names.push("{script.name}.{entry}")
    @model.server_of.push(id)
  }

  for child in script.children { @add(child, id) }
}

fn Interpreter.run(edit self) -> Ending fails Ending {
  loop {
    if @turns.first() is some(id) {
      @work(id)
      if @model.tasks[id].phase != :running { _ = @turns.remove(0) }
    } else {
      @model.now = @model.deadlines.map(pair => pair.1).min() else return @ending()
    }

    @model.apply_rules()
    while @model.next() is some((id, outcome)) {
      @hear(id, outcome)
      if @model.tasks[id].phase == :running { @turns.push(id) }
    }
  }
}

// Each step that a task begins counts one, and so does each pass through a loop's body.
fn Interpreter.count(edit self) fails Ending {
  if @steps_left == 0 { fail :out_of_steps }
  @steps_left -= 1
}

fn Interpreter.ending(self) -> Ending {
  var stuck = List<Text>()
  for id, actor in @actors {
    if @model.tasks[id].phase != :ended { stuck.push(actor.name) }
  }

  if stuck.is_empty() { :all_ended } else { :deadlock(stuck) }
}

fn Interpreter.work(edit self, id: Int) fails Ending {
  match @actors[id].to_do.pop() {
    some(:step(step)) => @take_step(id, step)
    some(:passes(left, body)) => if left > 0 { @begin_pass(id, body, :passes(left - 1, body)) }
    some(:passes_while(condition, body)) => {
      if @holds(id, condition) { @begin_pass(id, body, :passes_while(condition, body)) }
    }
    some(:end_of_accept) => {
      call = @model.meetings.remove(@meeting(id))
      @model.tell(call.caller, :served(call.value))
    }
    none => {
      if @model.has_touched_call(id) { fail :refused(@actors[id].name, :owes_reply) }
      @model.finish(id)
      @note(:finished(@actors[id].name))
    }
  }
}

fn Interpreter.begin_pass(edit self, id: Int, body: [Step], take rest: Work) fails Ending {
  @count()
  @actors[id].to_do.push(rest)
  @do_next(id, body)
}

fn Interpreter.take_step(edit self, id: Int, step: Step) fails Ending {
  @count()
  @actors[id].latest_step = step
  match step {
    :set(variable, amount) => @actors[id].variables[variable] = @amount(id, amount)
    :call(call) => {
      until = call.timeout.map(ticks => @model.now + ticks)
      @model.call(id, @entry(call.to), @amount(id, call.send), until)
    }
    :select(accepts, otherwise) => {
      @actors[id].open = accepts.filter(accept => @holds(id, accept.when))
      open = @actors[id].open.map(accept => @entry("{@actors[id].name}.{accept.entry}"))
      if open.is_empty() and otherwise is :wait { fail :refused(@actors[id].name, :no_open_entry) }
      until: Int? = if otherwise is :timeout(ticks, _) { @model.now + ticks } else { none }
      @model.select(id, open, until, otherwise is :offer_to_end)
    }
    :answer(amount) => @model.meetings[@meeting(id)].value = @amount(id, amount)
    :forward(to) => @forward(id, to)
    :sleep(ticks) => @model.select(id, [], @model.now + ticks, false)
    :cancel(name) => {
      @note(:cancels(@actors[id].name, name))
      @model.cancel(@actors.find_where(actor => actor.name == name) else panic("no such task"))
    }
    :branch(condition, then, otherwise) => {
      @do_next(id, if @holds(id, condition) { then } else { otherwise })
    }
    :repeat(times, body) => @actors[id].to_do.push(:passes(times, body))
    :repeat_while(condition, body) => @actors[id].to_do.push(:passes_while(condition, body))
  }
}

fn Interpreter.forward(edit self, id: Int, to: Str) {
  caller = copy @actors[@model.meetings[@meeting(id)].caller].name
  if not @model.is_callable(@entry(to)) {
    @note(:not_forwarded(caller, to))
    return
  }

  var call = @model.meetings.remove(@meeting(id))
  call.entry = @entry(to)
  @model.waiting.push(call)
  @note(:forwarded(caller, to))
  while @actors[id].to_do.pop() is some(work) and work is not :end_of_accept {}
}

fn Interpreter.hear(edit self, id: Int, outcome: Outcome) {
  Actor { name, latest_step, open, cleanup, .. } = copy @actors[id]
  match (latest_step, outcome) {
    (some(:call(call)), :served(value)) => {
      if call.into is some(variable) { @actors[id].variables[variable] = value }
      @note(:served(name, value))
    }
    (some(:call(call)), :timed_out(_) | :turned_away(_)) => {
      @do_next(id, call.otherwise)
      @note(
        if outcome is :timed_out(_) {
          :timed_out(name, call.to)
        } else {
          :turned_away(name, call.to)
        }
      )
    }
    (some(:select(_, _)), :met(entry, caller)) => {
      candidates = open.filter(accept => "{name}.{accept.entry}" == @entry_names[entry])
      @actors[id].to_do.push(:end_of_accept)
      @do_next(id, candidates[0].body)
      @note(:met(@actors[caller].name, @entry_names[entry], @amount(id, :value)))
    }
    (some(:select(_, :timeout(_, then))), :woke) => {
      @do_next(id, then)
      @note(:select_timed_out(name))
    }
    (some(:select(_, :offer_to_end)), :shut_down(parent)) => {
      var servers: List<Text> = [name]
      if @history.last() is some((_, :shut_down(group, others))) and group == @actors[parent].name {
        servers = others + servers
        _ = @history.pop()
      }

      @note(:shut_down(@actors[parent].name, servers))
    }
    (some(:sleep(_)), :woke) => {}
    (_, :cancelled(_)) => {
      @actors[id].to_do.clear()
      @do_next(id, cleanup)
      @note(:cancelled(name))
    }
    else => panic("an outcome that doesn't fit its step")
  }
}

fn Interpreter.do_next(edit self, id: Int, steps: [Step]) {
  for step in reverse steps { @actors[id].to_do.push(:step(step)) }
}

fn Interpreter.note(edit self, take what: Happening) { @history.push((@model.now, what)) }

fn Interpreter.entry(self, name: Str) -> Int {
  @entry_names.find_where(each => each == name) else panic("no such entry")
}

fn Interpreter.meeting(self, id: Int) -> Int {
  @model.innermost_meeting(id) else panic("not in a meeting")
}

fn Interpreter.amount(self, id: Int, amount: Amount) -> Int {
  match amount {
    :number(number) => number
    :variable(name) => @actors[id].variables.get(name) else panic("no such variable")
    :value => @model.meetings[@meeting(id)].value
    :sum(a, b) => @amount(id, a) + @amount(id, b)
    :difference(a, b) => @amount(id, a) - @amount(id, b)
  }
}

fn Interpreter.holds(self, id: Int, condition: Condition) -> Bool {
  match condition {
    :always => true
    :less(a, b) => @amount(id, a) < @amount(id, b)
    :equal(a, b) => @amount(id, a) == @amount(id, b)
    :unless(inner) => not @holds(id, inner)
    :both(a, b) => @holds(id, a) and @holds(id, b)
    :either(a, b) => @holds(id, a) or @holds(id, b)
  }
}

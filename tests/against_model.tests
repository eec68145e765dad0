// Gives the kernel and the plain model the same random requests, sensible or not, and compares
// every refusal and event. Many tasks are running at once, and events are often collected late.
import random
import rendezvous { Cause, Entry, Kernel, Otherwise, Refusal, Task }
import ./model { Model, Outcome }

const max_tasks = 8
const max_entries = 6

// The handles are listed by the model's ids, and stale ones stay in the lists.
type Pair {
  rng: random.Rng,
  kernel: Kernel<Int>,
  model: Model = Model {},
  tasks: List<Task> = [],
  entries: List<Entry> = [],
}

table Request  | weight: F64 {
  spawn        | 2.0
  add_entry    | 1.5
  retire_entry | 1.0
  call         | 4.0
  select       | 6.0
  reply        | 3.0
  forward      | 2.0
  finish       | 2.0
  interrupt    | 1.5
  cancel       | 1.0
  advance      | 1.0
  next         | 8.0
}

test "the kernel does just what the plain model does" (seed: u64) {
  set_time_limit(120s)
  var pair = Pair(seed)
  var weights = Request.all.map(request => request.weight * (0.5 + pair.rng.float()))
  weights[Int(Request.cancel)] *= each(0.0, 1.0)
  weights[Int(Request.retire_entry)] *= each(0.0, 1.0)
  pair.spawn(none)
  pair.play(requests: 300, max_events: 0, choose: (edit rng, _task) => {
    Request.all[rng.weighted(weights) else panic("the weights are positive")]
  })
}

// In the test above, a forwarded caller seldom waits at a running server. Here the first two tasks
// only serve and the rest only call, so entries are retired in meetings and with mixed queues.
test "lasting servers retire their entries just as in the plain model" (seed: u64) {
  set_time_limit(120s)
  var pair = Pair(seed)
  for _ in 0..max_tasks { pair.spawn(none) }
  serving: List<Request> = [:add_entry, :retire_entry, :select, :reply, :forward, :advance]
  pair.play(requests: 300, max_events: 1, choose: (edit rng, task) => {
    if task < 2 { serving[rng.below(serving.size)] } else { :call }
  })
}

// Here a family is cancelled again and again while its members come and go.
test "a changing family is cancelled just as in the plain model" (seed: u64) {
  set_time_limit(120s)
  var pair = Pair(seed)
  pair.spawn(none)
  requests: List<Request> = [:spawn, :spawn, :cancel, :select, :interrupt, :finish, :add_entry]
  pair.play(requests: 150, max_events: max_tasks, choose: (edit rng, _task) => {
    requests[rng.below(requests.size)]
  })
}

fn Pair.new(seed: u64) -> Pair {
  Pair { rng: random.new(seed), kernel: Kernel(max_tasks, max_entries) }
}

// Has random tasks make the requests that are chosen for them. Up to `max_events` events are
// collected after each request, and the rest at the end. A task has at most one waiting.
fn Pair.play(
  edit self,
  requests: Int,
  max_events: Int,
  choose: fn(edit random.Rng, Int) -> Request,
) {
  for _ in 0..requests {
    task = @pick_task()
    request = choose(edit @rng, task)
    @make(request, task)
    @model.apply_rules()
    @compare_queries()
    for _ in 0..max_events {
      if not (@rng.chance(0.8) and @next()) { break }
    }
  }

  while @next() {}
}

fn Pair.make(edit self, request: Request, task: Int) {
  match request {
    :spawn => @spawn(if @rng.chance(0.8) { task } else { none })
    :add_entry => @add_entry(task)
    :retire_entry => if @pick_entry_of(task) is some(entry) { @retire_entry(task, entry) }
    :call => if @pick_entry() is some(entry) { @call(task, entry) }
    :select => @select(task)
    :reply => @reply(task)
    :forward => if @pick_entry() is some(entry) { @forward(task, entry) }
    :finish => @finish(task)
    :interrupt => @interrupt(@rng.below(@tasks.size))
    :cancel => @cancel(@rng.below(@tasks.size))
    :advance => {
      @model.now += @rng.below(3)
      @kernel.advance(@model.now)
    }
    :next => _ = @next()
  }
}

// Picks an id that's usually a likely one.
fn pick(edit rng: random.Rng, count: Size, is_likely: fn(Int) -> Bool) -> Int? {
  all = List.filled_by(count, id => id)
  if rng.chance(0.9) and rng.choice(all.filter(id => is_likely(id))) is some(id) { return id }
  rng.choice(all)
}

fn Pair.pick_task(edit self) -> Int {
  pick(edit @rng, @tasks.size, id => @model.tasks[id].phase == :running) else panic("no tasks")
}

fn Pair.pick_entry(edit self) -> Int? {
  pick(edit @rng, @entries.size, id => @model.is_callable(id))
}

fn Pair.pick_entry_of(edit self, server: Int) -> Int? {
  pick(edit @rng, @entries.size, id => @model.is_own(id, server))
}

fn Pair.pick_deadline(edit self) -> Int? {
  if @rng.chance(0.4) { @model.now + @rng.between(-1, 4) } else { none }
}

// Makes a request of the kernel, and expects it to be refused for the first reason that applies, if
// any does. Returns whether it was granted.
fn Pair.ask(
  edit self,
  task: Int?,
  reasons: [(Bool, Refusal)],
  request: fn(edit Pair) fails Refusal,
) -> Bool {
  is_stopped = task is some(id) and @model.tasks[id].phase != :running
  expected: Refusal? = if is_stopped {
    :not_running
  } else {
    reasons.first_where(pair => pair.0)?.1
  }

  var refusal: Refusal? = none
  request(edit self) catch e { refusal = e }
  expect refusal == expected
  refusal is none
}

fn Pair.spawn(edit self, parent: Int?) {
  handle = parent.map(id => @tasks[id])
  is_full = @model.records_in_use() == max_tasks
  if @ask(parent, [(is_full, :too_many_tasks)], (edit p) => p.tasks.push(p.kernel.spawn(handle))) {
    @model.spawn(parent)
  }
}

fn Pair.add_entry(edit self, server: Int) {
  in_use = List.filled_by(@entries.size, id => id).count(id => @model.is_callable(id))
  is_full = in_use == max_entries
  is_granted = @ask(server, [(is_full, :too_many_entries)], (edit p) => {
    p.entries.push(p.kernel.add_entry(p.tasks[server]))
  })

  if is_granted { @model.server_of.push(server) }
}

fn Pair.retire_entry(edit self, server: Int, entry: Int) {
  reasons = [
    (not @model.is_own(entry, server), Refusal.not_own_entry),
    (@model.waiting.any(call => call.entry == entry and call.is_touched), Refusal.owes_reply),
  ]

  if @ask(server, reasons, (edit p) => p.kernel.retire_entry(p.tasks[server], p.entries[entry])) {
    @model.retire_entry(entry)
  }
}

fn Pair.call(edit self, caller: Int, entry: Int) {
  value = @rng.below(1_000_000)
  until = @pick_deadline()
  if @ask(caller, [], (edit p) => p.kernel.call(p.tasks[caller], p.entries[entry], value, until)) {
    @model.call(caller, entry, value, until)
  }
}

fn Pair.select(edit self, server: Int) {
  var listed = List<Int>()
  for entry in 0..@entries.size {
    if @rng.chance(if @model.is_own(entry, server) { 0.9 } else { 0.01 }) { listed.push(entry) }
  }

  @rng.shuffle(edit listed)
  open = listed.filter(_ => @rng.chance(0.7))
  arms = listed.map(entry => @entries[entry].when(open.has(entry)))
  until = @pick_deadline()
  otherwise: Otherwise = match until {
    some(deadline) => :until(deadline)
    none => if @rng.chance(0.7) { :offer_to_end } else { :wait }
  }

  reasons = [
    (listed.any(entry => not @model.is_own(entry, server)), Refusal.not_own_entry),
    (open.is_empty() and otherwise == :wait, Refusal.no_open_entry),
  ]

  if @ask(server, reasons, (edit p) => p.kernel.select(p.tasks[server], arms, otherwise)) {
    @model.select(server, open, until, otherwise == :offer_to_end)
  }
}

fn Pair.reply(edit self, server: Int) {
  meeting = @model.innermost_meeting(server)
  is_granted =
    @ask(server, [(meeting is none, :no_meeting)], (edit p) => p.kernel.reply(p.tasks[server]))
  if is_granted and meeting is some(at) {
    call = @model.meetings.remove(at)
    @model.tell(call.caller, :served(call.value))
  }
}

fn Pair.forward(edit self, server: Int, entry: Int) {
  meeting = @model.innermost_meeting(server)
  reasons = [
    (meeting is none, Refusal.no_meeting),
    (not @model.is_callable(entry), Refusal.server_has_ended),
  ]

  is_granted =
    @ask(server, reasons, (edit p) => p.kernel.forward(p.tasks[server], p.entries[entry]))
  if is_granted and meeting is some(at) {
    var call = @model.meetings.remove(at)
    call.entry = entry
    @model.waiting.push(call)
  }
}

fn Pair.finish(edit self, task: Int) {
  owes_reply = @model.has_touched_call(task)
  if @ask(task, [(owes_reply, :owes_reply)], (edit p) => p.kernel.finish(p.tasks[task])) {
    @model.finish(task)
  }
}

fn Pair.interrupt(edit self, task: Int) {
  is_selecting = @model.tasks[task].phase == :selecting
  expect @kernel.interrupt(@tasks[task]) == is_selecting
  if is_selecting { @model.tell(task, :woke) }
}

fn Pair.cancel(edit self, task: Int) {
  @kernel.cancel(@tasks[task])
  @model.cancel(task)
}

// Compares one event, if there is one. A server adds one to each value that it meets.
fn Pair.next(edit self) -> Bool {
  event = @kernel.next()
  (task, outcome) = @model.next() else {
    expect event is none
    return false
  }

  expect event?.task == @tasks[task] and event?.cause == @cause_for(outcome)
  if outcome is :met(_, _) and @model.innermost_meeting(task) is some(at) {
    expect @kernel.value(@tasks[task]) == @model.meetings[at].value
    @kernel.value(@tasks[task]) += 1
    @model.meetings[at].value += 1
  }

  true
}

fn Pair.cause_for(self, outcome: Outcome) -> Cause<Int> {
  match outcome {
    :met(entry, caller) => :met(@entries[entry], @tasks[caller])
    :served(value) => :served(value)
    :timed_out(value) => :timed_out(value)
    :turned_away(value) => :turned_away(value)
    :woke => :woke
    :shut_down(parent) => :shut_down(@tasks[parent])
    :cancelled(value) => :cancelled(value)
  }
}

fn Pair.compare_queries(self) {
  expect @kernel.next_deadline() == @model.deadlines.map(pair => pair.1).min()
  for id, entry in @entries {
    expect @kernel.is_callable(entry) == @model.is_callable(id)
    expect @kernel.waiting_at(entry) == @model.waiting.count(call => call.entry == id)
  }
}

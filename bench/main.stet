// Times the kernel on a few loads, and panics if one gives a wrong answer. The argument is how many
// tasks there are in a crowd.
import random
import rendezvous { Entry, Event, Kernel, Refusal, Task }
import ../script { Call, Script }

// One caller and one server, over and over.
fn ping_pong(edit kernel: Kernel<Int>, rounds: Int) {
  server = kernel.spawn()
  caller = kernel.spawn()
  entry = kernel.add_entry(server)
  for round in 0..rounds {
    kernel.select(server, [entry.open()])
    kernel.call(caller, entry, round)
    serve(edit kernel, server, round)
  }

  kernel.finish(server)
  kernel.finish(caller)
}

// A crowd queues with random deadlines. Every other call times out, and the rest are served.
fn timed_crowd(edit kernel: Kernel<Int>, callers: Int) {
  var rng = random.new(1)
  server = kernel.spawn()
  entry = kernel.add_entry(server)
  for number in 0..callers {
    kernel.call(kernel.spawn(), entry, number, until: 1 + rng.below(callers) + number % 2 * callers)
  }

  kernel.advance(callers)
  while kernel.next() is some(event) {
    insist(event.cause is :timed_out(number) and number % 2 == 0)
  }

  for number in 1..callers by 2 {
    kernel.select(server, [entry.open()])
    serve(edit kernel, server, number)
  }
}

// A crowd of servers offer to end, either as siblings or as one line of descendants.
fn shutdown(edit kernel: Kernel<Int>, servers: Int, is_deep: Bool) {
  top = kernel.spawn()
  var server = kernel.spawn(top)
  for _ in 1..servers {
    next = kernel.spawn(if is_deep { server } else { top })
    kernel.select(server, [kernel.add_entry(server).open()], :offer_to_end)
    server = next
  }

  kernel.finish(top)
  insist(kernel.next() is none)
  kernel.select(server, [], :offer_to_end)
  for _ in 0..servers { insist(kernel.next()?.cause is some(:shut_down(_))) }
}

// A crowd of sleepers are cancelled at once, either as siblings or as one line of descendants.
fn cancel_crowd(edit kernel: Kernel<Int>, sleepers: Int, is_deep: Bool) {
  var tasks: List<Task> = [kernel.spawn()]
  for at in 1..sleepers {
    tasks.push(kernel.spawn(tasks[if is_deep { at - 1 } else { 0 }]))
  }

  for task in tasks { kernel.sleep(task, 9) }

  kernel.cancel(tasks[0])
  for task in tasks {
    insist(kernel.next() == Event { task, cause: :cancelled(none) })
  }

  insist(kernel.next() is none and kernel.next_deadline() is none)
}

// A line of servers are cancelled one by one from the bottom, which has to be quick however many
// others the kernel has. Each turns away the same caller.
fn cancel_each(edit kernel: Kernel<Int>, servers: Int) {
  caller = kernel.spawn()
  var line: List<Task> = [kernel.spawn()]
  for at in 1..servers { line.push(kernel.spawn(line[at - 1])) }

  for server in reverse line {
    kernel.call(caller, kernel.add_entry(server), 1)
    kernel.sleep(server, 9)
    kernel.cancel(server)
    insist(kernel.next()?.task == server and kernel.next()?.cause == :turned_away(1))
    kernel.finish(server)
  }
}

// Each of a line of sleepers is cancelled in turn, from one end or the other.
fn cancel_line(edit kernel: Kernel<Int>, sleepers: Int, is_from_top: Bool) {
  var line: List<Task> = [kernel.spawn()]
  for at in 1..sleepers { line.push(kernel.spawn(line[at - 1])) }
  for task in line { kernel.sleep(task, 9) }

  if not is_from_top { line.reverse() }
  for at, target in line {
    kernel.cancel(target)
    told = if not is_from_top { line[at..at + 1] } else if at == 0 { line[..] } else { line[..0] }
    for task in told {
      insist(kernel.next() == Event { task, cause: :cancelled(none) })
    }

    insist(kernel.next() is none)
  }
}

// Where a new member of a family finds its parent.
type Shape = deep | wide | bushy | comb

// A random family is cancelled at each of its members in a random order, and often at the top. Some
// of them are running or have finished, and each sleeper is told once.
fn cancel_at_random(edit kernel: Kernel<Int>, members: Int, shape: Shape) {
  var rng = random.new(1), family: List<Task> = [kernel.spawn()], untold = 0
  top = family[0]
  for at in 1..members {
    parent = match shape {
      :deep => at - 1 - rng.below(min(at, 3))
      :wide => rng.below(min(at, 3))
      :bushy => rng.below(at)
      :comb => (at - 1) / 100 * 100
    }

    family.push(kernel.spawn(family[parent]))
  }

  rng.shuffle(edit family)
  for task in family {
    match rng.below(4) {
      0 => {}
      1 => kernel.finish(task)
      else => {
        kernel.sleep(task, 9)
        untold += 1
      }
    }
  }

  for at, task in family {
    kernel.cancel(task)
    if at > members / 2 { kernel.cancel(top) }
    while kernel.next() is some(event) {
      insist(event.cause is :cancelled(none))
      untold -= 1
    }
  }

  insist(untold == 0 and kernel.next_deadline() is none)
}

// Short-lived tasks are spawned and cancelled, either beside a long line that has been cancelled or
// at the end of it. Neither request may walk the line each time.
fn cancel_newcomers(edit kernel: Kernel<Int>, rounds: Int, is_at_end: Bool) {
  top = kernel.spawn()
  var last = top
  for _ in 1..rounds { last = kernel.spawn(last) }

  parent = if is_at_end { last } else { top }
  kernel.cancel(top)
  kernel.sleep(parent, 9)
  insist(kernel.next()?.task == parent)
  for _ in 0..rounds {
    task = kernel.spawn(parent)
    kernel.sleep(task, 9)
    insist(kernel.next() is none)
    kernel.cancel(parent)
    insist(kernel.next() == Event { task, cause: :cancelled(none) })
    kernel.finish(task)
  }
}

// Scripted workers all time out, and each cancels the whole group.
fn cancel_group(workers: Int) {
  call = Call { to: "main.in", timeout: 5, otherwise: [:cancel("main")] }
  children = List.filled_by(workers, at => Script { name: "w{at}", steps: [:call(call)] })
  report = script.run(Script { name: "main", entries: ["in"], steps: [:sleep(100)], children })
  insist(report.ending == :all_ended and report.history.size == 3 * workers + 2)
}

// A server opens an entry for each session, in a kernel that has room for only one.
fn sessions(edit kernel: Kernel<Int>, rounds: Int) {
  kernel = Kernel(max_tasks: 2, max_entries: 1)
  server = kernel.spawn()
  caller = kernel.spawn()
  for round in 0..rounds {
    entry = kernel.add_entry(server)
    kernel.call(caller, entry, round)
    kernel.select(server, [entry.open()])
    insist(kernel.next() == Event { task: server, cause: :met(entry, caller) })
    kernel.reply(server)
    insist(kernel.next() == Event { task: caller, cause: :served(round) })
    kernel.retire_entry(server, entry)
  }

  insist(kernel.next() is none)
}

// A crowd wait either at one entry or at one each. Their server retires its entries in a random
// order, which has to be quick however many others it has.
fn retire_crowd(edit kernel: Kernel<Int>, callers: Int, is_one_queue: Bool) {
  server = kernel.spawn()
  var entries = List<Entry>(), rng = random.new(1)
  for _ in 0..if is_one_queue { 1 } else { callers } { entries.push(kernel.add_entry(server)) }
  rng.shuffle(edit entries)
  for number in 0..callers {
    kernel.call(kernel.spawn(), entries[number % entries.size], number, until: 9)
  }

  for entry in entries { kernel.retire_entry(server, entry) }
  for number in 0..callers { insist(kernel.next()?.cause == :turned_away(number)) }
  insist(kernel.next() is none and kernel.next_deadline() is none)
}

// A crowd wait at an entry, with a forwarded caller behind them. Their server asks to retire the
// entry, and serves one caller each time that it's refused.
fn drain(edit kernel: Kernel<Int>, callers: Int) {
  kernel = Kernel(max_tasks: u32(callers + 2), max_entries: 2)
  server = kernel.spawn()
  (door, side) = (kernel.add_entry(server), kernel.add_entry(server))
  for number in 0..callers { kernel.call(kernel.spawn(), door, number) }
  kernel.call(kernel.spawn(), side, callers)
  kernel.select(server, [side.open()])
  insist(kernel.next()?.task == server)
  kernel.forward(server, door)

  var refusals = 0
  while kernel.is_callable(door) {
    kernel.retire_entry(server, door) catch :owes_reply {
      kernel.select(server, [door.open()])
      serve(edit kernel, server, refusals)
      refusals += 1
    }
  }

  insist(refusals == callers + 1 and kernel.next() is none)
}

// A server in a full kernel has a crowd of children, entries and timed callers, with a forwarded
// caller among them. Each request is refused over and over, which has to be quick.
fn refusals(edit kernel: Kernel<Int>, crowd: Int) {
  server = kernel.spawn()
  forwarded = kernel.spawn()
  door = kernel.add_entry(server)
  kernel.call(forwarded, door, 0)
  kernel.select(server, [door.open()])
  insist(kernel.next()?.task == server)
  for number in 1..crowd {
    _ = kernel.add_entry(server)
    kernel.call(kernel.spawn(server), door, number, until: number)
  }

  kernel.forward(server, door)
  for _ in 0..crowd {
    refuse(:too_many_tasks, () => { _ = kernel.spawn(server) })
    refuse(:too_many_entries, () => { _ = kernel.add_entry(server) })
    refuse(:owes_reply, () => kernel.retire_entry(server, door))
    refuse(:owes_reply, () => kernel.finish(server))
    refuse(:no_open_entry, () => kernel.select(server, [door.when(false)]))
    refuse(:no_meeting, () => kernel.reply(server))
    refuse(:no_meeting, () => kernel.forward(server, door))
    refuse(:not_running, () => kernel.call(forwarded, door, 0))
    refuse(:not_running, () => kernel.sleep(forwarded, 9))
    refuse(:time_ran_backward, () => kernel.advance(-1))
  }
}

fn refuse(reason: Refusal, request: fn() fails Refusal) {
  var refusal: Refusal? = none
  request() catch e { refusal = e }
  insist(refusal == reason)
}

fn serve(edit kernel: Kernel<Int>, server: Task, sent: Int) {
  insist(kernel.next()?.task == server)
  kernel.value(server) += 1
  kernel.reply(server)
  insist(kernel.next()?.cause == :served(sent + 1))
}

fn insist(is_right: Bool) {
  if not is_right { panic("the kernel gave a wrong answer") }
}

fn time<E>(name: Str, size: u32, load: fn(edit Kernel<Int>) fails E) fails E {
  var kernel = Kernel<Int>(size + 1, size)
  start = Clock.monotonic()
  load(edit kernel)
  nanoseconds = (Clock.monotonic() - start).float_seconds() * 1e9 / F64(size)
  Console.print("{name}: {nanoseconds.to_fixed(0)} ns each")
}

fn main() -> u8 {
  size = match Env.args() {
    [] => 1_000_000
    [arg] if arg.to_int() is some(n) and 1 <= n < u32.max_value() => u32(n)
    else => {
      Log.line("usage: bench [TASKS]")
      return 2
    }
  }

  time("calls between two tasks", size, (edit kernel) => ping_pong(edit kernel, size))
  time("timed calls in one crowd", size, (edit kernel) => timed_crowd(edit kernel, size))
  time("servers in a wide family", size, (edit kernel) => shutdown(edit kernel, size, false))
  time("servers in a deep family", size, (edit kernel) => shutdown(edit kernel, size, true))
  time("cancelled in a wide family", size, (edit kernel) => cancel_crowd(edit kernel, size, false))
  time("cancelled in a deep family", size, (edit kernel) => cancel_crowd(edit kernel, size, true))
  time("cancelled one by one", size, (edit kernel) => cancel_each(edit kernel, size))
  time("cancelled from the top", size, (edit kernel) => cancel_line(edit kernel, size, true))
  time("cancelled from the bottom", size, (edit kernel) => cancel_line(edit kernel, size, false))
  for shape in Shape.all {
    time(
      "cancelled at random, {shape}",
      size,
      (edit kernel) => cancel_at_random(edit kernel, size, shape),
    )
  }

  time("newcomers beside a line", size, (edit kernel) => cancel_newcomers(edit kernel, size, false))
  time("newcomers below a line", size, (edit kernel) => cancel_newcomers(edit kernel, size, true))
  time("scripts that cancel their group", size, (edit _kernel) => cancel_group(size))
  time("sessions with one entry", size, (edit kernel) => sessions(edit kernel, size))
  time("sent home from one entry", size, (edit kernel) => retire_crowd(edit kernel, size, true))
  time("retired one by one", size, (edit kernel) => retire_crowd(edit kernel, size, false))
  time("served before a retire", size, (edit kernel) => drain(edit kernel, size))
  time("rounds of ten refusals", size, (edit kernel) => refusals(edit kernel, size))
  0
}

// Times each of the loads that `main` lists, and panics if one gives a wrong answer. The argument
// is their size, which is how many tasks there are in a crowd or how many rounds there are in a
// loop.
import random
import rendezvous { Entry, Event, Kernel, Refusal, Task }
import ../script { Call, Script }

// Where each new member of a family finds its parent. In a line that's the member before it, and in
// a fan it's the first. The deep and wide shapes are ragged versions of those two.
type Shape = line | fan | deep | wide | bushy | comb

// One end of a line.
type End = top | bottom

// Returns the members in the order that they were spawned, so the top comes first.
fn spawn_family(edit kernel: Kernel<Int>, members: Int, shape: Shape) -> List<Task> {
  var rng = random.new(2), family: List<Task> = [kernel.spawn()]
  for at in 1..members {
    parent = match shape {
      :line => at - 1
      :fan => 0
      :deep => at - 1 - rng.below(min(at, 3))
      :wide => rng.below(min(at, 3))
      :bushy => rng.below(at)
      :comb => (at - 1) / 100 * 100
    }

    family.push(kernel.spawn(family[parent]))
  }

  family
}

// One caller and one server, over and over.
fn ping_pong(edit kernel: Kernel<Int>, rounds: Int) {
  server = kernel.spawn()
  caller = kernel.spawn()
  entry = kernel.add_entry(server)
  for round in 0..rounds {
    kernel.select(server, [entry.open()])
    kernel.call(caller, entry, round)
    serve(edit kernel, server, round)
  }

  kernel.finish(server)
  kernel.finish(caller)
}

// A crowd queues with random deadlines. Every other call times out, and the rest are served.
fn timed_crowd(edit kernel: Kernel<Int>, callers: Int) {
  var rng = random.new(1)
  server = kernel.spawn()
  entry = kernel.add_entry(server)
  for number in 0..callers {
    kernel.call(kernel.spawn(), entry, number, until: 1 + rng.below(callers) + number % 2 * callers)
  }

  kernel.advance(callers)
  while kernel.next() is some(event) {
    insist(event.cause is :timed_out(number) and number % 2 == 0)
  }

  for number in 1..callers by 2 {
    kernel.select(server, [entry.open()])
    serve(edit kernel, server, number)
  }
}

// A family's top finishes, and all the others offer to end.
fn shutdown(edit kernel: Kernel<Int>, servers: Int, shape: Shape) {
  family = spawn_family(edit kernel, servers + 1, shape)
  for server in family[1..servers] {
    kernel.select(server, [kernel.add_entry(server).open()], :offer_to_end)
  }

  kernel.finish(family[0])
  insist(kernel.next() is none)
  kernel.select(family[servers], [], :offer_to_end)
  for _ in 0..servers { insist(kernel.next()?.cause is some(:shut_down(_))) }
}

// A line or a fan of sleepers are cancelled at once.
fn cancel_crowd(edit kernel: Kernel<Int>, sleepers: Int, shape: Shape) {
  tasks = spawn_family(edit kernel, sleepers, shape)
  for task in tasks { kernel.sleep(task, 9) }

  kernel.cancel(tasks[0])
  for task in tasks {
    insist(kernel.next() == Event { task, cause: :cancelled(none) })
  }

  insist(kernel.next() is none and kernel.next_deadline() is none)
}

// A line of servers are cancelled one by one from the bottom, which has to be quick however many
// others the kernel has. Each turns away the same caller.
fn cancel_each(edit kernel: Kernel<Int>, servers: Int) {
  caller = kernel.spawn()
  line = spawn_family(edit kernel, servers, :line)
  for server in reverse line {
    kernel.call(caller, kernel.add_entry(server), 1)
    kernel.sleep(server, 9)
    kernel.cancel(server)
    insist(kernel.next()?.task == server and kernel.next()?.cause == :turned_away(1))
    kernel.finish(server)
  }
}

// Each of a line of sleepers is cancelled in turn, from one end or the other.
fn cancel_line(edit kernel: Kernel<Int>, sleepers: Int, start: End) {
  var line = spawn_family(edit kernel, sleepers, :line)
  for task in line { kernel.sleep(task, 9) }

  if start is :bottom { line.reverse() }
  for at, target in line {
    kernel.cancel(target)
    told = if start is :bottom { line[at..at + 1] } else if at == 0 { line[..] } else { line[..0] }
    for task in told {
      insist(kernel.next() == Event { task, cause: :cancelled(none) })
    }

    insist(kernel.next() is none)
  }
}

// A random family is cancelled at each of its members in a random order, and often at the top. Some
// of them are running or have finished, and each sleeper is told once.
fn cancel_at_random(edit kernel: Kernel<Int>, members: Int, shape: Shape) {
  var rng = random.new(1), family = spawn_family(edit kernel, members, shape), untold = 0
  top = family[0]
  rng.shuffle(edit family)
  for task in family {
    match rng.below(4) {
      0 => {}
      1 => kernel.finish(task)
      else => {
        kernel.sleep(task, 9)
        untold += 1
      }
    }
  }

  for at, task in family {
    kernel.cancel(task)
    if at > members / 2 { kernel.cancel(top) }
    while kernel.next() is some(event) {
      insist(event.cause is :cancelled(none))
      untold -= 1
    }
  }

  insist(untold == 0 and kernel.next_deadline() is none)
}

// Short-lived tasks are spawned and cancelled, as children of one end of a long line that has been
// cancelled. Neither request may walk the line each time.
fn cancel_newcomers(edit kernel: Kernel<Int>, rounds: Int, end: End) {
  line = spawn_family(edit kernel, rounds, :line)
  parent = if end is :top { line[0] } else { line[rounds - 1] }
  kernel.cancel(line[0])
  kernel.sleep(parent, 9)
  insist(kernel.next()?.task == parent)
  for _ in 0..rounds {
    task = kernel.spawn(parent)
    kernel.sleep(task, 9)
    insist(kernel.next() is none)
    kernel.cancel(parent)
    insist(kernel.next() == Event { task, cause: :cancelled(none) })
    kernel.finish(task)
  }
}

// Scripted workers all time out, and each cancels the whole group.
fn cancel_group(workers: Int) {
  call = Call { to: "main.in", timeout: 5, otherwise: [:cancel("main")] }
  children = List.filled_by(workers, at => Script { name: "w{at}", steps: [:call(call)] })
  report = script.run(Script { name: "main", entries: ["in"], steps: [:sleep(100)], children })
  insist(report.ending == :all_ended and report.history.size == 3 * workers + 2)
}

// A server opens an entry for each session, in a kernel that has room for only one.
fn sessions(edit kernel: Kernel<Int>, rounds: Int) {
  server = kernel.spawn()
  caller = kernel.spawn()
  for round in 0..rounds {
    entry = kernel.add_entry(server)
    kernel.call(caller, entry, round)
    kernel.select(server, [entry.open()])
    insist(kernel.next() == Event { task: server, cause: :met(entry, caller) })
    kernel.reply(server)
    insist(kernel.next() == Event { task: caller, cause: :served(round) })
    kernel.retire_entry(server, entry)
  }

  insist(kernel.next() is none)
}

// A crowd wait either at one entry or at one each. Their server retires its entries in a random
// order, which has to be quick however many others it has.
fn retire_crowd(edit kernel: Kernel<Int>, callers: Int, queues: Int) {
  server = kernel.spawn()
  var entries = List<Entry>(), rng = random.new(1)
  for _ in 0..queues { entries.push(kernel.add_entry(server)) }
  rng.shuffle(edit entries)
  for number in 0..callers {
    kernel.call(kernel.spawn(), entries[number % entries.size], number, until: 9)
  }

  for entry in entries { kernel.retire_entry(server, entry) }
  for number in 0..callers { insist(kernel.next()?.cause == :turned_away(number)) }
  insist(kernel.next() is none and kernel.next_deadline() is none)
}

// A crowd wait at an entry, with a forwarded caller behind them. Their server asks to retire the
// entry, and serves one caller each time that it's refused.
fn drain(edit kernel: Kernel<Int>, callers: Int) {
  server = kernel.spawn()
  (door, side) = (kernel.add_entry(server), kernel.add_entry(server))
  for number in 0..callers { kernel.call(kernel.spawn(), door, number) }
  kernel.call(kernel.spawn(), side, callers)
  kernel.select(server, [side.open()])
  insist(kernel.next()?.task == server)
  kernel.forward(server, door)

  var refusals = 0
  while kernel.is_callable(door) {
    kernel.retire_entry(server, door) catch :owes_reply {
      kernel.select(server, [door.open()])
      serve(edit kernel, server, refusals)
      refusals += 1
    }
  }

  insist(refusals == callers + 1 and kernel.next() is none)
}

// A server in a full kernel has a crowd of children, entries and timed callers, with a forwarded
// caller among them. Each request is refused over and over, which has to be quick.
fn refusals(edit kernel: Kernel<Int>, crowd: Int) {
  server = kernel.spawn()
  forwarded = kernel.spawn()
  door = kernel.add_entry(server)
  kernel.call(forwarded, door, 0)
  kernel.select(server, [door.open()])
  insist(kernel.next()?.task == server)
  for number in 1..crowd {
    _ = kernel.add_entry(server)
    kernel.call(kernel.spawn(server), door, number, until: number)
  }

  kernel.forward(server, door)
  for _ in 0..crowd {
    refuse(:too_many_tasks, () => { _ = kernel.spawn(server) })
    refuse(:too_many_entries, () => { _ = kernel.add_entry(server) })
    refuse(:owes_reply, () => kernel.retire_entry(server, door))
    refuse(:owes_reply, () => kernel.finish(server))
    refuse(:no_open_entry, () => kernel.select(server, [door.when(false)]))
    refuse(:no_meeting, () => kernel.reply(server))
    refuse(:no_meeting, () => kernel.forward(server, door))
    refuse(:not_running, () => kernel.call(forwarded, door, 0))
    refuse(:not_running, () => kernel.sleep(forwarded, 9))
    refuse(:time_ran_backward, () => kernel.advance(-1))
  }
}

fn refuse(reason: Refusal, request: fn() fails Refusal) {
  var refusal: Refusal? = none
  request() catch e { refusal = e }
  insist(refusal == reason)
}

fn serve(edit kernel: Kernel<Int>, server: Task, sent: Int) {
  insist(kernel.next()?.task == server)
  kernel.value(server) += 1
  kernel.reply(server)
  insist(kernel.next()?.cause == :served(sent + 1))
}

fn insist(is_right: Bool) {
  if not is_right { panic("the kernel gave a wrong answer") }
}

fn time<E>(name: Str, size: u32, load: fn() fails E) fails E {
  start = Clock.monotonic()
  load()
  nanoseconds = (Clock.monotonic() - start).float_seconds() * 1e9 / F64(size)
  Console.print("{name}: {nanoseconds.to_fixed(0)} ns each")
}

// A load's size, and the room that it needs in its kernel.
type Setup { size: u32, max_tasks: u32, max_entries: u32 }

// Gives the load a new kernel, which is made before the timing starts.
fn Setup.run<E>(self, name: Str, load: fn(edit Kernel<Int>) fails E) fails E {
  var kernel = Kernel<Int>(@max_tasks, @max_entries)
  time(name, @size, () => load(edit kernel))
}

fn main() -> u8 {
  size = match Env.args() {
    [] => 1_000_000
    [arg] if arg.to_int() is some(n) and 1 <= n < u32.max_value() => u32(n)
    else => {
      Log.line("usage: bench [TASKS]")
      return 2
    }
  }

  crowd = Setup { size, max_tasks: size + 1, max_entries: size }
  pair = Setup { size, max_tasks: 2, max_entries: 1 }
  queue = Setup { size, max_tasks: size + 2, max_entries: 2 }

  crowd.run("calls between two tasks", (edit kernel) => ping_pong(edit kernel, size))
  crowd.run("timed calls in one crowd", (edit kernel) => timed_crowd(edit kernel, size))
  crowd.run("servers in a wide family", (edit kernel) => shutdown(edit kernel, size, :fan))
  crowd.run("servers in a deep family", (edit kernel) => shutdown(edit kernel, size, :line))

  crowd.run("cancelled in a wide family", (edit kernel) => cancel_crowd(edit kernel, size, :fan))
  crowd.run("cancelled in a deep family", (edit kernel) => cancel_crowd(edit kernel, size, :line))
  crowd.run("cancelled one by one", (edit kernel) => cancel_each(edit kernel, size))
  crowd.run("cancelled from the top", (edit kernel) => cancel_line(edit kernel, size, :top))
  crowd.run("cancelled from the bottom", (edit kernel) => cancel_line(edit kernel, size, :bottom))
  for shape in [Shape.deep, :wide, :bushy, :comb] {
    name = "cancelled at random, {shape}"
    crowd.run(name, (edit kernel) => cancel_at_random(edit kernel, size, shape))
  }

  crowd.run("newcomers beside a line", (edit kernel) => cancel_newcomers(edit kernel, size, :top))
  crowd.run("newcomers below a line", (edit kernel) => cancel_newcomers(edit kernel, size, :bottom))
  time("scripts that cancel their group", size, () => cancel_group(size))

  pair.run("sessions with one entry", (edit kernel) => sessions(edit kernel, size))
  crowd.run("sent home from one entry", (edit kernel) => retire_crowd(edit kernel, size, queues: 1))
  crowd.run("retired one by one", (edit kernel) => retire_crowd(edit kernel, size, queues: size))
  queue.run("served before a retire", (edit kernel) => drain(edit kernel, size))
  crowd.run("rounds of ten refusals", (edit kernel) => refusals(edit kernel, size))
  0
}

# rendezvous
A tasking kernel for the runtime of a concurrent language, in the manner of Ada. Callers meet servers at guarded entries, calls can time out or be forwarded, and idle servers end together once nobody could call again. It has fixed task records and no message buffers: a value stays in its caller's record, where the server edits it.

    stet add path/to/this/folder tasking/rendezvous

## Running scripted tasks
The module `script` takes a family of tasks as data, runs them in simulated time, and returns every meeting, timeout and group shutdown.

```stet
import tasking/rendezvous/script { Accept, Call, Script }

fn main() {
  double = Accept { entry: "double", body: [:answer(:sum(:value, :value))] }
  server = Script {
    name: "server",
    entries: ["double"],
    steps: [:repeat_while(:always, [:select([double], :offer_to_end)])],
  }

  call = Call { to: "server.double", send: :number(21), timeout: 5 }
  report = script.run(Script { name: "main", steps: [:call(call)], children: [server] })
  for (tick, happening) in report.history { Console.print("{tick} {happening}") }
  Console.print("{report.ending}")
}
```
```text
0 server.double accepts main with 21
0 main is served with 42
0 main finishes
0 main's servers end together: server
every task has ended
```
script.stet lists the steps. demo/main.stet is a bakery with conditions, timeouts and forwarding:

    stet build demo/main.stet -o tmp/demo && tmp/demo

The step `:cancel("name")` cancels a task and its descendants. A task that's told drops its other steps, runs its script's `cleanup`, and finishes.

**`max_steps` counts steps and passes.** A step counts one each time that any task begins it, in cleanup too. Each pass through a loop's body counts one more, even if the body is empty. Nothing else counts, such as ending an accept, leaving a loop or finishing. A run stops at the limit only when a task is about to go over it, and that step or pass doesn't happen. The example above takes seven: main's call, and the server's loop, two passes, two selects and one answer.

**Polling stops the clock.** Time only moves when no task can run, and a timeout of 0 takes none. So a task that polls in a loop keeps every sleeper asleep, and the run goes on until memory runs out. Poll with a timeout of at least 1, and give `max_steps` to a script that might never stop.

## Driving the kernel from your own runtime
The kernel runs no code and reads no clock. You tell it what a running task does, and ask it who may go on. Values can be of any type that holds no borrows. Threads that share a kernel need a lock around it.

```stet
import tasking/rendezvous { Kernel }

fn main() {
  var kernel = Kernel<Text>(max_tasks: 2, max_entries: 1)
  parent = kernel.spawn()
  server = kernel.spawn(parent)
  greet = kernel.add_entry(server)

  kernel.select(server, [greet.open()], :offer_to_end)
  kernel.call(parent, greet, "hello", until: kernel.now + 5)
  loop {
    event = kernel.next() else {
      kernel.advance(kernel.next_deadline() else return)
      continue
    }

    match event.cause {
      :met(_, _) => {
        kernel.value(server) += ", world"
        kernel.reply(server)
        kernel.select(server, [greet.open()], :offer_to_end)
      }
      :served(text) => {
        Console.print(text)
        kernel.finish(parent)
      }
      :timed_out(_) | :turned_away(_) | :woke | :cancelled(_) => kernel.finish(event.task)
      :shut_down(_) => Console.print("the server has ended")
    }
  }
}
```

| Call | What it does |
|-|-|
| `spawn(parent)`, `add_entry(server)` | Take a record from the fixed tables. Records are reused, and a stale handle never reaches the new owner. |
| `retire_entry(server, entry)` | Gives an entry's record back at once, and turns away its callers. The server goes on running. |
| `call(caller, entry, value, until)` | Waits to be `served`, `timed_out`, `turned_away` or `cancelled`. Each gives the value back. |
| `select(server, [entry.when(condition), …], otherwise)` | Accepts one call. With no caller it can `:wait`, wait `:until` a time, or `:offer_to_end`. |
| `value(server)`, `caller(server)` | Give the value, in place, and the caller of the innermost meeting. |
| `reply(server)`, `forward(server, entry)` | End that meeting, and complete the call or forward it. |
| `sleep(task, until)`, `finish(task)` | Pause or end a task. |
| `interrupt(server)` | Ends a select early, so that its conditions can be worked out again. It ends a sleep too. |
| `cancel(task)` | Marks a task and all its descendants, so that each gets one `cancelled` event. |
| `next()` | Returns the next task that may run, and why. |
| `next_deadline()`, `advance(to)` | Say when a wait will next run out, and move the clock. |
| `waiting_at(entry)`, `is_callable(entry)` | Count an entry's callers, and say whether it's still there. |

**Cancelling lets a task clean up, and never breaks a call.** The `cancelled` event ends a select, a sleep or a call that no server has touched. A marked task that isn't in one is told in place of its next, so one that never waits again is never told. An accepted call is still served, and a server isn't told while it's in a meeting or a forwarded caller waits for it. Once a task is told its entries are gone, but it can call and sleep as usual, and it's up to the runtime to `finish` it. NOTES.md has the exact rules.

**Retiring an entry never breaks a call either.** A meeting that began there goes on. A forwarded caller can't be turned away, so while one waits at that entry, `retire_entry` is refused with `owes_reply`. Accept the callers there until it's granted. A refusal is quick however many of them wait, so you can ask again after each.

**A finished task keeps its record** until all its descendants have ended, so leave room for those in `max_tasks`. Workers that each spawn a successor and then finish will use it up, though only two are ever alive. Have one lasting parent spawn them all instead.

A call and its reply take about 40 ns, or about 300 ns with a million timed callers waiting (bench/main.stet). A task with one entry takes about 190 bytes, all of which are resident once the kernel is made. A select looks at each of its arms, a deadline costs the logarithm of how many are set, and making or taking back an offer to end visits the ancestors that it makes idle or busy. Retiring an entry visits only the callers there, and a million sessions that each add, use and retire one take about 0.06 s.

A cancel visits the task's family, their entries and the callers there, and takes back any offers. Cancelling a million sleepers takes about 0.2 s, however deep the family is. It doesn't go into a branch that has been cancelled and has gained no task since, so cancelling again is quick. **A family that has gained a task since it was last cancelled is visited again,** along the way down to each newcomer, with a look at each child of the tasks on that way. The first spawn in such a family visits the same ancestors. So it's slow to alternate spawning with cancelling a very deep or very wide family, and better to cancel just the newcomer.

## What's proved and what's tested
A cancel first *marks* a task, which is *told* when it gets its `cancelled` event. The rules below have one exception: if a task is told in place of a call, a select or a sleep, that request neither waits nor meets anyone.

Proved of the kernel, after any series of requests:
- **A call is withdrawn untouched or served to completion.** Once it's accepted it can't time out, be cancelled or be turned away, even if it's forwarded, and its server can't end. Only the server that's in a meeting with it can change its value, which goes back to the task that sent it. A timed call that hasn't been accepted times out when the clock reaches its deadline, and no sooner. A call is turned away only if its entry is retired, or its server ends or is told that it's cancelled.
- **Callers at one entry are accepted in arrival order, and only while it's open.** Only an arm whose condition holds opens an entry, and only until that select ends. A call at an open entry is accepted at once, whatever its deadline, and a select with callers at several takes the one who arrived first.
- **Servers end together only when their parent has finished, and all its other descendants have finished or are offering to.** A parent that's shut down with them counts as finished. They do end as soon as that's so and none of them has a call that's half served.
- **A cancel marks just the task and its descendants, even below one that has finished, and whatever was cancelled before. Only a marked task is told, and only once.** A child starts marked just when its parent is marked and not yet told.
- **A marked task is never left in a select, a sleep or an untouched call, unless it's held back** by a meeting or a forwarded caller. It's never told while it's held back. Otherwise it's told at once if it's in such a wait, or else in place of its next. Its entries go when it's told, and no caller is left at them.
- **Retiring frees just that entry, and turns away just the callers who wait there.** The other entries and their queues stay as they were, and so does every other task, including the server and any caller that it's serving. Retiring is granted just when the task is running, the entry is its own and no forwarded caller waits there.
- **Once an entry has gone, its handle never reaches the one that gets its record.** No call to it is queued or accepted, and `select`, `forward` and `retire_entry` refuse it.
- A select that finds no caller waits as it was asked to. It keeps its open entries, and any offer to end, until it gets a caller, reaches its deadline, is interrupted, is cancelled or is shut down. A sleep lasts until its deadline, unless it's interrupted or cancelled. Only `advance` moves the clock.
- Each meeting gives its server a `met` event, which names the entry and the caller.
- An event is neither lost nor changed while it waits, and `next` returns it once.
- A request that's refused changes nothing in the kernel. `call`, `select`, `reply`, `forward`, `sleep`, `finish` and `advance` are refused only when one of the reasons in `Refusal` applies.
- No request that changes the kernel allocates memory.

kernel/rules.stet states the rules, and the claims under `Kernel` apply them to every request, including any that's added later. They rest on kernel/soundness.stet, which says that the queues, the timers and the counts agree with the tasks' states. That's proved of a new kernel, and again after each request.

Proved of `script`: reading and checking a script comes to an end, however its tasks, steps, amounts and conditions are nested. Running it may not.

Where the kernel's proofs stop:
- They're for a kernel of Ints, and for requests that return. That no request panics or runs forever is only tested. Indexes and counts are checked at run time.
- They don't say that a server ever replies, since the kernel doesn't prevent deadlock.
- A condition is the Bool that the runtime gave `select`. Keeping it up to date, by `interrupt`, is the runtime's job.
- Nothing ties a handle to the kernel that made it, so one from another kernel may panic or name the wrong task.

Only tested:
- In the kernel, by comparing it with a plain model on random requests, and by running a million tasks through the built code:
  - That the handle of a task that has ended never reaches the next task to get its record, in `cancel` or any other request.
  - The order of events, including those of a cancellation or a retired entry, and that nested meetings end innermost first.
  - When `spawn` and `add_entry` are refused, and which reason any refusal gives, in what words.
  - What `caller`, `waiting_at`, `is_callable` and `next_deadline` return.
  - How long requests take, including refusals and repeated cancels.
- That using a kernel doesn't add to the process's resident memory. That depends on the compiler and the system, so it's measured on Linux, with small values and large ones.
- What `script` does, including its cancel step, its cleanup, how it counts steps and that a run with a limit ends. It's tested on examples, on scripts that are nested 300,000 deep, and on random scripts, whose reports are checked against the rules and compared with a plain interpreter's.

# rendezvous
This package is a tasking kernel for someone who's writing the runtime of a concurrent language. As in Ada, tasks exchange values by meeting directly. Calls can time out or be forwarded, and idle servers can end together. The kernel has fixed task records and no message buffers, so a value stays in its caller's record, where the server edits it.

You can give it tasks as scripts and read what happens, or drive the kernel from your own runtime. Either way, first add it to your project:

    stet add path/to/this/folder tasking/rendezvous

## The words that are used here
- A *server* is a task that has *entries*. A *caller* calls an entry with a value, and waits.
- A server *selects* among some of its entries, each with a condition. An entry is *open* while its server waits in a select where its condition holds.
- When the server *accepts* a caller, the two are in a *meeting*. The server ends it by replying, which *serves* the call, or by *forwarding* the caller to another entry.
- A call is *untouched* until it's first accepted, and is then *half served* until the reply. Only an untouched call can be *withdrawn*, which gives its value back as it was sent.
- A server is *held back* while it has a half-served call. That's when it's in a meeting, or a forwarded caller waits at one of its entries.
- A task's *family* is the task and all its descendants. A server that *offers to end* is *shut down* once its parent has finished, and the rest of that parent's family have finished or are offering too.
- Cancelling a task *marks* it as no longer wanted. It's *told* when the kernel answers one of its waits with that news, which may be later.

## Running scripted tasks
The module `script` takes a family of tasks as data, runs them in simulated time, and returns every meeting, timeout and group shutdown.

```stet
import tasking/rendezvous/script { Accept, Call, Script }

fn main() {
  double = Accept { entry: "double", body: [:answer(:sum(:value, :value))] }
  server = Script {
    name: "server",
    entries: ["double"],
    steps: [:repeat_while(:always, [:select([double], :offer_to_end)])],
  }

  call = Call { to: "server.double", send: :number(21), timeout: 5 }
  report = script.run(Script { name: "main", steps: [:call(call)], children: [server] })
  for (tick, happening) in report.history { Console.print("{tick} {happening}") }
  Console.print("{report.ending}")
}
```
```text
0 server.double accepts main with 21
0 main is served with 42
0 main finishes
0 main's servers end together: server
every task has ended
```
script.stet lists the steps that a task can take. demo/main.stet is a bakery with conditions, timeouts and forwarding, which you can run from this folder:

    stet build demo/main.stet -o tmp/demo && tmp/demo

### Ending and cancelling in a script
**A task with no parent is never shut down,** even if it offers to end. A root that serves in an endless loop is reported as waiting forever.

**Servers end with their own parent's family,** even if a task outside it would call later. That call is turned away. So idle servers under a task with no steps end at once. Give servers a parent whose family includes all their callers.

**A forward that fails goes on to serve the caller.** If the target entry has gone, the accept goes on with its next step, and the caller is served when the accept ends. A forward that succeeds leaves the accept, so an `:answer` after it can tell the caller that it failed.

**A call in cleanup can't be cancelled, so it should have a timeout.** The step `:cancel("name")` marks a task's whole family. A task that's told drops its other steps, runs its script's `cleanup`, and finishes. It's only ever told once, so a second cancel doesn't end a wait in its cleanup.

### Stopping a script that might run forever
**`max_steps` counts steps and passes.** A run has no limit unless you give one, as in `script.run(root, max_steps: 1000)`. A step counts one each time that any task begins it, in cleanup too. Each pass through a loop's body counts one more, even if the body is empty. Nothing else counts, such as ending an accept, leaving a loop or finishing. A run stops at the limit only when a task is about to go over it, and that step or pass doesn't happen. The example above takes seven: main's call, and the server's loop, two passes, two selects and one answer.

**Polling stops the clock.** Time only moves when no task can run, and a timeout of 0 takes none. So a task that polls in a loop keeps every sleeper asleep, and the run goes on until memory runs out. Poll with a timeout of at least 1.

## Driving the kernel from your own runtime
The kernel runs no code and reads no clock. You tell it what a running task does, and ask it who may go on. It answers with *events*, each of which says that a task has stopped waiting, and why. If it refuses a request, that fails with a `Refusal`.

```stet
import tasking/rendezvous { Kernel }

fn main() {
  var kernel = Kernel<Text>(max_tasks: 2, max_entries: 1)
  parent = kernel.spawn()
  server = kernel.spawn(parent)
  greet = kernel.add_entry(server)

  kernel.select(server, [greet.open()], :offer_to_end)
  kernel.call(parent, greet, "hello", until: kernel.now + 5)
  loop {
    event = kernel.next() else {
      kernel.advance(kernel.next_deadline() else return)
      continue
    }

    match event.cause {
      :met(_, _) => {
        kernel.value(server) += ", world"
        kernel.reply(server)
        kernel.select(server, [greet.open()], :offer_to_end)
      }
      :served(text) => {
        Console.print(text)
        kernel.finish(parent)
      }
      :timed_out(_) | :turned_away(_) | :woke | :cancelled(_) => kernel.finish(event.task)
      :shut_down(_) => Console.print("the server has ended")
    }
  }
}
```
```text
hello, world
the server has ended
```

| Request | What it does |
|-|-|
| `spawn(parent)`, `add_entry(server)` | Take a record from the fixed tables, and return a handle to it. Records are reused, but an old handle never reaches the new owner. |
| `retire_entry(server, entry)` | Gives an entry's record back at once, and turns away its callers. The server goes on running. |
| `call(caller, entry, value, until)` | Waits to be `served`, `timed_out`, `turned_away` or `cancelled`. Each gives the value back. |
| `select(server, [entry.when(condition), …], otherwise)` | Accepts one call. With no caller it can `:wait`, wait `:until` a time, or `:offer_to_end`. |
| `value(server)`, `caller(server)` | Give the value, in place, and the caller of the innermost meeting. |
| `reply(server)`, `forward(server, entry)` | End that meeting, and complete the call or forward it. |
| `sleep(task, until)`, `finish(task)` | Pause or end a task. |
| `interrupt(server)` | Ends a select early, so that its conditions can be worked out again. It ends a sleep too. |
| `cancel(task)` | Marks a task's family, so that each member is told once, by a `cancelled` event. |
| `next()` | Returns the next task that may run, and why. |
| `next_deadline()`, `advance(to)` | Say when a wait will next run out, and move the clock. |
| `waiting_at(entry)`, `is_callable(entry)` | Count an entry's callers, and say whether it's still there. |

Servers are shut down here just as they are in a script, so a task with no parent never is.

**Cancelling lets a task clean up, and never breaks a call.** The `cancelled` event ends a select, a sleep or an untouched call. A marked task that isn't in one is told in place of its next, so one that never waits again is never told. A half-served call is still served, and a server isn't told while it's held back. Once a task is told its entries are gone, but it can call and sleep as usual, and it's up to the runtime to `finish` it.

**Retiring an entry never breaks a call either.** A meeting that began there goes on, and ends with a reply or a forward as usual. A forwarded caller can't be turned away, so while one waits at that entry, `retire_entry` is refused with `owes_reply`. Accept the callers there until it's granted. You can ask again after each.

## Limits
- **The kernel's size is fixed.** `max_tasks` and `max_entries` limit what exists at one time, and each is a u32. A task with one entry takes about 190 bytes if its values are Ints. All of that is resident once the kernel is made.
- **A finished task keeps its record** until all its descendants have ended, so leave room for those in `max_tasks`. Workers that each spawn a successor and then finish will use it up, though only two are ever alive. Have one lasting parent spawn them all instead.
- **A value can't hold a borrow or be of a `must finish` type.** Any other type will do, even one that can't be copied.
- **A refused `call` drops its value.** The value only comes back from a call that was granted.
- **The kernel doesn't prevent deadlock.** A task can call itself, and a forwarded call has no deadline, so even a timed call may wait forever.
- **A handle belongs to the kernel that made it.** One from another kernel isn't refused, and may panic or act on the wrong task.
- **Threads that share a kernel need a lock** around it.

## Timings
bench/main.stet measures these on your own machine:

    stet build bench/main.stet -o tmp/bench && tmp/bench

| Load | Rough time |
|-|-|
| A call and its reply | 40 ns |
| A timed call, in a crowd of a million | 300 ns |
| Cancelling a million sleepers, however deep the family is | 0.2 s |
| A million sessions that each add, use and retire an entry | 0.06 s |

These are the requests whose time can grow:

| Request | What it visits |
|-|-|
| Selecting | It looks at each entry that it lists. |
| Setting or ending a deadline | It costs the logarithm of how many are set. |
| Making or taking back an offer to end | It visits the ancestors that it makes idle or busy, which is slow in a very deep family of idle servers. |
| Finishing, or a shutdown | It visits the tasks that end, their entries and the callers there, and the ancestors that it makes idle. |
| Retiring an entry | It visits only the callers there. A refusal is quick however many of them wait. |
| Cancelling | It visits the task's family, their entries and the callers there, and takes back any offers. |
| Cancelling again | It passes by any branch that has gained no task since it was cancelled. It goes down to each newcomer, and looks at each child of the tasks on the way. |
| The first spawn in a cancelled family | It visits the new task's cancelled ancestors. |

So it's slow to alternate spawning with cancelling a very deep or very wide family, and better to cancel just the newcomer.

## What's proved and what's tested
The rules below have one exception: if a task is told in place of a call, a select or a sleep, that request neither waits nor meets anyone.

### What's proved
These are proved of the kernel, after any series of requests:
- **A call is withdrawn untouched or served to completion.** Once it's accepted it can't time out, be cancelled or be turned away, even if it's forwarded, and its server can't end. Only the server that's in a meeting with it can change its value, which goes back to the task that sent it. A timed call that hasn't been accepted times out when the clock reaches its deadline, and no sooner. A call is turned away only if its entry is retired, or its server ends or is told that it's cancelled.
- **Callers at one entry are accepted in arrival order, and only while it's open.** Only a select that lists an entry with a true condition opens it, and only until that select ends. A call at an open entry is accepted at once, whatever its deadline, and a select with callers at several takes the one who arrived first.
- **Servers end together only when their parent has finished, and all its other descendants have finished or are offering to.** A parent that's shut down with them counts as finished. They do end as soon as that's so and none of them has a call that's half served.
- **A cancel marks just the task and its descendants, even below one that has finished, and whatever was cancelled before. Only a marked task is told, and only once.** A child starts marked just when its parent is marked and not yet told.
- **A marked task is never left in a select, a sleep or an untouched call, unless it's held back.** It's never told while it's held back. Otherwise it's told at once if it's in such a wait, or else in place of its next. Its entries go when it's told, and no caller is left at them.
- **Retiring frees just that entry, and turns away just the callers who wait there.** The other entries and their queues stay as they were, and so does every other task, including the server and any caller that it's serving. Retiring is granted just when the task is running, the entry is its own and no forwarded caller waits there.
- **Once an entry has gone, its handle never reaches the one that gets its record.** No call to it is queued or accepted, and `select`, `forward` and `retire_entry` refuse it.
- A select that finds no caller waits as it was asked to. It keeps its open entries, and any offer to end, until it gets a caller, reaches its deadline, is interrupted, is cancelled or is shut down. A sleep lasts until its deadline, unless it's interrupted or cancelled. Only `advance` moves the clock.
- Each meeting gives its server a `met` event, which names the entry and the caller.
- An event is neither lost nor changed while it waits, and `next` returns it once.
- A request that's refused changes nothing in the kernel. `call`, `select`, `reply`, `forward`, `sleep`, `finish` and `advance` are refused only when one of the reasons in `Refusal` applies.
- No request that changes the kernel allocates memory.

kernel/rules.stet states the rules, and the claims under `Kernel` apply them to every request, including any that's added later. They rest on kernel/soundness.stet, which says that the queues, the timers and the counts agree with the tasks' states. That's proved of a new kernel, and again after each request.

Of `script`, it's only proved that reading and checking a script comes to an end, however its tasks, steps, amounts and conditions are nested. Running it may not.

The kernel's proofs have these limits:
- They're for a kernel of Ints, and for requests that return. That no request panics or runs forever is only tested. Indexes and counts are checked at run time.
- They don't say that a server ever replies, since the kernel doesn't prevent deadlock.
- A condition is the Bool that the runtime gave `select`. Keeping it up to date, by `interrupt`, is the runtime's job.

### What's only tested
- The kernel is compared with a plain model on random requests, and a million tasks are run through the built code. Only those tests and the examples in tests/ check:
  - That the handle of a task that has ended never reaches the next task to get its record, in `cancel` or any other request.
  - The order of events, including those of a cancellation or a retired entry, and that nested meetings end innermost first.
  - When `spawn` and `add_entry` are refused, and which reason any refusal gives, in what words.
  - What `caller`, `waiting_at`, `is_callable` and `next_deadline` return.
  - How long requests take, including refusals and repeated cancels.
- Whether using a kernel adds to the process's resident memory depends on the compiler and the system. So that's measured on Linux, with small values and large ones.
- What `script` does is only tested, including its cancel step, its cleanup, how it counts steps and that a run with a limit ends. It's run on examples, on scripts that are nested 300,000 deep, and on random scripts, whose reports are checked against the rules and compared with a plain interpreter's.

## Working on the package
NOTES.md lists the rules that must always hold, and the smaller rules that this page leaves out.

| Where | What's there |
|-|-|
| rendezvous.stet and kernel/ | These are the kernel and its proofs. |
| script.stet and scripts/ | These are the script runner, which is built on the kernel. |
| tests/ | These are tests in Stet that use the package as a caller would, with their helpers, the plain model and the plain interpreter. A test of a module's private parts is beside that module. |
| test/ | These are shell scripts that build the programs in bench/ and run them at full size. They're apart from tests/ because Stet looks for scripts in a folder of just this name. |

`stet test` runs the tests in Stet, and `stet test --scripts` also runs those in test/. `stet prove --thorough` proves the claims, which takes about ten minutes the first time.

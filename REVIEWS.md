# Reviews
## 2027-01-08, of commit f500bd4
One bug, which is about speed. I saw no wrong answer and no lost call, and no panic but the one in 2 below.

I read the kernel, the script runner and the claims, and called the built library from a separate package:
- README.md's two examples, the demo and the benchmark.
- Optional, empty, unique, list and 32 KB values, each served, timed out, cancelled and turned away.
- A kernel of size 0, deadlines at both ends of Int, tied deadlines, repeated arms, stale handles, and retiring during a meeting and then forwarding.
- Scripts with empty, dotted and non-ASCII names, and ones that mix forwarding, cancelling, polling and shutdown.
- Scripts with 100,000 and a million callers, servers, steps, variables, entries or cancels. Each grew in proportion, and took under 2.5 s.
- The comparison with the plain model, enlarged to 24 tasks, 14 entries and 900 requests. It passed 1,000 runs.

### Bug: retiring a busy entry in the way that README.md advises takes quadratic time
**Input.** N ordinary callers wait at an entry, and one forwarded caller waits behind them. The server does as README.md says: "Accept the callers there until it's granted."

```stet
var kernel = Kernel<Int>(u32(n + 2), 2)
server = kernel.spawn()
(door, side) = (kernel.add_entry(server), kernel.add_entry(server))
for i in 0..n { kernel.call(kernel.spawn(), door, i) }
kernel.call(kernel.spawn(), side, -1)
kernel.select(server, [side.open()])
_ = kernel.next()
kernel.forward(server, door)
loop {
  var is_granted = true
  kernel.retire_entry(server, door) catch _ { is_granted = false }
  if is_granted { break }
  kernel.select(server, [door.open()])
  _ = kernel.next()
  kernel.reply(server)
  _ = kernel.next()
}
```

**The right answer.** The entry is retired in well under a second. Serving the same 300,001 callers, and only retiring once `waiting_at` is 0, takes 25 ms. README.md offers queues of a million, and this loop is the only way that it gives to get past `owes_reply`. No query says whether a forwarded caller is still there.

**What it did.** The answers were right, but it took 5 s for N = 50,000, 20 s for 100,000 and 159 s for 300,000. At that rate a million would take half an hour. Each request alone is within the ticket's "its time depends on the callers at that entry".

### For the owner to decide
These look deliberate, and README.md or NOTES.md names 1 to 5. I saw each of them happen.

1. **One forwarded caller stops an entry from being retired,** though the ticket says that its callers are turned away. To reach that caller, the server has to accept every ordinary one ahead of it, whom it wanted to send home. The refusal reads "a task can't finish while it has a call that's half served". NOTES.md has both as open questions.
2. **A handle from another kernel acts on this one's task.** With two kernels that have one task each, `second.cancel(first_task)` cancelled the second's sleeper without a warning. A handle whose slot is beyond the kernel's size panics, even in `cancel`, which is "never refused".
3. **A forward can leave a timed call beyond rescue.** A call with a timeout of 5 was forwarded to an entry that never opens. Cancelling the whole family then ended neither the caller nor the server, and the run ended in deadlock. If the target runs out of steps instead, the whole run stops as `refused`, along with tasks that had no part in it.
4. **Cancelling each task of a deep family takes quadratic time,** since each cancel visits descendants who are already marked. For a line of 50,000, from the top down, it took 34 s.
5. **A loop that polls with a timeout of 0 stops the clock.** Another task's sleep of 1 tick hadn't ended when the run reached `max_steps`.
6. **`max_steps` counts more than a script's steps,** and nothing says how many. `[:sleep(1)]` runs out with a limit of 1, and `[:repeat(5, [:sleep(1)])]` with 10.
7. **A refused `call` drops its value.** A unique value that a sleeping task tried to send had its cleanup run, and didn't come back. Relatedly, `Kernel<T>` doesn't compile for a `must finish` type, though README.md allows "any type that holds no borrows".

## 2027-01-08, a second review, of commit 6fde84a
I found no new bug. The code is the same as in the review above, so its bug is still open.

I read the kernel and the script runner, and tried what that review didn't, from a separate package:
- Every series of up to 6 steps, from 20 kinds, on a kernel of 3 tasks and 2 entries. I tried four starting setups, with events collected at once or late, which made 692 million series. Then I wound each one down. Nothing panicked, each value that came back went to its sender, and no accepted call was withdrawn. Every record came back, unless the tasks that were left were all stuck in calls. The search caught both of the faults that I planted in a scratch copy.
- Four cores sharing one kernel behind a lock. All 800,000 calls got their own answer.
- Values that could be copied by mistake: an 80 MB list and text, a map, a recursive variant and another kernel. A million calls with each took under 0.1 s. A value can also hold a handle.
- Scripts of 300,000 tasks or steps: calls nested inside accepts, a barrier that's built on forwarding, a deadlock, many groups ending at once, deep cleanup, a mistake at the bottom of a deep step, and one deep step used twice. Each took under 2.5 s.
- Scripts built for JavaScript and WebAssembly, nested 300,000 deep, and with ticks and values above 2^53.
- `stet release` of the package, and of a program that imports it. Both passed.

### For the owner to decide
I saw each of these happen. They look deliberate, or are within what a ticket allows.

1. **Workers that each cancel their group on failure take quadratic time.** This is 4 above, but it needs no deep family. main has the entry "in" and sleeps 100 ticks, and each of its children does `:call(Call { to: "main.in", timeout: 5, otherwise: [:cancel("main")] })`. That took 48 s with 100,000 children and 222 s with 200,000. If only the first of the 100,000 cancels, it takes 0.2 s, and the later cancels mark nobody new. The ticket lets each cancel visit the family.
2. **The process's memory still grows after the kernel is made.** With 5 million tasks and entries, resident memory was 744 MiB after `Kernel.new`, and 859 MiB once every task had a deadline. With no deadlines it didn't grow. That's 24 bytes for each deadline. No request allocates, but `new` "takes all the memory that the kernel will ever use", so a runtime that's near a memory limit could pass `new` and run out later.
3. **A scripted forward that fails looks like success to the caller.** The demo's counter has `body: [:forward("kitchen.bake")]`. With such a counter and a cancelled kitchen, a caller that sent 99 was "served with 99", and its fallback didn't run. Only the history says that it wasn't forwarded. An `:answer` after the forward can tell the caller, but the demo has none.
4. **Grouping servers under a task with no steps ends them at tick 0.** With main above "services" above "kitchen", the kitchen was shut down at once, and main's call at tick 1 was turned away. The run ended with "every task has ended". NOTES.md has the rule, but README.md only says that servers end "once nobody could call again".
5. **A root task's offer to end is never taken.** A root that serves its one child, and offers to end, is reported as deadlocked after the child has finished. Only the comment on `spawn` says so.
6. **Cleanup that hangs can't be cancelled.** A task whose cleanup made an untimed call to a closed entry ignored a second cancel, and the run ended in deadlock. The ticket asks for that, but README.md doesn't advise a timeout on calls in cleanup.

I also timed a cost that the owner has accepted. In a line of 100,000 idle servers, each the child of the one before, 100,000 calls to the last took 176 s.

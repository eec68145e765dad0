# Notes
## Open questions
None.

## Rules that must always hold
1. A call, whether timed, cancelled or neither, is either withdrawn untouched or served to completion.
2. Callers at one entry are accepted in the order that they arrived there, whoever else is withdrawn.
3. A caller is accepted only while the entry's condition holds.
4. Servers end together only when their parent has finished and all its other children are finished or offering to.
5. Every meeting, timeout and shutdown is reported exactly once, and a value goes back only to the caller that sent it.
6. The kernel takes no more memory once it has been made, so no use of it adds to the process's resident memory.
7. A request that's refused changes nothing.
8. Only a marked task is told that it's cancelled, and only once.
9. A marked task that hasn't been told is never left in a select, a sleep or an untouched call, unless it's being held back.
10. A retired entry's handle never reaches the entry that gets its record.
11. Retiring an entry leaves the server's other entries, and the callers there, as they were.
12. A cancel leaves the task and all its descendants marked, whatever was cancelled before.
13. A script's run with a limit always ends.

## Other rules
- A select with callers at several open entries takes the one who arrived first. A forwarded caller arrives anew.
- A deadline wins a tie: a call that's due at tick 5 is withdrawn before a server that wakes at 5 can accept it. Equal deadlines run out in the order that the waits began.
- A meeting begins when the kernel pairs the two tasks, however late the runtime collects the event.
- A server may call, sleep or select inside a meeting. An offer to end doesn't count there.
- A select whose entries are all closed is refused, unless it has a deadline or offers to end.
- A server may not finish, and its offer to end doesn't count, while a forwarded caller waits for it. A scripted server that runs out of steps then stops the whole run, with a `refused` ending.
- A forwarded call has no deadline, so a timed call that's forwarded may wait forever.
- A group shutdown waits for every descendant of the parent, and not just its children.
- A task may call a server from outside that server's family, but doesn't keep it from ending. Its call is then turned away untouched.
- A handle from another kernel isn't refused. It acts on this kernel's task without a warning, or panics.
- A finished task keeps its record until its descendants have ended.
- The kernel doesn't prevent deadlock, as when a task calls itself or is forwarded to an entry that never opens. A script's report names the tasks that are stuck.
- A server that's shut down keeps its record until its event is collected.
- A script is a value that the importing program builds. There's no text format.
- Polling takes no time in a script, and a run has no limit unless it's given `max_steps`.
- Scripted tasks all start at tick 0, parents first, and each runs until it waits. The clock only moves when none can run, so a loop that never waits for a later tick stops time.
- If a scripted select has several accepts for one entry, the first whose condition holds gets the call.
- A scripted forward leaves only the innermost accept, and the one around it goes on.
- A scripted call that times out or is turned away leaves its `into` variable alone.
- A script's tasks, steps, amounts and conditions may be nested to any depth.
- An overflow stops a run, unless it's on the right of a `both` or an `either` that the left side settles.

### Cancelling
- Cancelling marks a task and all its descendants, even below one that has finished. It's never refused, and a stale handle does nothing.
- A task is marked once in its life, so cancelling again only reaches those that are still unmarked. A child starts marked just when its parent is marked and not yet told.
- A marked task is told at once if it's in a select, a sleep or an untouched call. Otherwise it's told in place of its next call, select or sleep that isn't refused, even if the other side is ready or has ended. A call's value comes back in the event.
- An event that's already waiting is delivered unchanged, and a task that finishes first is never told.
- A server is held back while it's in a meeting or a forwarded caller waits for it. Until then it calls, sleeps and accepts as usual.
- A task's entries go when it's told, as if it had finished. After that it's like any other task: it holds off a shutdown until it finishes or offers to end, and any entries that it adds stay, even if it's cancelled again.
- One cancellation tells a parent, and then its children oldest first, each followed by its descendants. Only then are the remaining callers turned away, server by server in that order.
- A scripted cancel doesn't wait, and is in the history even if its task has ended.
- A scripted task that's told drops its other steps and any fallback, runs its cleanup with its variables as they stand, and finishes. Otherwise cleanup never runs.
- Cancelling an unknown task, or a select anywhere in cleanup, is a mistake that's found before the run.

### Retiring an entry
- A running task may retire one of its own entries. It goes at once, as if its server had ended, and any task's next entry may have its record.
- Its callers are turned away in the order that they arrived, each with its value.
- The server goes on running and gets no event. Retiring isn't a wait, so a marked task isn't told by it.
- It's refused if the task isn't running, or else if the entry is another's or has gone, or else if a forwarded caller waits at that entry. One who waits at another entry doesn't matter.
- A server may retire an entry during a meeting, even one that began there. The meeting goes on, and ends with a reply or a forward as usual.
- Its time depends on the callers at that entry, and not on how many entries the server has. A refusal is quick however many callers wait.

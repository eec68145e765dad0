# Notes
## Open questions
None.

## Rules that must always hold
1. A timed call is either withdrawn untouched or served to completion.
2. Callers at one entry are accepted in the order that they arrived there.
3. A caller is accepted only while the entry's condition holds.
4. Servers end together only when their parent has finished and all its other children are finished or offering to.
5. Every meeting, timeout and shutdown is reported exactly once, and a value goes back only to the caller that sent it.
6. The kernel takes no more memory once it has been made.
7. A request that's refused changes nothing.

## Other rules
- A select with callers at several open entries takes the one who arrived first. A forwarded caller arrives anew.
- A deadline wins a tie: a call that's due at tick 5 is withdrawn before a server that wakes at 5 can accept it. Equal deadlines run out in the order that the waits began.
- A meeting begins when the kernel pairs the two tasks, however late the runtime collects the event.
- A server may call, sleep or select inside a meeting. An offer to end doesn't count there.
- A select whose entries are all closed is refused, unless it has a deadline or offers to end.
- A server may not finish, and its offer to end doesn't count, while a forwarded caller waits for it. A scripted server that runs out of steps then stops the whole run, with a `refused` ending.
- A forwarded call has no deadline, so a timed call that's forwarded may wait forever.
- A group shutdown waits for every descendant of the parent, and not just its children.
- A task may call a server from outside that server's family, but doesn't keep it from ending. Its call is then turned away untouched.
- A handle from another kernel isn't refused. It acts on this kernel's task without a warning, or panics.
- A finished task keeps its record until its descendants have ended.
- The kernel doesn't prevent deadlock, as when a task calls itself or is forwarded to an entry that never opens. A script's report names the tasks that are stuck.
- A server that's shut down keeps its record until its event is collected.
- A script is a value that the importing program builds. There's no text format.
- Polling takes no time in a script, and a run has no limit unless it's given `max_steps`.
- Scripted tasks all start at tick 0, parents first, and each runs until it waits. The clock only moves when none can run, so a loop that never waits for a later tick stops time.
- If a scripted select has several accepts for one entry, the first whose condition holds gets the call.
- A scripted forward leaves only the innermost accept, and the one around it goes on.
- A scripted call that times out or is turned away leaves its `into` variable alone.
- A script's tasks, steps, amounts and conditions may be nested to any depth.
- An overflow stops a run, unless it's on the right of a `both` or an `either` that the left side settles.

# Notes
## Open questions
- **What if a server wants to finish while a forwarded caller waits for it?** That call has been touched, so it can't be withdrawn. The server may not finish, and its offer to end doesn't count, until it has served the call or forwarded it again. (Ada would raise an error in the caller.) In a script, a server that runs out of steps while it owes such a call stops the whole run, with a `refused` ending. For the same reason there's no requeue that keeps the deadline running, so a timed call that's forwarded may wait forever.
- **Do grandchildren count in a shutdown?** The spec's last rule names only children, but it also says "once nobody could call again". So a group waits for every descendant of the parent.
- **May a task call a server from outside that server's family?** It may, but it doesn't keep the server from ending. Its call is then turned away untouched.
- **Should a handle from another kernel be refused?** It isn't. Two kernels give out the same handles, so one kernel's acts on the other's task without a warning, or panics. To tell them apart, `Kernel.new` would have to be given an id.
- **Should a finished task go on using a record?** It does until its descendants have ended, as in Ada. So workers that each spawn a successor and then finish use up `max_tasks`, though only two are ever alive.
- **Should polling take time in a script?** It takes none. A server that polls with a timeout of 0 stops the clock, and without `max_steps` the run goes on until memory runs out. The alternatives are a default limit, or a tick for each poll.
- **What is a script?** A value that the importing program builds. There's no text format.

## Rules that must always hold
1. A timed call is either withdrawn untouched or served to completion.
2. Callers at one entry are accepted in the order that they arrived there.
3. A caller is accepted only while the entry's condition holds.
4. Servers end together only when their parent has finished and all its other children are finished or offering to.
5. Every meeting, timeout and shutdown is reported exactly once, and a value goes back only to the caller that sent it.
6. The kernel takes no more memory once it has been made.
7. A request that's refused changes nothing.

## Other rules
- A select with callers at several open entries takes the one who arrived first. A forwarded caller arrives anew.
- A deadline wins a tie: a call that's due at tick 5 is withdrawn before a server that wakes at 5 can accept it. Equal deadlines run out in the order that the waits began.
- A meeting begins when the kernel pairs the two tasks, however late the runtime collects the event.
- A server may call, sleep or select inside a meeting. An offer to end doesn't count there.
- A select whose entries are all closed is refused, unless it has a deadline or offers to end.
- The kernel doesn't prevent deadlock, as when a task calls itself or is forwarded to an entry that never opens. A script's report names the tasks that are stuck.
- A server that's shut down keeps its record until its event is collected.
- Scripted tasks all start at tick 0, parents first, and each runs until it waits. The clock only moves when none can run, so a loop that never waits for a later tick stops time.
- If a scripted select has several accepts for one entry, the first whose condition holds gets the call.
- A scripted forward leaves only the innermost accept, and the one around it goes on.
- A scripted call that times out or is turned away leaves its `into` variable alone.
- A script's tasks, steps, amounts and conditions may be nested to any depth.
- An overflow stops a run, unless it's on the right of a `both` or an `either` that the left side settles.

# Notes
README.md explains the words that are used here, and gives the rules that these notes leave out.

## Rules that must always hold
1. A call, whether timed, cancelled or neither, is either withdrawn untouched or served to completion.
2. Callers at one entry are accepted in the order that they arrived there, whoever else is withdrawn.
3. A caller is accepted only while the entry's condition holds.
4. Servers end together only when their parent has finished, and all its other descendants have finished or are offering to.
5. Every meeting, timeout and shutdown is reported exactly once, and a value goes back only to the caller that sent it.
6. The kernel takes no more memory once it has been made, so no use of it adds to the process's resident memory.
7. A request that's refused changes nothing in the kernel.
8. A cancel leaves the task and all its descendants marked, whatever was cancelled before.
9. Only a marked task is told that it's cancelled, and only once. Until then it's never left in a select, a sleep or an untouched call, unless it's held back.
10. Retiring an entry leaves the server's other entries, and the callers there, as they were. The retired entry's handle never reaches the entry that gets its record.
11. A script's run with a limit always ends.

## Other rules
### Calls and selects
- A meeting begins when the kernel pairs the two tasks, however late the runtime collects the event.
- A forwarded caller arrives anew, behind those who are already waiting.
- A deadline wins a tie: a call that's due at tick 5 is withdrawn before a server that wakes at 5 can accept it. Equal deadlines run out in the order that the waits began.
- A select whose entries are all closed is refused, unless it has a deadline or offers to end.
- A server that's held back calls, sleeps and selects as usual, but it may not finish, and its offer to end doesn't count.
- A server that's shut down keeps its record until its event is collected.

### Cancelling
- A cancel is never refused, and one with a stale handle does nothing.
- A request that's refused doesn't tell a marked task. Its next call, select or sleep that's granted does, even if the other side is ready or has ended.
- One cancel tells a parent, and then its children oldest first, each followed by its descendants. Only then are the remaining callers turned away, server by server in that order.
- A task that has been told holds off a shutdown until it finishes or offers to end. Any entries that it adds stay, even if it's cancelled again.

### Retiring an entry
- The entry's callers are turned away in the order that they arrived. The server gets no event, and a marked one isn't told.
- If several reasons to refuse apply, `not_running` comes first, then `not_own_entry`, and then `owes_reply`.

### Scripts
- Tasks all start at tick 0, parents first, and each runs until it waits.
- Tasks, steps, amounts and conditions may be nested to any depth.
- If a select has several accepts for one entry, the first whose condition holds gets the call.
- A forward leaves only the innermost accept, and the one around it goes on.
- A call that times out or is turned away leaves its `into` variable alone.
- A cancel doesn't wait, and is in the history even if its task has ended.
- Cleanup runs only when a task is told. It sees the variables as they stand, and the fallback of the call or select that was ended doesn't run.
- Cancelling an unknown task, or a select anywhere in cleanup, is a mistake that's found before the run.
- A server that runs out of steps while a forwarded caller waits for it stops the whole run, with a `refused` ending.
- An overflow stops a run, unless it's on the right of a `both` or an `either` that the left side settles.
- If tasks would wait forever, the report names each of them.

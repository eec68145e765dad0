// A tasking kernel in which callers meet servers at guarded entries, in the manner of Ada.
//
// The kernel runs no code and reads no clock. A language's runtime tells it what a running task
// does, and asks `next` which task may go on. A task that calls or selects always stops running
// until `next` returns it, even if the other side was already waiting.

pub module

part kernel/lifetimes, kernel/meetings, kernel/deadlines, kernel/cancellation
part kernel/rules, kernel/soundness, kernel/changes, kernel/steps, kernel/descent, kernel/sweeps

import ./kernel/chains { Chain, Links, Slot, order_is_strict }
import ./kernel/tables { resident_list }
import ./kernel/timers { Timer, Timers }

// A handle belongs to the kernel that made it. No two live tasks share a slot, and each is less
// than the kernel's max_tasks, so a runtime can index its own tables by it.
pub type Task { pub readonly slot: u32, serial: Int }

Task is Equal

// One of a server's entries. Its slot is less than the kernel's max_entries.
pub type Entry { pub readonly slot: u32, serial: Int } where serial != no_serial

Entry is Equal

// Says that a task has stopped waiting, and why.
pub data Event<Value: Owned> { task: Task, cause: Cause<Value> }

pub type Cause<Value: Owned> =
  // The task has accepted a call, and is now in a meeting with the caller.
  | met(entry: Entry, caller: Task)
  // The task's call is complete. This is its value, as the server left it.
  | served(Value)
  // The task's call wasn't accepted by its deadline. No server has seen the value.
  | timed_out(Value)
  // The server retired the entry, ended or was told that it's cancelled, without accepting the
  // task's call. No server has seen the value.
  | turned_away(Value)
  // The task's select or sleep has ended without a caller, at its deadline or by `interrupt`.
  | woke
  // The task's offer to end was taken, so it's gone. The events of one parent's servers come in a
  // row. The parent is gone too, and a new task may already have its slot.
  | shut_down(parent: Task)
  // The task is no longer wanted, and should clean up and finish. Its entries are gone. If this
  // ends a call, it has the value, which no server has seen.
  | cancelled(Value?)

// Why the kernel refused a request. A refusal changes nothing.
pub table Refusal   | message: Str {
  too_many_tasks    | "all of the kernel's max_tasks records are in use"
  too_many_entries  | "all of the kernel's max_entries records are in use"
  not_running       | "the task isn't running"
  not_own_entry     | "the entry has gone, or is another task's"
  no_open_entry     | "every entry is closed, so the task would wait forever"
  no_meeting        | "the task isn't serving a call"
  server_has_ended  | "a call can't be forwarded to an entry that has gone"
  owes_reply        | "a task can't finish, or retire an entry, if that would leave a call half served"
  time_ran_backward | "the clock can't be set back"
}

Refusal is Shown {
  fn text(self) -> Text { @message }
}

pub type Kernel<Value: Owned> {
  // The time, in ticks of any length that the runtime likes. It starts at 0.
  pub readonly now: Int,
  tasks: List<TaskRecord<Value>>,
  entries: List<EntryRecord>,
  // A task is in at most one queue: an entry's callers, `ready` or `vacant_tasks`.
  queue_links: Links,
  ready: Chain,
  vacant_tasks: Chain,
  sibling_links: Links,
  // An entry is either among its server's entries or in `vacant_entries`.
  entry_links: Links,
  vacant_entries: Chain,
  timers: Timers,
  last_serial: Int,
}
  // Every request keeps the kernel sound, and keeps the rules in kernel/rules.stet. One that's
  // excepted has a claim of its own. `value` only lends a place, so `write_value` stands in for it.
  claim every pub method except [value] {
    if (old self).is_sound() { @is_sound() }
  }
  claim every pub method except [value] {
    if (old self).is_sound() { @keeps_calls_whole(old self) }
  }
  claim every pub method except [value] {
    if (old self).is_sound() { @keeps_arrival_order(old self) }
  }
  claim every pub method except [value] {
    if (old self).is_sound() { @reports_meetings(old self) }
  }
  claim every pub method except [value, retire_entry] {
    if (old self).is_sound() { @keeps_entries(old self, none) }
  }
  claim every pub method except [value] {
    if (old self).is_sound() { @revives_no_entry(old self) }
  }
  claim every pub method except [value, select] {
    if (old self).is_sound() { @obeys_conditions(old self, []) }
  }
  claim every pub method except [value, finish, select] {
    if (old self).is_sound() { @ends_only_when_done(old self, none, none) }
  }
  claim every pub method except [value, reply, forward] {
    if (old self).is_sound() { @keeps_meetings(old self, none) }
  }
  claim every pub method except [value, interrupt] {
    if (old self).is_sound() { @keeps_selects(old self, none) }
  }
  claim every pub method except [value, next] {
    if (old self).is_sound() { @keeps_events(old self, none) }
  }
  claim every pub method except [value, cancel, call, select, sleep] {
    if (old self).is_sound() { @tells_just_the_marked(old self, none, none) }
  }
  claim every pub method except [value, advance] {
    if (old self).is_sound() { @now == old @now }
  }

// Serial numbers are never reused, so a stale handle can't be taken for its slot's next owner. No
// handle has this one.
const no_serial = 0

type TaskRecord<Value: Owned> {
  serial: Int = no_serial,
  state: State = :vacant,
  // The serial number of the task's latest wait. A lower one began earlier.
  ticket: Int = no_serial,
  cancellation: Cancellation = :unmarked,
  // Whether a cancel has been through this task and its descendants since any of them last spawned.
  // If so they're all marked, and later cancels pass them by.
  is_swept: Bool = false,

  // As a caller. The value stays here for the whole call, which is why no buffer is needed.
  value: Value? = none,
  called: Slot = 0,
  was_forwarded: Bool = false,
  // The caller that this one's server was already serving when it accepted this one.
  outer_guest: Slot? = none,
  // The ProofOnly fields take no memory. They say what the links and counts beside them stand for.
  meeting: ProofOnly<Meeting> = proof_only(Meeting {}),

  // As a server. The guest is the caller in its innermost meeting.
  entries: Chain = Chain(),
  guest: Slot? = none,
  // How many of the callers that are queued at its entries were forwarded there.
  forwarded_callers: u32 = 0,
  forwarded: ProofOnly<SpecSet<Slot>> = proof_only(SpecSet()),

  // In its family. A task is quiet if it and all its descendants have finished or offer to end.
  parent: Task? = none,
  children: Chain = Chain(),
  is_quiet: Bool = false,
  quiet_children: u32 = 0,
  busy_children: ProofOnly<SpecSet<Slot>> = proof_only(SpecSet()),
}

// Which server accepted a caller, and how many meetings it was already in. The entry can't say who
// that is, since it may be retired during the meeting, and its record given to another server.
spec data Meeting { server: Slot = 0, depth: Int = 0 }

type State =
  | vacant
  | running
  | queued
  | being_served
  | selecting
  // Selecting, with an offer to end.
  | offering
  | ready(Wakeup)
  // It keeps its record until its descendants have ended too.
  | finished

// A Cause without its details, which stay in the records until `next` collects them.
type Wakeup = met | served | timed_out | turned_away | woke | shut_down | cancelled | call_cancelled

// A task only ever moves forward through these.
type Cancellation = unmarked | marked | told

type EntryRecord {
  serial: Int = no_serial,
  server: Slot = 0,
  callers: Chain = Chain(),
  // How many of those callers were forwarded here.
  forwarded_callers: u32 = 0,
  forwarded: ProofOnly<SpecSet<Slot>> = proof_only(SpecSet()),
  // The ticket of the last select that found the entry open. Any later wait has another ticket, so
  // entries never have to be closed one by one.
  opened_by: Int = no_serial,
}

// Takes all the memory that the kernel will ever use, and makes it resident. The limits are on what
// exists at one time, and max_entries is for all the tasks together.
pub fn Kernel.new(max_tasks: u32, max_entries: u32) -> Kernel<Value> {
  claim result.is_sound()

  var queue_links = Links(max_tasks), entry_links = Links(max_entries)
  vacant_tasks = queue_links.chain_all()
  vacant_entries = entry_links.chain_all()
  Kernel {
    now: 0,
    tasks: resident_list(max_tasks, () => TaskRecord<Value> {}),
    entries: resident_list(max_entries, () => EntryRecord {}),
    queue_links,
    ready: Chain(),
    vacant_tasks,
    sibling_links: Links(max_tasks),
    entry_links,
    vacant_entries,
    timers: Timers(max_tasks),
    last_serial: no_serial,
  }
}

// Returns the oldest event that hasn't been returned yet, and lets its task run.
pub fn Kernel.next(edit self) -> Event<Value>? {
  claim never allocates
  claim if (old self).is_sound() {
    @keeps_events(old self, result?.task.slot) and match result {
      some(event) =>
        (old self).is_news(event) and @task(event.task.slot).state is :running | :vacant
      none => every slot: Slot { @task(slot).state is not :ready(_) }
    }
  }

  slot = try @queue_links.pop(edit @ready)
  task = @task_at(slot)
  :ready(wakeup) = @tasks[slot].state else panic("only ready tasks are in the ready queue")
  @tasks[slot].state = :running
  cause: Cause<Value> = match wakeup {
    :met => {
      caller = @tasks[slot].guest else panic("a server that has met a caller has a guest")
      :met(@entry_at(@tasks[caller].called), @task_at(caller))
    }
    :served => :served(@take_value(slot))
    :timed_out => :timed_out(@take_value(slot))
    :turned_away => :turned_away(@take_value(slot))
    :woke => :woke
    :shut_down => {
      parent = @tasks[slot].parent else panic("only a child is shut down")
      @vacate(slot)
      :shut_down(parent)
    }
    :cancelled => :cancelled(none)
    :call_cancelled => :cancelled(some(@take_value(slot)))
  }

  proof if (old self).is_sound() { sound_by_parts(self) }
  Event { task, cause }
}

fn Kernel.wake(edit self, slot: Slot, wakeup: Wakeup) {
  spec is_unqueued = (old self).task(slot).state is :running | :selecting | :offering
  spec is_telling = wakeup is :cancelled | :call_cancelled

  claim if (old self).is_consistent()
      and is_unqueued
      and wakeup is not :shut_down
      and not is_telling
      and (wakeup is not :met or (old self).has_guest_at_own_entry(slot)) {
    @is_consistent()
  } by {
    consistent_by_parts(self)
  }

  claim if (old self).has_no_orphans()
      and is_unqueued
      and wakeup is not :shut_down
      and not is_telling {
    @has_no_orphans()
  }

  @timers.cancel(slot)
  @tasks[slot].state = :ready(wakeup)
  @queue_links.push(edit @ready, slot)
}

fn Kernel.take_value(edit self, caller: Slot) -> Value {
  @tasks[caller].value.take() else panic("a caller holds a value")
}

// Every request begins here, so a task that waits, or a stale handle, can do nothing.
fn Kernel.running_slot(self, task: Task) -> Slot {
  record = @tasks[task.slot]
  if record.serial != task.serial or record.state is not :running { fail Refusal.not_running }
  task.slot
}

fn Kernel.new_serial(edit self) -> Int {
  @last_serial += 1
  @last_serial
}

fn Kernel.task_at(self, slot: Slot) -> Task { Task { slot, serial: @tasks[slot].serial } }

fn Kernel.entry_at(self, slot: Slot) -> Entry { Entry { slot, serial: @entries[slot].serial } }

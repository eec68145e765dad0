// How a caller and a server find each other, and how they part.

part of rendezvous

// One alternative of a select: an entry, and whether its condition holds.
pub data Arm { entry: Entry, is_open: Bool }

pub fn Entry.when(self, condition: Bool) -> Arm { Arm { entry: self, is_open: condition } }

pub fn Entry.open(self) -> Arm { @when(true) }

// What a select does if nobody is waiting at an open arm.
pub type Otherwise =
  | wait
  // Waits until this time at most. With the kernel's `now`, it doesn't wait at all.
  | until(Int)
  // Waits, but ends once its parent has finished and nobody else in that family could call.
  | offer_to_end

// Calls an entry. The value comes back in the caller's next event.
//
// The call is withdrawn unless it's accepted before the clock reaches `until`, but once accepted it
// takes as long as it takes. With the kernel's `now`, only a server that's already waiting gets it.
pub fn Kernel.call(edit self, caller: Task, entry: Entry, take value: Value, until: Int? = none)
    fails Refusal {
  spec is_told = (old self).task(caller.slot).is_due_to_be_told()

  claim never allocates
  claim if fails { identical(self, old self) }
  claim succeeds == (old self).is_running(caller)
  claim if succeeds and (old self).is_sound() {
    @tells_just_the_marked(old self, none, caller.slot)
  }

  // A call is turned away just if its entry is gone, even if another now has that slot.
  claim if succeeds and (old self).is_sound() and not is_told {
    (@task(caller.slot).state is :ready(:turned_away))
      == (@entry(entry.slot).serial != entry.serial)
  }

  // A server that's already waiting gets the call, whatever its deadline.
  claim if succeeds
      and (old self).is_sound()
      and not is_told
      and @entry(entry.slot).serial == entry.serial {
    (@task(caller.slot).stage() is :accepted) == (old self).is_open(entry.slot)
  }

  // The call starts with the value and the deadline that it was given.
  claim if succeeds and (old self).is_sound() {
    task = @task(caller.slot)
    identical(task.value, some(value)) and match task.state {
      :queued => task.stage() is :waiting
        and task.called == entry.slot
        and @deadline_of(caller.slot) == until
      :being_served => task.called == entry.slot
      :ready(:timed_out) => until is some(deadline) and deadline <= @now
      :ready(:call_cancelled) => is_told
      else => task.state is :ready(:turned_away)
    }
  }

  slot = @running_slot(caller)
  @tasks[slot].value = value
  @tasks[slot].was_forwarded = false
  proof if (old self).is_sound() { sound_by_parts(self) }
  prove @task(slot).state is :running
  prove every each: Slot {
    if (old self).is_sound() { @is_open(each) == (old self).is_open(each) }
  }

  prove every each: Slot {
    was = (old self).task(each)
    identical(
      @task(each),
      if each == slot {
        TaskRecord { ..was, value: @task(slot).value, was_forwarded: false }
      } else {
        was
      },
    )
  }

  if @tasks[slot].check_due_to_be_told() {
    @tell_instead(slot, :call_cancelled)
  } else if not @is_callable(entry) {
    @turn_away(slot)
  } else if @check_open(entry.slot) {
    prove @is_open(entry.slot)
    @meet(slot, entry.slot)
  } else {
    prove @entry(entry.slot).is_in_use() and not @is_open(entry.slot)
    @enqueue(slot, entry.slot)
    if until is some(deadline) { @set_deadline(slot, deadline) }
  }
}

// Accepts one call at an open arm, or else waits for one. If several open arms have callers, it
// takes the one who arrived first, so a busy entry can't starve another.
pub fn Kernel.select(edit self, server: Task, arms: [Arm], otherwise: Otherwise = :wait)
    fails Refusal {
  spec is_told = (old self).task(server.slot).is_due_to_be_told()

  claim never allocates
  claim if fails { identical(self, old self) }
  claim succeeds
    == ((old self).is_running(server)
      and (every arm in arms { (old self).is_own_entry(server, arm.entry) })
      and (otherwise is not :wait or any arm in arms { arm.is_open }))
  claim if (old self).is_sound() { @obeys_conditions(old self, arms) }
  claim if succeeds and (old self).is_sound() {
    @tells_just_the_marked(old self, none, server.slot)
  }

  claim if (old self).is_sound() {
    @ends_only_when_done(
      old self,
      none,
      if otherwise is :offer_to_end { server.slot } else { none },
    )
  }

  // If anyone is waiting at an open arm, the first of them to arrive is accepted.
  claim every slot: Slot {
    was = (old self).task(slot)
    if succeeds
        and (old self).is_sound()
        and not is_told
        and was.state is :queued
        and opens(arms, was.called) {
      @task(server.slot).state is :ready(:met)
        and @task(server.slot).guest is some(guest)
        and @has_just_accepted(old self, guest)
        and (old self).task(guest).ticket <= was.ticket
    }
  }

  // If nobody is, it waits, gives up or offers to end, as it was asked to.
  claim if succeeds
      and (old self).is_sound()
      and not is_told
      and @task(server.slot).state is not :ready(:met) {
    @waits_as_asked(server.slot, otherwise)
  }

  // A task that's due to be told accepts nobody, even if a caller is ready.
  claim if succeeds and (old self).is_sound() and is_told {
    @task(server.slot).state is :ready(:cancelled)
  }

  // While it waits, just the arms whose conditions hold are open.
  claim every entry: Slot {
    if succeeds and (old self).is_sound() and @task(server.slot).state is :selecting | :offering {
      opens(arms, entry) == (@is_open(entry) and @entry(entry).server == server.slot)
    }
  }

  spec was_sound = @is_sound()
  slot = @running_slot(server)
  if not arms.all(arm => @check_own_entry(server, arm.entry)) { fail :not_own_entry }
  if otherwise is :wait and not arms.any(arm => arm.is_open) { fail :no_open_entry }

  if @tasks[slot].check_due_to_be_told() {
    @tell_instead(slot, :cancelled)
    return
  }

  prove every arm in arms {
    @entry(arm.entry.slot).is_in_use() and @entry(arm.entry.slot).server == slot
  }

  if @earliest_caller(arms) is some(caller) {
    prove if was_sound {
      @task(caller).state is :queued and opens(arms, @task(caller).called)
    }

    prove every other: Slot {
      if was_sound
          and other != caller
          and @task(other).state is :queued
          and opens(arms, @task(other).called) {
        @task(caller).ticket <= @task(other).ticket
      }
    }

    prove every other: Slot {
      if was_sound and other != caller and @task(other).waits_at(@task(caller).called) {
        @task(caller).ticket < @task(other).ticket
      }
    }

    prove if was_sound { @server_of(caller) == slot }
    @accept(caller)
    return
  }

  prove every arm in arms, other: Slot {
    if was_sound and arm.is_open { not @task(other).waits_at(arm.entry.slot) }
  }

  @begin_wait(slot, arms, otherwise)
}

// Ends a select or a sleep early, with a `woke` event, and returns whether the task was in one.
// A select's conditions stand for as long as it waits, so a runtime that lets one task change what
// another's conditions read has to interrupt that server, and have it select again.
pub fn Kernel.interrupt(edit self, server: Task) -> Bool {
  claim never allocates
  claim result
    == ((old self).task(server.slot).serial == server.serial
      and (old self).task(server.slot).state is :selecting | :offering)
  claim if (old self).is_sound() {
    @keeps_selects(old self, if result { server.slot } else { none })
  }

  if @task_at(server.slot) != server or not @tasks[server.slot].is_selecting() { return false }

  @wake(server.slot, :woke)
  @rouse(server.slot)
  true
}

// The caller in a server's innermost meeting.
pub fn Kernel.caller(self, server: Task) -> Task fails Refusal { @task_at(@guest_of(server)) }

// The value of the call that a server is serving, which it can read and change in place.
pub fn Kernel.value(self, server: Task) -> edit Value fails Refusal {
  caller = @guest_of(server)
  edit value = @tasks[caller].value else panic("a caller holds a value")
  value
}

// Does what a runtime can do with `value`, so that claims can say what comes of it.
fn Kernel.write_value(edit self, server: Task, take value: Value) fails Refusal {
  claim if (old self).is_sound() { @is_sound() } by { sound_by_parts(self) }

  // The value is that of the caller who'd get the server's next reply.
  claim succeeds == (old self).is_in_meeting(server)
  claim if succeeds {
    (old self).task(server.slot).guest is some(caller)
      and identical(@task(caller).value, some(value))
  }

  // A server can only touch the value of a call that it has accepted.
  claim every slot: Slot {
    was = (old self).task(slot)
    if (old self).is_sound() and not identical(@task(slot), was) {
      (old self).is_serving(server.slot, slot)
        and identical(@task(slot), TaskRecord { ..was, value: some(value) })
    }
  }

  claim identical(self, Kernel { ..old self, tasks: @tasks })

  @value(server) = value
}

// Ends the server's innermost meeting, and completes that call. The server goes on running.
pub fn Kernel.reply(edit self, server: Task) fails Refusal {
  claim never allocates
  claim if fails { identical(self, old self) }
  claim succeeds == (old self).is_in_meeting(server)
  claim if succeeds and (old self).is_sound() {
    (old self).task(server.slot).guest is some(caller)
      and @task(caller).stage() is :served
      and @keeps_meetings(old self, caller)
  }

  caller = @guest_of(server)
  @part_with(server.slot, caller)
  @wake(caller, :served)
}

// Ends the server's innermost meeting, and forwards the caller to the back of any entry, of this
// server or another. The server goes on running. The call has been accepted once, so it has no
// deadline any more.
pub fn Kernel.forward(edit self, server: Task, entry: Entry) fails Refusal {
  claim never allocates
  claim if fails { identical(self, old self) }
  claim succeeds
    == ((old self).is_in_meeting(server) and (old self).entry(entry.slot).serial == entry.serial)
  claim if succeeds and (old self).is_sound() {
    (old self).task(server.slot).guest is some(caller)
      and @task(caller).stage() is :forwarded | :accepted
      and @task(caller).called == entry.slot
      and (@task(caller).stage() is :accepted) == (old self).is_open(entry.slot)
      and @keeps_meetings(old self, caller)
  }

  caller = @guest_of(server)
  if not @is_callable(entry) { fail :server_has_ended }

  prove if (old self).is_sound() { @is_serving(server.slot, caller) }
  @part_with(server.slot, caller)
  prove if (old self).is_sound() { @is_sound() }
  @tasks[caller].was_forwarded = true
  proof if (old self).is_sound() { sound_by_parts(self) }
  prove @task(caller).state is :running and @entry(entry.slot).is_in_use()
  prove every each: Slot {
    if (old self).is_sound() { @is_open(each) == (old self).is_open(each) }
  }

  prove every slot: Slot {
    was = (old self).task(slot)
    identical(@task(slot), TaskRecord {
      ..was,
      state: if slot == caller { :running } else { was.state },
      was_forwarded: slot == caller or was.was_forwarded,
      guest: if slot == server.slot { @task(slot).guest } else { was.guest },
    })
  }

  if @check_open(entry.slot) {
    prove @is_open(entry.slot)
    @meet(caller, entry.slot)
  } else {
    prove not @is_open(entry.slot)
    @enqueue(caller, entry.slot)
  }
}

// How many callers are waiting to be accepted at an entry.
pub fn Kernel.waiting_at(self, entry: Entry) -> Int {
  if @is_callable(entry) { @entries[entry.slot].callers.size } else { 0 }
}

// Whether an entry is still there. It goes when its server retires it, ends or is told that it's
// cancelled.
pub fn Kernel.is_callable(self, entry: Entry) -> Bool {
  @entries[entry.slot].serial == entry.serial
}

fn TaskRecord.is_selecting(self) -> Bool { @state is :selecting | :offering }

fn Kernel.check_own_entry(self, server: Task, entry: Entry) -> Bool {
  claim result == @is_own_entry(server, entry)

  @is_callable(entry) and @entries[entry.slot].server == server.slot
}

fn Kernel.guest_of(self, server: Task) -> Slot {
  @tasks[@running_slot(server)].guest else fail Refusal.no_meeting
}

spec fn Kernel.first_at(self, entry: Entry) -> Slot? {
  (try @entries.get(entry.slot)).callers.first()
}

spec fn Kernel.arrived_before(self, one: Slot, other: Slot) -> Bool {
  @tasks.get(one) is some(a) and @tasks.get(other) is some(b) and a.ticket < b.ticket
}

fn Kernel.earliest_caller(self, arms: [Arm]) -> Slot? {
  claim if result is some(caller) {
    arms.any(arm => arm.is_open and @first_at(arm.entry) == caller)
  }

  claim every arm in arms {
    if arm.is_open and @first_at(arm.entry) is some(other) {
      result is some(caller) and not @arrived_before(other, caller)
    }
  }

  var earliest: Slot? = none
  for arm in arms {
    if not arm.is_open { continue }
    caller = @entries[arm.entry.slot].callers.first() else continue
    if earliest is some(other) and @tasks[other].ticket <= @tasks[caller].ticket { continue }
    earliest = caller
  }

  earliest
}

fn Kernel.accept(edit self, caller: Slot) {
  spec server = (old self).server_of(caller)
  spec may_accept = (old self).is_sound()
    and (old self).task(caller).state is :queued
    and (old self).task(server).state is :running

  claim if may_accept { @is_sound() }
  claim if may_accept {
    @differs_at(old self, caller, server)
      and @task(server).state is :ready(:met)
      and @task(server).guest == caller
      and @is_serving(server, caller)
      and @task(caller).called == (old self).task(caller).called
  }

  @dequeue(caller)
  prove if may_accept {
    @has_no_orphans() and @is_settled(none) and @deadlines_are_ahead()
  }

  prove if may_accept { @sweeps_agree(none) }
  prove if may_accept {
    @is_sound() and @task(server).state is :running and server != caller
  }

  prove if may_accept {
    @entry(@task(caller).called).is_in_use() and @entry(@task(caller).called).server == server
  }

  @meet(caller, @tasks[caller].called)
}

spec fn Kernel.may_wait(self, server: Slot, arms: [Arm]) -> Bool {
  @is_sound()
    and @task(server).state is :running
    and not @task(server).is_due_to_be_told()
    and (every arm in arms {
      @entry(arm.entry.slot).is_in_use() and @entry(arm.entry.slot).server == server
    })
    and every arm in arms, other: Slot {
      if arm.is_open { not @task(other).waits_at(arm.entry.slot) }
    }
}

fn Kernel.begin_wait(edit self, server: Slot, arms: [Arm], otherwise: Otherwise) {
  spec may_wait = (old self).may_wait(server, arms)

  claim if may_wait { @is_sound() }
  claim if may_wait {
    @waits_as_asked(server, otherwise) and @keeps_selects(old self, none)
  }

  claim if may_wait {
    @keeps_calls_whole(old self)
      and @keeps_entries(old self, none)
      and @keeps_meetings(old self, none)
      and @keeps_events(old self, none)
  }

  claim if may_wait { @tells_just_the_marked(old self, none, none) }
  claim if may_wait { @revives_no_entry(old self) }

  claim if may_wait {
    @keeps_arrival_order(old self)
      and @obeys_conditions(old self, arms)
      and @reports_meetings(old self)
  }

  claim if may_wait {
    @ends_only_when_done(old self, none, if otherwise is :offer_to_end { server } else { none })
  }

  claim every entry: Slot {
    if may_wait and @task(server).state is :selecting | :offering {
      opens(arms, entry) == (@is_open(entry) and @entry(entry).server == server)
    }
  }

  @wait_for_caller(server, arms)
  prove if may_wait {
    @is_sound() and @task(server).state is :selecting and @timers.of(server) is none
  }

  prove every entry: Slot {
    if may_wait {
      @is_open(entry) == ((old self).is_open(entry) or opens(arms, entry))
    }
  }

  spec waiting = self
  match otherwise {
    :wait => {}
    :until(deadline) => @set_deadline(server, deadline)
    :offer_to_end => {
      @offer_to_end(server)
      proof if may_wait {
        offer_ends_only_the_done(old self, waiting.with_state(server, :offering), self, server)
      }
    }
  }

  prove every entry: Slot {
    if may_wait and @is_open(entry) { waiting.is_open(entry) }
  }

  prove every slot: Slot {
    if may_wait { not @has_just_accepted(old self, slot) }
  }
}

// Whether the open arms' entries have this select's ticket, and the entries are otherwise the same.
spec fn Kernel.has_opened(self, before: Kernel<Value>, arms: [Arm], ticket: Int) -> Bool {
  @entries.size == before.entries.size and every slot: Slot {
    was = before.entry(slot)
    opened_by = if opens(arms, slot) { ticket } else { was.opened_by }
    identical(@entry(slot), EntryRecord { ..was, opened_by })
  }
}

fn Kernel.wait_for_caller(edit self, server: Slot, arms: [Arm]) {
  spec may_wait = (old self).may_wait(server, arms)

  claim if may_wait { @is_sound() } by { sound_by_parts(self) }
  claim identical(@timers, old @timers)
    and @now == old @now
    and @last_serial == old @last_serial + 1
  claim every slot: Slot {
    was = (old self).task(slot)
    identical(
      @task(slot),
      if slot == server {
        TaskRecord { ..was, state: :selecting, ticket: @last_serial }
      } else {
        was
      },
    )
  }

  claim @has_opened(old self, arms, @last_serial)

  ticket = @new_serial()
  for at, arm in arms {
    invariant @has_opened(old self, arms[..at], ticket)

    if arm.is_open { @entries[arm.entry.slot].opened_by = ticket }
  }

  @tasks[server].ticket = ticket
  @tasks[server].state = :selecting
}

fn Kernel.offer_to_end(edit self, server: Slot) {
  spec may_offer = (old self).is_sound()
    and (old self).task(server).state is :selecting
    and (old self).timers.of(server) is none

  claim if may_offer {
    @is_sound() and @differs_in_endings((old self).with_state(server, :offering))
  }

  @tasks[server].state = :offering
  proof if may_offer { consistent_by_parts(self) }
  prove if may_offer { @is_unsettled_at(server) }
  @settle(server)
}

// Whether the entry's server is waiting with it open. If so, nobody is queued there, so a newcomer
// who is accepted at once jumps no queue.
fn Kernel.check_open(self, entry: Slot) -> Bool {
  claim if @entry(entry).is_in_use() { result == @is_open(entry) }

  server = @tasks[@entries[entry].server]
  server.is_selecting() and server.ticket == @entries[entry].opened_by
}

// Answers a call to an entry that has gone.
fn Kernel.turn_away(edit self, caller: Slot) {
  spec may_answer = (old self).is_sound() and (old self).task(caller).state is :running

  claim if may_answer { @is_sound() } by { sound_by_parts(self) }
  claim if may_answer {
    @differs_at(old self, caller, caller) and @task(caller).state is :ready(:turned_away)
  }

  @wake(caller, :turned_away)
}

fn Kernel.enqueue(edit self, caller: Slot, entry: Slot) {
  spec may_wait = (old self).is_sound()
    and (old self).task(caller).state is :running
    and (old self).entry(entry).is_in_use()
    and not (old self).is_open(entry)
    and ((old self).task(caller).was_forwarded or not (old self).task(caller).is_due_to_be_told())

  claim if may_wait { @is_sound() } by { sound_by_parts(self) }
  claim if may_wait {
    @differs_at(old self, caller, caller)
      and @task(caller).waits_at(entry)
      and @task(caller).ticket > old @last_serial
      and @timers.of(caller) is none
  }

  @tasks[caller].ticket = @new_serial()
  @tasks[caller].called = entry
  @tasks[caller].state = :queued
  @queue_links.push(edit @entries[entry].callers, caller)
  if @tasks[caller].was_forwarded {
    server = @entries[entry].server
    @tasks[server].forwarded_callers += 1
    @tasks[server].forwarded = proof_only(@tasks[server].forwarded.with_key(caller))
    @entries[entry].forwarded_callers += 1
    @entries[entry].forwarded = proof_only(@entries[entry].forwarded.with_key(caller))
    proof if may_wait { consistent_by_parts(self) }
    prove if may_wait { @has_no_orphans() and @is_settled(server) }
    @rouse(server)
  }
}

// Takes a caller out of its queue. Like `part_with`, this leaves it in the running state until the
// same request puts it somewhere else, so that the queues and the states agree at every step.
fn Kernel.dequeue(edit self, caller: Slot) {
  // Only its own server takes a forwarded caller out.
  spec was = (old self).task(caller)
  spec may_leave = was.is_untouched()
    or (was.state is :queued and (old self).task((old self).server_of(caller)).state is :running)

  claim if (old self).is_consistent() and may_leave { @is_consistent() } by {
    consistent_by_parts(self)
  }

  claim if (old self).is_consistent() {
    @differs_at(old self, caller, caller)
      and @task(caller).state is :running
      and @task(caller).called == (old self).task(caller).called
  }

  entry = @tasks[caller].called
  @queue_links.remove(edit @entries[entry].callers, caller)
  @timers.cancel(caller)
  @tasks[caller].state = :running
  if @tasks[caller].was_forwarded {
    server = @entries[entry].server
    @tasks[server].forwarded_callers -= 1
    @tasks[server].forwarded = proof_only(@tasks[server].forwarded.without(caller))
    @entries[entry].forwarded_callers -= 1
    @entries[entry].forwarded = proof_only(@entries[entry].forwarded.without(caller))
  }
}

fn Kernel.meet(edit self, caller: Slot, entry: Slot) {
  spec host = (old self).entry(entry).server
  spec may_meet = (old self).is_sound()
    and (old self).task(caller).state is :running
    and (old self).entry(entry).is_in_use()
    and host != caller
    and (old self).task(host).state is :running | :selecting | :offering

  claim if may_meet { @is_sound() }
  claim if may_meet {
    @differs_at(old self, caller, host)
      and @task(host).state is :ready(:met)
      and @task(host).guest == caller
      and @is_serving(host, caller)
      and @task(caller).called == entry
  }

  server = @entries[entry].server
  outer = @tasks[server].guest
  @tasks[caller].called = entry
  @tasks[caller].state = :being_served
  @tasks[caller].outer_guest = outer
  @tasks[caller].meeting = proof_only(
    Meeting { server, depth: if outer is some(guest) { @task(guest).meeting.depth + 1 } else { 0 } }
  )
  @tasks[server].guest = caller
  proof if may_meet { consistent_by_parts(self) }
  prove if may_meet { @has_no_orphans() and @is_settled(server) }
  prove if may_meet { @has_guest_at_own_entry(server) }
  @wake(server, :met)
  prove if may_meet { @is_consistent() and @has_no_orphans() }
  prove if may_meet { @is_settled(server) and @deadlines_are_ahead() }
  prove if may_meet { @differs_at(old self, caller, host) and @sweeps_agree(none) }
  @rouse(server)
}

fn Kernel.part_with(edit self, server: Slot, caller: Slot) {
  spec host = (old self).task(server)

  claim if (old self).is_sound() and host.state is :running and host.guest == caller {
    @is_sound()
  } by {
    sound_by_parts(self)
  }

  @tasks[server].guest = @tasks[caller].outer_guest
  @tasks[caller].state = :running
}

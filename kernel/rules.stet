// The spec's rules, each as a test of one request: it compares the kernel with what it was before.
// The claims under Kernel apply them to every request.
//
// Where the code has to test a term such as `is_open`, it has a twin such as `check_open`, which
// claims to agree with it. They're written separately, so that one slip can't change both.

part of rendezvous

spec fn Kernel.is_running(self, task: Task) -> Bool {
  @task(task.slot).serial == task.serial and @task(task.slot).state is :running
}

spec fn Kernel.is_in_meeting(self, server: Task) -> Bool {
  @is_running(server) and @task(server.slot).guest is not none
}

spec fn Kernel.is_own_entry(self, server: Task, entry: Entry) -> Bool {
  @entry(entry.slot).serial == entry.serial and @entry(entry.slot).server == server.slot
}

// How far a task's call has got.
spec type Stage = no_call | waiting | accepted | forwarded | served | withdrawn

spec fn TaskRecord.stage(self) -> Stage {
  match @state {
    :queued => if @was_forwarded { :forwarded } else { :waiting }
    :being_served => :accepted
    :ready(:served) => :served
    :ready(:timed_out | :turned_away | :call_cancelled) => :withdrawn
    else => :no_call
  }
}

// Once a call has been accepted, the only way out is to be served.
spec fn may_follow(earlier: Stage, later: Stage) -> Bool {
  later == earlier or match earlier {
    :no_call => later is :waiting | :accepted | :withdrawn
    :waiting => later is :accepted | :withdrawn
    :accepted => later is :forwarded | :served
    :forwarded => later is :accepted
    :served | :withdrawn => later is :no_call
  }
}

spec fn Kernel.deadline_of(self, slot: Slot) -> Int? { @timers.of(slot)?.deadline }

// A call is either withdrawn untouched or served to completion. The kernel changes neither its
// value nor its deadline, and it times out at that deadline and no sooner.
spec fn Kernel.keeps_calls_whole(self, before: Kernel<Value>) -> Bool {
  every slot: Slot {
    was = before.task(slot)
    task = @task(slot)
    may_follow(was.stage(), task.stage())
      and (was.stage() is :no_call or task.stage() is :no_call or identical(task.value, was.value))
      and if was.stage() is :waiting {
        is_due = before.deadline_of(slot) is some(deadline) and deadline <= @now
        is_due == (task.state is :ready(:timed_out))
          and (task.stage() is not :waiting or @deadline_of(slot) == before.deadline_of(slot))
      } else {
        true
      }
  }
}

spec fn TaskRecord.has_ended(self) -> Bool { @state is :finished or not @is_in_family() }

// An entry lasts until it's retired, or its server ends or is told that it's cancelled. Only then
// are its callers turned away.
spec fn Kernel.keeps_entries(self, before: Kernel<Value>, retired: Slot?) -> Bool {
  (every slot: Slot {
    was = before.entry(slot)
    if was.is_in_use() and @task(was.server).may_have_entries() and slot != retired {
      @entry(slot).serial == was.serial and @entry(slot).server == was.server
    }
  })
    and every slot: Slot {
      if before.task(slot).state is :queued and @task(slot).state is :ready(:turned_away) {
        before.task(slot).called == retired or not @task(before.server_of(slot)).may_have_entries()
      }
    }
}

// Whether this handle's entry has gone, and its serial number has been used up.
spec fn Kernel.is_gone(self, entry: Entry) -> Bool {
  @entry(entry.slot).serial != entry.serial and entry.serial <= @last_serial
}

// An entry that has gone stays gone, so its handle never matches the one that gets its record.
spec fn Kernel.revives_no_entry(self, before: Kernel<Value>) -> Bool {
  every entry: Entry {
    if before.is_gone(entry) { @is_gone(entry) }
  }
}

// No meeting has ended, unless it's this caller's.
spec fn Kernel.keeps_meetings(self, before: Kernel<Value>, but: Slot?) -> Bool {
  every slot: Slot {
    if before.task(slot).stage() is :accepted and slot != but {
      @is_serving(before.server_of(slot), slot) and @task(slot).called == before.task(slot).called
    }
  }
}

// Whether a select that has just begun, and has found no caller, stands as it was asked to.
spec fn Kernel.waits_as_asked(self, server: Slot, otherwise: Otherwise) -> Bool {
  state = @task(server).state
  match otherwise {
    :wait => state is :selecting and @deadline_of(server) is none
    :until(deadline) => if deadline <= @now {
      state is :ready(:woke)
    } else {
      state is :selecting and @deadline_of(server) == deadline
    }
    :offer_to_end => state is :offering | :ready(:shut_down)
  }
}

// A select goes on waiting, with the same open entries, deadline and offer, until it gets a caller,
// is cancelled or is shut down. It wakes just when its deadline comes, or if it's the one that's
// interrupted.
spec fn Kernel.keeps_selects(self, before: Kernel<Value>, interrupted: Slot?) -> Bool {
  (every slot: Slot {
    was = before.task(slot)
    task = @task(slot)
    if was.state is :selecting | :offering {
      is_due = before.deadline_of(slot) is some(deadline) and deadline <= @now
      (task.state is :ready(:woke)) == (is_due or slot == interrupted)
        and (task.state is :ready(:met | :woke | :shut_down | :cancelled)
          or (task.state == was.state and @deadline_of(slot) == before.deadline_of(slot)))
    }
  })
    and every entry: Slot {
      if before.is_open(entry) and @task(before.entry(entry).server).state is not :ready(_) {
        @is_open(entry)
      }
    }
}

// No event has been dropped or replaced, unless it's this task's.
spec fn Kernel.keeps_events(self, before: Kernel<Value>, but: Slot?) -> Bool {
  every slot: Slot {
    if before.task(slot).state is :ready(_) and slot != but {
      @task(slot).state == before.task(slot).state
        and @task(slot).serial == before.task(slot).serial
        and @task(slot).parent == before.task(slot).parent
    }
  }
}

// Whether an event says just what its task was waiting to be told, and has that task's own value.
spec fn Kernel.is_news(self, event: Event<Value>) -> Bool {
  task = @task(event.task.slot)
  task.serial == event.task.serial and match event.cause {
    :met(entry, caller) => task.state is :ready(:met)
      and @is_serving(event.task.slot, caller.slot)
      and task.guest == caller.slot
      and @task(caller.slot).serial == caller.serial
      and @task(caller.slot).called == entry.slot
      and @is_own_entry(event.task, entry)
    :served(value) => task.state is :ready(:served) and identical(task.value, some(value))
    :timed_out(value) => task.state is :ready(:timed_out) and identical(task.value, some(value))
    :turned_away(value) => task.state is :ready(:turned_away) and identical(task.value, some(value))
    :woke => task.state is :ready(:woke)
    :shut_down(parent) => task.state is :ready(:shut_down) and task.parent == parent
    :cancelled(none) => task.state is :ready(:cancelled)
    :cancelled(some(value)) =>
      task.state is :ready(:call_cancelled) and identical(task.value, some(value))
  }
}

// A call that has been accepted can still be served, since its server hasn't ended.
pub proof fn accepted_calls_have_servers<Value: Owned>(kernel: Kernel<Value>, caller: Slot) {
  require kernel.is_sound(), kernel.task(caller).stage() is :accepted | :forwarded
  claim kernel.task(kernel.server_of(caller)).state is not :vacant | :finished | :ready(:shut_down)
}

spec fn Kernel.has_just_accepted(self, before: Kernel<Value>, caller: Slot) -> Bool {
  task = @task(caller)
  task.stage() is :accepted
    and not (before.is_serving(task.meeting.server, caller)
      and before.task(caller).called == task.called)
}

// A server gets a `met` event just when it has accepted a caller, which is always at one of its own
// entries, and that caller is its guest.
spec fn Kernel.reports_meetings(self, before: Kernel<Value>) -> Bool {
  (every caller: Slot {
    server = @task(@server_of(caller))
    if @has_just_accepted(before, caller) {
      server.state is :ready(:met)
        and server.guest == caller
        and @has_guest_at_own_entry(@server_of(caller))
    }
  })
    and every server: Slot {
      if @task(server).state is :ready(:met) and before.task(server).state is not :ready(:met) {
        @task(server).guest is some(guest) and @has_just_accepted(before, guest)
      }
    }
}

// A newcomer's ticket is later than all the others, and it keeps that while it waits. Whoever is
// accepted is accepted where it waited, and had an earlier ticket than all who are left there.
spec fn Kernel.keeps_arrival_order(self, before: Kernel<Value>) -> Bool {
  (every slot: Slot {
    was = before.task(slot)
    task = @task(slot)
    if task.state is :queued {
      if was.state is :queued {
        task.called == was.called and task.ticket == was.ticket
      } else {
        every other: Slot { before.task(other).ticket < task.ticket }
      }
    }
  })
    and (every slot: Slot {
      if before.task(slot).state is :queued and @task(slot).stage() is :accepted {
        @task(slot).called == before.task(slot).called
      }
    })
    and every slot: Slot, other: Slot {
      entry = @task(slot).called
      if @has_just_accepted(before, slot) and @task(other).waits_at(entry) {
        before.task(slot).waits_at(entry) and before.task(slot).ticket < @task(other).ticket
      }
    }
}

// A caller is accepted only at an open entry, and only waits at a closed one. Nothing opens an
// entry but an arm whose condition holds.
spec fn Kernel.obeys_conditions(self, before: Kernel<Value>, arms: [Arm]) -> Bool {
  (every slot: Slot {
    entry = @task(slot).called
    (not @has_just_accepted(before, slot) or before.is_open(entry) or opens(arms, entry))
      and not (@task(slot).state is :queued and @is_open(entry))
  })
    and every entry: Slot {
      if @is_open(entry) { before.is_open(entry) or opens(arms, entry) }
    }
}

spec fn opens(arms: [Arm], entry: Slot) -> Bool {
  any arm in arms { arm.is_open and arm.entry.slot == entry }
}

// Whether the task had finished or was offering to, or else asked to in this request.
spec fn Kernel.was_done(self, slot: Slot, finisher: Slot?, offerer: Slot?) -> Bool {
  @task(slot).state is :finished | :offering or slot == finisher or slot == offerer
}

// Servers end together only when their parent has finished and all its other children have finished
// or are offering to. A parent that's shut down with them counts as finished.
spec fn Kernel.ends_only_when_done(
  self,
  before: Kernel<Value>,
  finisher: Slot?,
  offerer: Slot?,
) -> Bool {
  // A task only finishes or offers to at its own request, and is only shut down if it offers.
  (every slot: Slot {
    was = before.task(slot)
    task = @task(slot)
    if was.is_in_family() {
      task.serial == was.serial and task.parent == was.parent and match task.state {
        :finished | :vacant => was.state is :finished or slot == finisher
        :offering | :ready(:shut_down) => was.state is :offering or slot == offerer
        else => true
      }
    } else {
      task.state == was.state or task.state is :running | :vacant
    }
  })
    // The parent of a server that's shut down is gone.
    and (every slot: Slot {
      if before.task(slot).is_in_family() and @task(slot).state is :ready(:shut_down) {
        before.task(slot).parent is some(parent)
          and before.task(parent.slot).serial == parent.serial
          and before.was_done(parent.slot, finisher, offerer)
          and not @task(parent.slot).is_in_family()
      }
    })
    // Each child of a task that's gone was done, and is gone too. So that goes for all descendants.
    and every parent: Slot, child: Slot {
      if before.task(child).is_child_of(parent) and not @task(parent).is_in_family() {
        before.was_done(child, finisher, offerer) and not @task(child).is_in_family()
      }
    }
}

// No task is its own ancestor, so each shutdown begins at a task that really has finished.
pub proof fn parents_are_older<Value: Owned>(kernel: Kernel<Value>, child: Slot, parent: Slot) {
  require kernel.is_sound(), kernel.task(child).is_child_of(parent)
  claim kernel.task(parent).serial < kernel.task(child).serial
}

spec fn Kernel.has_touched_call(self, server: Slot) -> Bool {
  any caller: Slot {
    @task(caller).stage() is :accepted | :forwarded and @server_of(caller) == server
  }
}

spec fn Kernel.has_forwarded_caller(self, entry: Slot) -> Bool {
  any caller: Slot {
    @task(caller).stage() is :forwarded and @task(caller).called == entry
  }
}

// Whether these tasks include all their descendants, and each has finished or offers to with no
// call half served.
spec fn Kernel.is_idle_family(self, family: SpecSet<Slot>) -> Bool {
  (every slot: Slot {
    if family.has(slot) {
      @task(slot).state is :finished | :offering and not @has_touched_call(slot)
    }
  })
    and every parent: Slot, child: Slot {
      if family.has(parent) and @task(child).is_child_of(parent) { family.has(child) }
    }
}

// Servers do end as soon as they may: no request leaves a finished task with an idle family.
pub proof fn no_shutdown_is_missed<Value: Owned>(
  kernel: Kernel<Value>,
  family: SpecSet<Slot>,
  top: Slot,
) {
  require kernel.is_sound(), kernel.is_idle_family(family), family.has(top)
  decreases kernel.last_serial - kernel.task(top).serial
  claim kernel.task(top).state is not :finished and kernel.task(top).is_quiet

  prove every child: Slot {
    if kernel.task(child).is_child_of(top) { kernel.task(child).is_quiet }
  } by {
    // A child is younger than its parent, so the recursion ends.
    parents_are_older(kernel, child, top)
    no_shutdown_is_missed(kernel, family, child)
  }

  empty_or_has_key(kernel.task(top).busy_children)
  replies_are_owed_to_touched_calls(kernel, top)
}

// A task is marked just when it or an ancestor is cancelled, and only once. It's told just when
// it's marked, isn't held back, and is in a wait that a cancel ends or has just asked for one.
spec fn Kernel.tells_just_the_marked(
  self,
  before: Kernel<Value>,
  top: Slot?,
  asker: Slot?,
) -> Bool {
  every slot: Slot {
    was = before.task(slot)
    task = @task(slot)
    is_marked = was.cancellation is :marked
      or (was.cancellation is :unmarked
        and top is some(cancelled)
        and before.is_under(slot, cancelled))
    is_told = is_marked and not was.owes_reply() and (was.is_in_breakable_wait() or slot == asker)
    is_told == (task.is_being_told() and not was.is_being_told())
      and (not was.is_in_family()
        or task.cancellation
          == if is_told { :told } else if is_marked { :marked } else { was.cancellation })
  }
}

// A marked task only waits where a cancel would end the wait if it has a call that's half served.
pub proof fn no_marked_task_is_left_waiting<Value: Owned>(kernel: Kernel<Value>, slot: Slot) {
  require kernel.is_sound(), kernel.task(slot).cancellation is :marked
  require kernel.task(slot).state is :selecting | :offering or kernel.task(slot).stage() is :waiting
  claim kernel.has_touched_call(slot)

  replies_are_owed_to_touched_calls(kernel, slot)
}

// A task that's being told has no entries, so nobody's call is left with it.
pub proof fn told_tasks_strand_nobody<Value: Owned>(kernel: Kernel<Value>, slot: Slot) {
  require kernel.is_sound(), kernel.task(slot).is_being_told()
  claim every entry: Slot {
    not (kernel.entry(entry).is_in_use() and kernel.entry(entry).server == slot)
  }

  claim every caller: Slot {
    if kernel.task(caller).stage() is :waiting | :accepted | :forwarded {
      kernel.server_of(caller) != slot
    }
  }
}

// The descendants that a cancel marks are a task's children, and theirs, whether or not any of them
// has finished.
pub proof fn children_are_under<Value: Owned>(kernel: Kernel<Value>, slot: Slot, top: Slot) {
  require kernel.is_sound(), slot != top
  claim kernel.is_under(slot, top) == any parent: Slot {
    kernel.task(slot).is_child_of(parent) and kernel.is_under(parent, top)
  }
}

// Terms for the proofs of single steps: what a step may change, and how things stand partway
// through a request. None of it is compiled.

part of rendezvous

spec fn Kernel.with_state(self, slot: Slot, state: State) -> Kernel<Value> {
  if slot >= @tasks.size { return self }
  Kernel { ..self, tasks: @tasks.with_item_at(slot, TaskRecord { ..@tasks[slot], state }) }
}

// Whether all that's wrong is that this task, if any, may have fallen quiet without its record
// saying so.
spec fn Kernel.is_unsettled_at(self, slot: Slot?) -> Bool {
  @has_no_orphans()
    and @deadlines_are_ahead()
    and @sweeps_agree(none)
    and @is_settled(slot)
    and if slot is some(at) { not @task(at).is_quiet } else { true }
}

// Whether only these tasks have begun or ended a wait, and all else that the rules read is the
// same.
spec fn Kernel.differs_at(self, before: Kernel<Value>, one: Slot, other: Slot) -> Bool {
  @now == before.now
    and @last_serial >= before.last_serial
    and (every slot: Slot {
      was = before.task(slot)
      task = @task(slot)
      identical(task.value, was.value)
        and task.serial == was.serial
        and task.parent == was.parent
        and task.was_forwarded == was.was_forwarded
        and task.cancellation == was.cancellation
        and task.is_swept == was.is_swept
        and (slot == one
          or slot == other
          or (task.state == was.state
            and task.ticket == was.ticket
            and task.called == was.called
            and task.meeting.server == was.meeting.server
            and @timers.of(slot) == before.timers.of(slot)))
    })
    and every slot: Slot {
      was = before.entry(slot)
      entry = @entry(slot)
      entry.serial == was.serial and entry.server == was.server and entry.opened_by == was.opened_by
    }
}

// Whether nothing has happened but that waits have ended, each of which was due.
spec fn Kernel.differs_in_timeouts(self, before: Kernel<Value>) -> Bool {
  @last_serial == before.last_serial
    and (every slot: Slot {
      was = before.task(slot)
      task = @task(slot)
      identical(task.value, was.value)
        and task.serial == was.serial
        and task.parent == was.parent
        and task.was_forwarded == was.was_forwarded
        and task.cancellation == was.cancellation
        and task.is_swept == was.is_swept
        and if task.state == was.state {
          task.ticket == was.ticket
            and task.called == was.called
            and task.meeting.server == was.meeting.server
            and @timers.of(slot) == before.timers.of(slot)
        } else {
          was.may_time_out()
            and task.state == was.expired()
            and before.deadline_of(slot) is some(deadline)
            and deadline <= @now
        }
    })
    and every slot: Slot {
      was = before.entry(slot)
      entry = @entry(slot)
      entry.serial == was.serial and entry.server == was.server and entry.opened_by == was.opened_by
    }
}

// Whether nothing has changed but which tasks are quiet, and the counts of them.
spec fn Kernel.differs_in_quietness(self, before: Kernel<Value>) -> Bool {
  identical(self, Kernel { ..before, tasks: @tasks })
    and @tasks.size == before.tasks.size
    and every slot: Slot {
      TaskRecord { is_quiet, quiet_children, busy_children, .. } = @task(slot)
      identical(@task(slot), TaskRecord {
        ..before.task(slot),
        is_quiet,
        quiet_children,
        busy_children,
      })
    }
}

// Whether nothing has changed but which tasks are swept.
spec fn Kernel.differs_in_sweeps(self, before: Kernel<Value>) -> Bool {
  identical(self, Kernel { ..before, tasks: @tasks })
    and @tasks.size == before.tasks.size
    and every slot: Slot {
      identical(@task(slot), TaskRecord { ..before.task(slot), is_swept: @task(slot).is_swept })
    }
}

proof fn sweeps_change_nothing<Value: Owned>(before: Kernel<Value>, after: Kernel<Value>) {
  require after.differs_in_sweeps(before), before.is_sound_but_for_entries()
  claim after.is_sound_but_for_entries() and after.differs_in_dismissals(before)
  claim after.has_no_orphans() == before.has_no_orphans()

  consistent_by_parts(after)
}

// Whether nothing has changed but for some of a server's entries being closed.
spec fn Kernel.differs_in_closing(self, before: Kernel<Value>, server: Slot) -> Bool {
  opaque
  @now == before.now
    and @last_serial == before.last_serial
    and identical(@sibling_links, before.sibling_links)
    and (every slot: Slot {
      was = before.task(slot)
      task = @task(slot)
      identical(task, TaskRecord { ..was, state: task.state, entries: task.entries })
        and if task.state == was.state {
          @timers.of(slot) == before.timers.of(slot)
        } else {
          was.is_untouched()
            and task.state is :ready(:turned_away)
            and before.server_of(slot) == server
        }
    })
    and every slot: Slot {
      was = before.entry(slot)
      entry = @entry(slot)
      entry.server == was.server
        and entry.opened_by == was.opened_by
        and (entry.serial == was.serial or (was.server == server and not entry.is_in_use()))
    }
}

// Whether no entry but this one has changed, and no task but the callers who were waiting there.
spec fn Kernel.differs_only_at_entry(self, before: Kernel<Value>, entry: Slot) -> Bool {
  (every slot: Slot {
    if slot != entry { identical(@entry(slot), before.entry(slot)) }
  })
    and every slot: Slot {
      if not before.task(slot).waits_at(entry) { @task(slot).state == before.task(slot).state }
    }
}

// How a task stands once it's told, in a wait or in place of one.
spec fn TaskRecord.told(self, wakeup: Wakeup) -> TaskRecord<Value> {
  TaskRecord { ..self, cancellation: :told, state: :ready(wakeup) }
}

// This much holds while a family is cancelled, when those who've been told still have entries.
spec fn Kernel.is_sound_but_for_entries(self) -> Bool {
  @is_consistent() and @parents_have_records() and @is_settled(none) and @deadlines_are_ahead()
}

spec fn Kernel.may_tell_at_once(self, slot: Slot) -> Bool {
  @is_sound_but_for_entries()
    and @task(slot).cancellation is :unmarked
    and not @task(slot).owes_reply()
}

// Whether this task has been told, and no other has been marked.
spec fn Kernel.differs_in_telling(self, before: Kernel<Value>, told: Slot) -> Bool {
  every slot: Slot {
    @task(slot).cancellation == if slot == told { :told } else { before.task(slot).cancellation }
  }
}

// Whether only this server's state has changed, but for the loss of its entries and their callers.
spec fn Kernel.differs_in_turning_away(self, before: Kernel<Value>, server: Slot) -> Bool {
  @now == before.now
    and @last_serial == before.last_serial
    and (every slot: Slot {
      was = before.task(slot)
      task = @task(slot)
      identical(task.value, was.value)
        and task.serial == was.serial
        and task.parent == was.parent
        and task.was_forwarded == was.was_forwarded
        and task.is_swept == was.is_swept
        and task.ticket == was.ticket
        and task.called == was.called
        and task.meeting.server == was.meeting.server
        and (slot == server
          or (task.state == was.state and @timers.of(slot) == before.timers.of(slot))
          or (was.is_untouched()
            and task.state is :ready(:turned_away)
            and before.server_of(slot) == server))
    })
    and every slot: Slot {
      was = before.entry(slot)
      entry = @entry(slot)
      entry.server == was.server
        and entry.opened_by == was.opened_by
        and (entry.serial == was.serial or (was.server == server and not entry.is_in_use()))
    }
}

// Whether nothing has happened but that tasks have been marked, and told if they could be.
spec fn Kernel.differs_in_marking(self, before: Kernel<Value>) -> Bool {
  opaque
  @now == before.now
    and @last_serial == before.last_serial
    and identical(@sibling_links, before.sibling_links)
    and (every slot: Slot {
      was = before.task(slot)
      task = @task(slot)
      TaskRecord { is_quiet, quiet_children, busy_children, .. } = task
      same = TaskRecord { ..was, is_quiet, quiet_children, busy_children }
      if task.cancellation == was.cancellation {
        identical(task, same) and @timers.of(slot) == before.timers.of(slot)
      } else if was.is_in_breakable_wait() and not was.owes_reply() {
        was.cancellation is :unmarked
          and identical(
            task,
            same.told(if was.state is :queued { :call_cancelled } else { :cancelled }),
          )
      } else {
        was.cancellation is :unmarked
          and identical(task, TaskRecord { ..same, cancellation: :marked })
          and @timers.of(slot) == before.timers.of(slot)
      }
    })
    and every slot: Slot {
      was = before.entry(slot)
      entry = @entry(slot)
      entry.serial == was.serial and entry.server == was.server and entry.opened_by == was.opened_by
    }
}

// Whether nothing has changed but for tasks being swept, and entries being closed whose servers are
// being told.
spec fn Kernel.differs_in_dismissals(self, before: Kernel<Value>) -> Bool {
  opaque
  @now == before.now
    and @last_serial == before.last_serial
    and identical(@sibling_links, before.sibling_links)
    and (every slot: Slot {
      was = before.task(slot)
      task = @task(slot)
      TaskRecord { state, entries, is_swept, .. } = task
      identical(task, TaskRecord { ..was, state, entries, is_swept })
        and if task.state == was.state {
          @timers.of(slot) == before.timers.of(slot)
        } else {
          was.is_untouched()
            and task.state is :ready(:turned_away)
            and before.task(before.server_of(slot)).is_being_told()
        }
    })
    and every slot: Slot {
      was = before.entry(slot)
      entry = @entry(slot)
      entry.server == was.server
        and entry.opened_by == was.opened_by
        and (entry.serial == was.serial
          or (before.task(was.server).is_being_told() and not entry.is_in_use()))
    }
}

proof fn markings_add_up<Value: Owned>(
  first: Kernel<Value>,
  second: Kernel<Value>,
  third: Kernel<Value>,
) {
  require second.differs_in_marking(first), third.differs_in_marking(second)
  claim third.differs_in_marking(first) and third.has_same_families(first)
}

proof fn dismissals_add_up<Value: Owned>(
  first: Kernel<Value>,
  second: Kernel<Value>,
  third: Kernel<Value>,
) {
  require second.differs_in_dismissals(first), third.differs_in_dismissals(second)
  claim third.differs_in_dismissals(first) and third.has_same_families(first)
}

// Whether nothing has happened but that idle tasks have ended, along with their entries, and have
// turned away untouched callers.
spec fn Kernel.differs_in_endings(self, before: Kernel<Value>) -> Bool {
  opaque
  @now == before.now
    and @last_serial == before.last_serial
    and (every slot: Slot {
      was = before.task(slot)
      task = @task(slot)
      identical(task.value, was.value)
        and task.serial == was.serial
        and task.ticket == was.ticket
        and task.called == was.called
        and task.meeting.server == was.meeting.server
        and task.was_forwarded == was.was_forwarded
        and task.cancellation == was.cancellation
        and task.is_swept == was.is_swept
        and task.parent == was.parent
        and task.guest == was.guest
        and task.forwarded_callers == was.forwarded_callers
    })
    and (every slot: Slot {
      was = before.task(slot)
      match @task(slot).state {
        state if state == was.state => @timers.of(slot) == before.timers.of(slot)
        :ready(:turned_away) =>
          was.is_untouched() and not @task(before.server_of(slot)).is_in_family()
        :ready(:shut_down) => was.state is :offering
          and not was.owes_reply()
          and was.parent is some(parent)
          and not @task(parent.slot).is_in_family()
        :vacant => was.state is :finished and not was.owes_reply()
        else => false
      }
    })
    and every slot: Slot {
      was = before.entry(slot)
      entry = @entry(slot)
      entry.server == was.server
        and entry.opened_by == was.opened_by
        and (entry.serial == was.serial
          or not (entry.is_in_use() or @task(was.server).is_in_family()))
    }
}

proof fn endings_add_up<Value: Owned>(
  first: Kernel<Value>,
  second: Kernel<Value>,
  third: Kernel<Value>,
) {
  require second.differs_in_endings(first), third.differs_in_endings(second)
  claim third.differs_in_endings(first)
}

proof fn closing_is_an_ending<Value: Owned>(
  before: Kernel<Value>,
  after: Kernel<Value>,
  server: Slot,
) {
  require after.differs_in_closing(before, server), not before.task(server).is_in_family()
  claim after.differs_in_endings(before) and after.keeps_quietness(before)
  claim every slot: Slot {
    after.task(slot).is_in_family() == before.task(slot).is_in_family()
      and after.task(slot).is_spent() == before.task(slot).is_spent()
  }
}

proof fn offer_ends_only_the_done<Value: Owned>(
  before: Kernel<Value>,
  offered: Kernel<Value>,
  after: Kernel<Value>,
  server: Slot,
) {
  require before.parents_have_records(), after.parents_have_records()
  require before.task(server).state is :running, after.differs_in_endings(offered)
  require every slot: Slot {
    was = before.task(slot)
    task = offered.task(slot)
    task.serial == was.serial
      and task.parent == was.parent
      and task.state == if slot == server { :offering } else { was.state }
  }

  claim after.ends_only_when_done(before, none, server)
}

proof fn finish_ends_only_the_done<Value: Owned>(
  before: Kernel<Value>,
  finished: Kernel<Value>,
  after: Kernel<Value>,
  finisher: Slot,
) {
  require before.parents_have_records(), after.parents_have_records()
  require before.task(finisher).state is :running, after.differs_in_endings(finished)
  require every slot: Slot {
    was = before.task(slot)
    task = finished.task(slot)
    task.serial == was.serial
      and task.parent == was.parent
      and if slot == finisher {
        task.state is :finished
      } else {
        task.state == was.state or (was.state is :queued and task.state is :ready(:turned_away))
      }
  }

  claim after.ends_only_when_done(before, finisher, none)
}

// Whether the tasks that are left are as quiet as they were, with the same counts of children.
spec fn Kernel.keeps_quietness(self, before: Kernel<Value>) -> Bool {
  every slot: Slot {
    was = before.task(slot)
    task = @task(slot)
    if task.is_in_family() {
      was.is_in_family()
        and task.is_quiet == was.is_quiet
        and task.quiet_children == was.quiet_children
        and task.children.size == was.children.size
    }
  }
}

spec fn TaskRecord.is_spent(self) -> Bool {
  not @owes_reply() and @quiet_children == @children.size
}

// How things stand partway through a shutdown. The parent is having its children ended, and the
// servers in `ended` are waiting their turn. Only those can have orphans.
spec fn Kernel.is_shutting_down(self, parent: Slot, ended: Chain) -> Bool {
  @sibling_links.holds(ended)
    and (every slot: Slot {
      task = @task(slot)
      if slot == parent or ended.has(slot) { not task.is_in_family() and task.is_spent() }
    })
    and (every slot: Slot {
      task = @task(slot)
      if task.is_in_family() and task.is_quiet { task.state is :offering and task.is_spent() }
    })
    and (every entry: Slot {
      server = @task(@entry(entry).server)
      if @entry(entry).is_in_use() { server.may_have_entries() or ended.has(@entry(entry).server) }
    })
    and every slot: Slot {
      if @task(slot).parent is some(above) and @task(slot).is_in_family() {
        @task(above.slot).serial == above.serial
          and (@task(above.slot).is_in_family() or above.slot == parent or ended.has(above.slot))
      }
    }
}

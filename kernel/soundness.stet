// What's true of a kernel between requests: its queues, timers and counts agree with the states of
// its tasks. The proofs of the rules rest on this, and none of it is compiled.

part of rendezvous

// A new kernel is sound, and each request leaves it so.
pub spec fn Kernel.is_sound(self) -> Bool {
  @is_consistent()
    and @has_no_orphans()
    and @is_settled(none)
    and @deadlines_are_ahead()
    and @sweeps_agree(none)
}

// This much also holds between the steps of a request.
spec fn Kernel.is_consistent(self) -> Bool {
  @numbers_fit()
    and @queues_agree()
    and @queues_are_in_order()
    and @entries_agree()
    and @timers_agree()
    and @meetings_agree()
    and @forwarded_counts_agree()
    and @families_agree()
    and @cancellations_agree()
}

// These two have the prover take one part at a time, which is much quicker.
proof fn sound_by_parts<Value: Owned>(kernel: Kernel<Value>) {
  require kernel.numbers_fit()
  require kernel.queues_agree()
  require kernel.queues_are_in_order()
  require kernel.entries_agree()
  require kernel.timers_agree()
  require kernel.meetings_agree()
  require kernel.forwarded_counts_agree()
  require kernel.families_agree()
  require kernel.cancellations_agree()
  require kernel.has_no_orphans()
  require kernel.is_settled(none)
  require kernel.deadlines_are_ahead()
  require kernel.sweeps_agree(none)
  claim kernel.is_sound()
}

proof fn consistent_by_parts<Value: Owned>(kernel: Kernel<Value>) {
  require kernel.numbers_fit()
  require kernel.queues_agree()
  require kernel.queues_are_in_order()
  require kernel.entries_agree()
  require kernel.timers_agree()
  require kernel.meetings_agree()
  require kernel.forwarded_counts_agree()
  require kernel.families_agree()
  require kernel.cancellations_agree()
  claim kernel.is_consistent()
}

spec fn Kernel.numbers_fit(self) -> Bool {
  max(@tasks.size, @entries.size) <= u32.max_value() and @last_serial >= no_serial
}

// A slot that's out of range counts as vacant.
spec fn Kernel.task(self, slot: Slot) -> TaskRecord<Value> {
  if slot < @tasks.size { @tasks[slot] } else { TaskRecord {} }
}

spec fn Kernel.entry(self, slot: Slot) -> EntryRecord {
  if slot < @entries.size { @entries[slot] } else { EntryRecord {} }
}

spec fn Kernel.server_of(self, caller: Slot) -> Slot {
  task = @task(caller)
  if task.state is :being_served { task.meeting.server } else { @entry(task.called).server }
}

spec fn EntryRecord.is_in_use(self) -> Bool { @serial != no_serial }

// A task stays in its family after it finishes, for as long as it keeps its record.
spec fn TaskRecord.is_in_family(self) -> Bool { @state is not :vacant | :ready(:shut_down) }

spec fn TaskRecord.is_child_of(self, parent: Slot) -> Bool {
  @is_in_family() and @parent is some(task) and task.slot == parent
}

spec fn TaskRecord.waits_at(self, entry: Slot) -> Bool { @state is :queued and @called == entry }

spec fn TaskRecord.is_untouched(self) -> Bool { @state is :queued and not @was_forwarded }

spec fn TaskRecord.may_time_out(self) -> Bool { @state is :selecting or @is_untouched() }

// Whether it's in a select, a sleep or an untouched call, which are the waits that a cancel ends.
spec fn TaskRecord.is_in_breakable_wait(self) -> Bool {
  @state is :selecting | :offering or @is_untouched()
}

// Whether its `cancelled` event is waiting to be collected.
spec fn TaskRecord.is_being_told(self) -> Bool { @state is :ready(:cancelled | :call_cancelled) }

spec fn TaskRecord.is_due_to_be_told(self) -> Bool {
  @cancellation is :marked and not @owes_reply()
}

spec fn TaskRecord.may_have_entries(self) -> Bool { not @has_ended() and not @is_being_told() }

// Whether the entry's server is waiting in a select that has it open.
spec fn Kernel.is_open(self, entry: Slot) -> Bool {
  server = @task(@entry(entry).server)
  @entry(entry).is_in_use()
    and server.state is :selecting | :offering
    and server.ticket == @entry(entry).opened_by
}

// Each task is in just the queue that its state calls for.
spec fn Kernel.queues_agree(self) -> Bool {
  opaque
  @queue_links.holds(@ready)
    and @queue_links.holds(@vacant_tasks)
    and (every entry: Slot { @queue_links.holds(@entry(entry).callers) })
    and (every slot: Slot { @ready.has(slot) == (@task(slot).state is :ready(_)) })
    and (every slot: Slot {
      @vacant_tasks.has(slot) == (slot < @tasks.size and @task(slot).state is :vacant)
    })
    and every entry: Slot, slot: Slot {
      @entry(entry).callers.has(slot) == @task(slot).waits_at(entry)
    }
}

// An entry's callers stand in the order of their tickets, and none of them waits while it's open.
spec fn Kernel.queues_are_in_order(self) -> Bool {
  opaque
  (every slot: Slot { @task(slot).ticket <= @last_serial })
    and (every slot: Slot {
      if @task(slot).state is :selecting | :offering { @task(slot).ticket != no_serial }
    })
    and (every entry: Slot { @entry(entry).opened_by <= @last_serial })
    and (every slot: Slot {
      if @task(slot).state is :queued { not @is_open(@task(slot).called) }
    })
    and every entry: Slot, a: Slot, b: Slot {
      if @entry(entry).callers.is_ahead(a, b) { @task(a).ticket < @task(b).ticket }
    }
}

// Each entry is either vacant or listed by its server. Nobody waits at a vacant one, and no `met`
// event is about to name one.
spec fn Kernel.entries_agree(self) -> Bool {
  opaque
  @entry_links.holds(@vacant_entries)
    and (every entry: Slot { @entry(entry).serial <= @last_serial })
    and (every slot: Slot { @entry_links.holds(@task(slot).entries) })
    and (every entry: Slot {
      @vacant_entries.has(entry) == (entry < @entries.size and not @entry(entry).is_in_use())
    })
    and (every slot: Slot, entry: Slot {
      @task(slot).entries.has(entry) == (@entry(entry).is_in_use() and @entry(entry).server == slot)
    })
    and (every slot: Slot {
      if @task(slot).state is :queued { @entry(@task(slot).called).is_in_use() }
    })
    and every slot: Slot {
      if @task(slot).state is :ready(:met) { @has_guest_at_own_entry(slot) }
    }
}

spec fn Kernel.has_guest_at_own_entry(self, server: Slot) -> Bool {
  @task(server).guest is some(guest)
    and @task(guest).state is :being_served
    and @entry(@task(guest).called).is_in_use()
    and @entry(@task(guest).called).server == server
}

// A timer belongs to a select, or to a call that no server has touched.
spec fn Kernel.timers_agree(self) -> Bool {
  opaque
  @timers.is_valid() and every slot: Slot {
    if @timers.of(slot) is not none { @task(slot).may_time_out() }
  }
}

spec fn Kernel.deadlines_are_ahead(self) -> Bool {
  every slot: Slot {
    if @timers.of(slot) is some(timer) { timer.deadline > @now }
  }
}

spec fn Kernel.is_serving(self, server: Slot, caller: Slot) -> Bool {
  @task(caller).state is :being_served and @task(caller).meeting.server == server
}

// A server's guests are a stack, which has each caller that it's serving once. It hasn't ended.
spec fn Kernel.meetings_agree(self) -> Bool {
  opaque
  (every server: Slot {
    if @task(server).guest is some(guest) {
      @is_serving(server, guest) and not @task(server).has_ended()
    }
  })
    and (every slot: Slot {
      task = @task(slot)
      if task.state is :being_served {
        @task(task.meeting.server).guest is some(guest)
          and 0 <= task.meeting.depth <= @task(guest).meeting.depth
          and match task.outer_guest {
            some(outer) => @is_serving(task.meeting.server, outer)
              and @task(outer).meeting.depth == task.meeting.depth - 1
            none => task.meeting.depth == 0
          }
      }
    })
    and every a: Slot, b: Slot {
      if a != b and @task(a).state is :being_served and @is_serving(@task(a).meeting.server, b) {
        @task(a).meeting.depth != @task(b).meeting.depth
      }
    }
}

// Each server's and each entry's count of forwarded callers is right.
spec fn Kernel.forwarded_counts_agree(self) -> Bool {
  opaque
  (every server: Slot {
    @task(server).forwarded_callers == @task(server).forwarded.size()
  })
    and (every server: Slot, slot: Slot {
      @task(server).forwarded.has(slot)
        == (@task(slot).state is :queued
          and @task(slot).was_forwarded
          and @server_of(slot) == server)
    })
    and (every entry: Slot {
      @entry(entry).forwarded_callers == @entry(entry).forwarded.size()
    })
    and every entry: Slot, slot: Slot {
      @entry(entry).forwarded.has(slot)
        == (@task(slot).waits_at(entry) and @task(slot).was_forwarded)
    }
}

proof fn replies_are_owed_to_touched_calls<Value: Owned>(kernel: Kernel<Value>, server: Slot) {
  require kernel.is_sound()
  claim kernel.task(server).owes_reply() == kernel.has_touched_call(server)

  task = kernel.task(server)
  empty_or_has_key(task.forwarded)
  prove every caller: Slot {
    is_touched =
      kernel.task(caller).stage() is :accepted | :forwarded and kernel.server_of(caller) == server
    is_touched == (task.forwarded.has(caller) or kernel.is_serving(server, caller))
  }

  prove every caller: Slot {
    if task.forwarded.has(caller) { task.forwarded_callers > 0 }
  }
}

proof fn entry_counts_its_forwarded_callers<Value: Owned>(kernel: Kernel<Value>, entry: Slot) {
  require kernel.forwarded_counts_agree()
  claim (kernel.entry(entry).forwarded_callers > 0) == kernel.has_forwarded_caller(entry)
}

proof fn empty_or_has_key(slots: SpecSet<Slot>) {
  claim slots.size() == 0 or slots.has(slots.keys()[0])
}

// Each task lists its children, and its count of the quiet ones is right.
spec fn Kernel.families_agree(self) -> Bool {
  opaque
  (every slot: Slot { @sibling_links.holds(@task(slot).children) })
    and (every slot: Slot, child: Slot {
      @task(slot).children.has(child) == @task(child).is_child_of(slot)
    })
    and (every slot: Slot, child: Slot {
      @task(slot).busy_children.has(child)
        == (@task(child).is_child_of(slot) and not @task(child).is_quiet)
    })
    and (every slot: Slot {
      task = @task(slot)
      task.quiet_children + task.busy_children.size() == task.children.size
    })
    and every slot: Slot {
      task = @task(slot)
      task.serial <= @last_serial
        and if task.parent is some(parent) { parent.serial < task.serial } else { true }
    }
}

// No task that's due to be told is left waiting, and none that's being told was held back.
spec fn Kernel.cancellations_agree(self) -> Bool {
  opaque
  every slot: Slot {
    task = @task(slot)
    not (task.is_due_to_be_told() and task.is_in_breakable_wait())
      and not (task.is_being_told() and task.owes_reply())
  }
}

// A task that's swept has been marked, and its children are swept too, unless it's this one.
spec fn Kernel.sweeps_agree(self, but: Slot?) -> Bool {
  opaque
  every slot: Slot {
    task = @task(slot)
    if task.is_in_family() {
      if task.is_swept {
        task.cancellation is not :unmarked
      } else {
        not (task.parent is some(parent) and parent.slot != but and @task(parent.slot).is_swept)
      }
    }
  }
}

// An entry's server hasn't ended and isn't being told, and a task's parent still has its record.
spec fn Kernel.has_no_orphans(self) -> Bool {
  opaque
  @parents_have_records() and every entry: Slot {
    if @entry(entry).is_in_use() { @task(@entry(entry).server).may_have_entries() }
  }
}

spec fn Kernel.parents_have_records(self) -> Bool {
  every slot: Slot {
    if @task(slot).is_in_family() and @task(slot).parent is some(parent) {
      @task(parent.slot).is_in_family() and @task(parent.slot).serial == parent.serial
    }
  }
}

// Just the tasks that have fallen quiet have `is_quiet` set, and any that had finished has been
// dissolved.
spec fn Kernel.is_settled(self, but: Slot?) -> Bool {
  every slot: Slot {
    task = @task(slot)
    if task.is_in_family() and slot != but {
      is_idle =
        task.state is :finished | :offering and task.guest is none and task.forwarded_callers == 0
      task.is_quiet == (is_idle and task.quiet_children == task.children.size)
        and not (task.is_quiet and task.state is :finished)
    }
  }
}

// Terms for how things stand partway through a request, and the lemmas that join its steps.
// kernel/changes.stet says what each step may change. None of it is compiled.

part of rendezvous

spec fn Kernel.with_task(self, slot: Slot, task: TaskRecord<Value>) -> Kernel<Value> {
  if slot >= @tasks.size { return self }
  Kernel { ..self, tasks: @tasks.with_item_at(slot, task) }
}

spec fn Kernel.with_state(self, slot: Slot, state: State) -> Kernel<Value> {
  @with_task(slot, TaskRecord { ..@task(slot), state })
}

// Whether all that's wrong is that this task, if any, may have fallen quiet without its record
// saying so.
spec fn Kernel.is_unsettled_at(self, slot: Slot?) -> Bool {
  @has_no_orphans()
    and @deadlines_are_ahead()
    and @sweeps_agree(none)
    and @is_settled(slot)
    and if slot is some(at) { not @task(at).is_quiet } else { true }
}

// This much holds while a family is cancelled, when those who've been told still have entries.
spec fn Kernel.is_sound_but_for_entries(self) -> Bool {
  @is_consistent() and @parents_have_records() and @is_settled(none) and @deadlines_are_ahead()
}

spec fn Kernel.may_tell_at_once(self, slot: Slot) -> Bool {
  @is_sound_but_for_entries()
    and @task(slot).cancellation is :unmarked
    and not @task(slot).owes_reply()
}

// Whether this task is marked or told, and no other's cancellation has moved on.
spec fn Kernel.has_marked_just(self, before: Kernel<Value>, marked: Slot) -> Bool {
  every slot: Slot {
    if slot == marked {
      @task(slot).cancellation is not :unmarked
    } else {
      @task(slot).cancellation == before.task(slot).cancellation
    }
  }
}

proof fn markings_add_up<Value: Owned>(
  first: Kernel<Value>,
  second: Kernel<Value>,
  third: Kernel<Value>,
) {
  require second.differs_in_marking(first), third.differs_in_marking(second)
  claim third.differs_in_marking(first) and third.has_same_families(first)
}

// The second closing may be of any entries that the first could have closed.
proof fn closings_add_up<Value: Owned>(
  first: Kernel<Value>,
  second: Kernel<Value>,
  third: Kernel<Value>,
  whole: Closing,
  part: Closing,
) {
  require second.differs_in_closing(first, whole), third.differs_in_closing(second, part)
  require part is not :sweep or whole is :sweep
  require every entry: Slot {
    if second.may_close(entry, part) { second.may_close(entry, whole) }
  }

  claim third.differs_in_closing(first, whole) and third.has_same_families(first)
}

proof fn endings_add_up<Value: Owned>(
  first: Kernel<Value>,
  second: Kernel<Value>,
  third: Kernel<Value>,
) {
  require second.differs_in_endings(first), third.differs_in_endings(second)
  claim third.differs_in_endings(first)
}

proof fn closing_is_an_ending<Value: Owned>(
  before: Kernel<Value>,
  after: Kernel<Value>,
  server: Slot,
) {
  require after.differs_in_closing(before, :entries_of(server)),
    not before.task(server).is_in_family()
  claim after.differs_in_endings(before) and after.keeps_quietness(before)
  claim every slot: Slot {
    after.task(slot).is_in_family() == before.task(slot).is_in_family()
      and after.task(slot).is_spent() == before.task(slot).is_spent()
  }
}

proof fn offer_ends_only_the_done<Value: Owned>(
  before: Kernel<Value>,
  offered: Kernel<Value>,
  after: Kernel<Value>,
  server: Slot,
) {
  require before.parents_have_records(), after.parents_have_records()
  require before.task(server).state is :running, after.differs_in_endings(offered)
  require every slot: Slot {
    was = before.task(slot)
    task = offered.task(slot)
    task.serial == was.serial
      and task.parent == was.parent
      and task.state == if slot == server { :offering } else { was.state }
  }

  claim after.ends_only_when_done(before, none, server)
}

proof fn finish_ends_only_the_done<Value: Owned>(
  before: Kernel<Value>,
  finished: Kernel<Value>,
  after: Kernel<Value>,
  finisher: Slot,
) {
  require before.parents_have_records(), after.parents_have_records()
  require before.task(finisher).state is :running, after.differs_in_endings(finished)
  require every slot: Slot {
    was = before.task(slot)
    task = finished.task(slot)
    task.serial == was.serial
      and task.parent == was.parent
      and if slot == finisher {
        task.state is :finished
      } else {
        task.state == was.state or (was.state is :queued and task.state is :ready(:turned_away))
      }
  }

  claim after.ends_only_when_done(before, finisher, none)
}

// Whether the tasks that are left are as quiet as they were, with the same counts of children.
spec fn Kernel.keeps_quietness(self, before: Kernel<Value>) -> Bool {
  every slot: Slot {
    was = before.task(slot)
    task = @task(slot)
    if task.is_in_family() {
      was.is_in_family()
        and task.is_quiet == was.is_quiet
        and task.quiet_children == was.quiet_children
        and task.children.size == was.children.size
    }
  }
}

spec fn TaskRecord.is_spent(self) -> Bool {
  not @owes_reply() and @quiet_children == @children.size
}

// How things stand partway through a shutdown. The parent is having its children ended, and the
// servers in `ended` are waiting their turn. Only those can have orphans.
spec fn Kernel.is_shutting_down(self, parent: Slot, ended: Chain) -> Bool {
  @sibling_links.holds(ended)
    and (every slot: Slot {
      task = @task(slot)
      if slot == parent or ended.has(slot) { not task.is_in_family() and task.is_spent() }
    })
    and (every slot: Slot {
      task = @task(slot)
      if task.is_in_family() and task.is_quiet { task.state is :offering and task.is_spent() }
    })
    and (every entry: Slot {
      server = @task(@entry(entry).server)
      if @entry(entry).is_in_use() { server.may_have_entries() or ended.has(@entry(entry).server) }
    })
    and every slot: Slot {
      if @task(slot).parent is some(above) and @task(slot).is_in_family() {
        @task(above.slot).serial == above.serial
          and (@task(above.slot).is_in_family() or above.slot == parent or ended.has(above.slot))
      }
    }
}

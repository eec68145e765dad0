// How things stand while a cancel sweeps a family, and why the kernel is sound once it has. None of
// it is compiled.

part of rendezvous

// Whether each entry that should have gone belongs to a task that's being told, and that a sweep of
// top's family is yet to come to.
spec fn Kernel.lost_entries_await_sweep(self, top: Slot) -> Bool {
  every entry: Slot {
    server = @entry(entry).server
    if @entry(entry).is_in_use() and not @task(server).may_have_entries() {
      @task(server).is_being_told() and @is_under(server, top) and not @task(server).is_swept
    }
  }
}

// How `mark_family` leaves a sound kernel.
spec fn Kernel.may_sweep(self, top: Slot) -> Bool {
  @is_sound_but_for_entries()
    and @sweeps_agree(none)
    and @lost_entries_await_sweep(top)
    and every slot: Slot {
      if @is_under(slot, top) { @task(slot).cancellation is not :unmarked }
    }
}

// Whether a sweep of top's family that began with `start` has come to `at`, or with none has ended.
spec fn Kernel.has_swept_up_to(self, start: Kernel<Value>, top: Slot, at: Slot?) -> Bool {
  @is_sound_but_for_entries()
    and @differs_in_closing(start, :sweep)
    and @lost_entries_await_sweep(top)
    and (if at is some(next) { start.is_under(next, top) } else { true })
    and every slot: Slot {
      is_left = at is some(next) and start.is_left_at(slot, next, top)
      @task(slot).is_swept
        == (start.task(slot).is_swept or (start.is_under(slot, top) and not is_left))
    }
}

// Whether this task has no entries left if it's being told, and no more tasks are swept.
spec fn Kernel.has_closed_if_told(self, before: Kernel<Value>, server: Slot) -> Bool {
  @is_sound_but_for_entries()
    and @differs_in_closing(before, :sweep)
    and (every slot: Slot { @task(slot).is_swept == before.task(slot).is_swept })
    and every entry: Slot {
      if @entry(entry).is_in_use() and before.task(server).is_being_told() {
        @entry(entry).server != server
      }
    }
}

proof fn sweep_begins<Value: Owned>(start: Kernel<Value>, top: Slot) {
  require start.may_sweep(top)
  claim start.has_swept_up_to(start, top, top)
}

// One pass of a sweep closes a task's entries, finds the next task, and then sets `is_swept`.
proof fn sweep_goes_on<Value: Owned>(
  start: Kernel<Value>,
  before: Kernel<Value>,
  closed: Kernel<Value>,
  after: Kernel<Value>,
  top: Slot,
  slot: Slot,
  next: Slot?,
) {
  require start.may_sweep(top), before.has_swept_up_to(start, top, slot)
  require closed.has_closed_if_told(before, slot)
  require if closed.may_walk(slot, top) { closed.is_next_in_walk(next, slot, top) }
  require after.differs_in_sweeps(closed)
  require every each: Slot {
    after.task(each).is_swept == (each == slot or closed.task(each).is_swept)
  }

  claim after.has_swept_up_to(start, top, next)

  sweeps_change_nothing(closed, after)
  closings_add_up(start, before, closed, :sweep, :sweep)
  closings_add_up(start, closed, after, :sweep, :sweep)
  prove before.has_same_families(start)
  families_are_walkable(start)
  walks_agree(before, start, top)
  walks_agree(closed, start, top)
  walks_agree(after, start, top)
  swept_branches_are_whole(start)
  prove closed.is_next_in_walk(next, slot, top)
  prove after.lost_entries_await_sweep(top)
}

proof fn sweep_ends<Value: Owned>(start: Kernel<Value>, after: Kernel<Value>, top: Slot) {
  require start.may_sweep(top), after.has_swept_up_to(start, top, none)
  claim after.is_sound()

  families_are_walkable(start)
  walks_agree(after, start, top)
  prove after.has_no_orphans()
  prove after.sweeps_agree(none)
}

proof fn sweeps_change_nothing<Value: Owned>(before: Kernel<Value>, after: Kernel<Value>) {
  require after.differs_in_sweeps(before), before.is_sound_but_for_entries()
  claim after.is_sound_but_for_entries() and after.differs_in_closing(before, :sweep)
  claim after.has_no_orphans() == before.has_no_orphans()

  consistent_by_parts(after)
}

// So a walk that doesn't go below a swept task misses nobody who's unswept.
proof fn swept_branches_are_whole<Value: Owned>(kernel: Kernel<Value>) {
  require kernel.sweeps_agree(none)
  claim every slot: Slot, top: Slot {
    if kernel.task(top).is_swept and kernel.is_under(slot, top) { kernel.task(slot).is_swept }
  } by {
    descendants_are_swept(kernel, slot, top)
  }
}

proof fn descendants_are_swept<Value: Owned>(kernel: Kernel<Value>, slot: Slot, top: Slot) {
  require kernel.sweeps_agree(none), kernel.task(top).is_swept, kernel.is_under(slot, top)
  decreases kernel.task(slot).serial - Int.min_value()
  claim kernel.task(slot).is_swept

  if slot != top and kernel.parent_of(slot) is some(parent) {
    descendants_are_swept(kernel, parent, top)
  }
}

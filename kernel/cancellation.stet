// How a task is marked as no longer wanted, and when it's told.

part of rendezvous

// Marks a task and all its descendants, in any state. Each gets one `cancelled` event, which ends a
// select, a sleep or a call that no server has touched: now if it's in one, and otherwise in place
// of its next. A server is held back until it has no call that's half served.
//
// A task's entries go when it's told. It then runs as usual, so that it can clean up and finish.
pub fn Kernel.cancel(edit self, task: Task) {
  claim never allocates

  if @task_at(task.slot) != task or @tasks[task.slot].state is :vacant | :ready(:shut_down) {
    return
  }

  // No entry closes until everyone is marked, or a caller in the family could be turned away when
  // it should be told.
  @mark_family(task.slot)
  @close_told_servers(task.slot)
}

fn Kernel.mark_family(edit self, top: Slot) {
  var slot = top
  loop {
    @mark_cancelled(slot)
    slot = @next_in_family(slot, top) else return
  }
}

// A task that's still to collect an earlier cancellation's event has no entries left to close.
fn Kernel.close_told_servers(edit self, top: Slot) {
  var slot = top
  loop {
    if @tasks[slot].state is :ready(:cancelled | :call_cancelled) { @close_entries(slot) }
    slot = @next_in_family(slot, top) else return
  }
}

// Walks a family without a stack: a parent, and then its children oldest first, each followed by
// its own descendants.
fn Kernel.next_in_family(self, slot: Slot, top: Slot) -> Slot? {
  spec may_walk = @is_walkable() and @is_under(slot, top)

  // The walk never leaves the family, and skips nobody.
  claim if may_walk and result is some(next) { @is_under(next, top) }
  claim every other: Slot {
    if may_walk and other != slot and @is_left_at(other, slot, top) {
      result is some(next) and @is_left_at(other, next, top)
    }
  }

  prove every other: Slot {
    if may_walk and other != slot and @is_under(other, slot) {
      any child: Slot { @task(slot).children.has(child) and @is_under(other, child) }
    }
  } by {
    is_under_a_child(self, other, slot)
  }

  proof if may_walk { descendants_are_younger(self, slot, top) }
  if @tasks[slot].children.first() is some(child) {
    prove if may_walk { @parent_of(child) == slot and child != top }
    return child
  }

  var at = slot
  while at != top {
    invariant if may_walk { @is_under(at, top) }
    invariant every other: Slot {
      if may_walk and other != slot and @is_left_at(other, slot, top) {
        @is_past_branch(other, at, top)
      }
    }

    parent = @tasks[at].parent?.slot else panic("a descendant has a parent")
    prove if may_walk {
      @parent_of(at) == parent and @is_under(parent, top) and @task(parent).children.has(at)
    }

    proof if may_walk { descendants_are_younger(self, parent, top) }
    if @sibling_links.after(at) is some(sibling) {
      prove if may_walk { @parent_of(sibling) == parent and sibling != top }
      return sibling
    }

    at = parent
  }

  none
}

// Marks one task, and tells it if it's in a wait that may be ended. Its entries are left as they
// are.
fn Kernel.mark_cancelled(edit self, slot: Slot) {
  if @tasks[slot].cancellation is not :unmarked { return }

  is_held_back = @tasks[slot].owes_reply()
  match @tasks[slot].state {
    :selecting | :offering if not is_held_back => {
      @tell(slot, :cancelled)
      @rouse(slot)
    }
    :queued if not is_held_back and not @tasks[slot].was_forwarded => {
      @dequeue(slot)
      @tell(slot, :call_cancelled)
    }
    else => @tasks[slot].cancellation = :marked
  }
}

// Whether a call, a select or a sleep would be answered with `cancelled`. Only a server's own reply
// or forward stops it from being held back, so this never comes true while it waits.
fn TaskRecord.must_be_told(self) -> Bool { @cancellation is :marked and not @owes_reply() }

// Tells a running task, in place of the request that it has just made.
fn Kernel.tell_instead(edit self, slot: Slot, wakeup: Wakeup) {
  @tell(slot, wakeup)
  @close_entries(slot)
}

fn Kernel.tell(edit self, slot: Slot, wakeup: Wakeup) {
  @tasks[slot].cancellation = :told
  @wake(slot, wakeup)
}

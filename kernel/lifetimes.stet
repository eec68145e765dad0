// How tasks and their entries begin and end.

part of rendezvous

// Makes a task, which is running from the start. Its parent has to be running too. A task with no
// parent is never shut down.
pub fn Kernel.spawn(edit self, parent: Task? = none) -> Task fails Refusal {
  claim never allocates
  claim if fails { identical(self, old self) }
  claim if (old self).is_sound() { @is_sound() } by { sound_by_parts(self) }

  if parent is some(task) { _ = @running_slot(task) }
  slot = @queue_links.pop(edit @vacant_tasks) else fail :too_many_tasks
  prove if (old self).is_sound() { @task(slot).state is :vacant }
  prove if (old self).is_sound() {
    every entry: Slot { not @task(slot).entries.has(entry) }
  }

  prove if (old self).is_sound() {
    every child: Slot { not @task(child).is_child_of(slot) }
  }

  @tasks[slot] = TaskRecord { serial: @new_serial(), state: :running, parent }
  if parent is some(task) {
    edit above = @tasks[task.slot]
    @sibling_links.push(edit above.children, slot)
    above.busy_children = proof_only(above.busy_children.with_key(slot))
  }

  @task_at(slot)
}

pub fn Kernel.add_entry(edit self, server: Task) -> Entry fails Refusal {
  claim never allocates
  claim if fails { identical(self, old self) }
  claim if (old self).is_sound() { @is_sound() } by { sound_by_parts(self) }

  owner = @running_slot(server)
  slot = @entry_links.pop(edit @vacant_entries) else fail :too_many_entries
  @entries[slot] = EntryRecord { serial: @new_serial(), server: owner }
  @entry_links.push(edit @tasks[owner].entries, slot)
  @entry_at(slot)
}

// Ends a task, and turns away whoever is waiting at its entries. It's refused if the task is in a
// meeting or a forwarded caller is waiting for it, since that call would be left half served.
pub fn Kernel.finish(edit self, task: Task) fails Refusal {
  claim never allocates
  claim if fails { identical(self, old self) }

  slot = @running_slot(task)
  if @tasks[slot].owes_reply() { fail :owes_reply }

  @close_entries(slot)
  @tasks[slot].state = :finished
  @settle(slot)
}

fn TaskRecord.owes_reply(self) -> Bool { @guest is not none or @forwarded_callers > 0 }

// Whether neither this task nor any of its descendants could make another call by itself.
fn TaskRecord.has_fallen_quiet(self) -> Bool {
  @state is :finished | :offering and not @owes_reply() and @quiet_children == @children.size
}

// Tells a task's ancestors that it has finished or is offering to. Each finished one that this
// leaves quiet is dissolved. The counts mean that no sibling has to be looked at.
fn Kernel.settle(edit self, start: Slot) {
  var slot = start
  while @tasks[slot].has_fallen_quiet() {
    parent = @tasks[slot].parent?.slot
    if @tasks[slot].state is :finished {
      @shut_down_descendants(slot)
      if parent is some(above) { @sibling_links.remove(edit @tasks[above].children, slot) }
      @vacate(slot)
    } else {
      @tasks[slot].is_quiet = true
      if parent is some(above) { @tasks[above].quiet_children += 1 }
    }

    slot = parent else return
  }
}

// Tells a server's ancestors that it has work again.
fn Kernel.rouse(edit self, server: Slot) {
  spec has_work = (old self).is_consistent()
    and (old self).has_no_orphans()
    and (old self).is_settled(server)
    and (old self).task(server).is_in_family()
    and not (old self).task(server).has_fallen_quiet()

  claim @differs_in_marks(old self)
  claim if has_work { @is_consistent() and @has_no_orphans() and @is_settled(none) } by {
    consistent_by_parts(self)
  }

  var slot = server
  while @tasks[slot].is_quiet {
    invariant @differs_in_marks(old self)
    invariant if has_work { @families_agree() }
    invariant if has_work {
      @task(slot).is_in_family() and not @task(slot).has_fallen_quiet()
    }

    invariant if has_work { @is_settled(slot) }

    @tasks[slot].is_quiet = false
    parent = @tasks[slot].parent?.slot else return
    @tasks[parent].quiet_children -= 1
    @tasks[parent].busy_children = proof_only(@tasks[parent].busy_children.with_key(slot))
    slot = parent
  }
}

// Ends a quiet task's descendants, parents before their children. They're all offering to end,
// since any that had finished were dissolved when they fell quiet.
fn Kernel.shut_down_descendants(edit self, top: Slot) {
  // A server that has left its parent's chain lends that link to this one, so no stack is needed.
  var ended = Chain(), parent = top
  loop {
    while @sibling_links.pop(edit @tasks[parent].children) is some(child) {
      @wake(child, :shut_down)
      @sibling_links.push(edit ended, child)
    }

    parent = @sibling_links.pop(edit ended) else return
    @close_entries(parent)
  }
}

fn Kernel.close_entries(edit self, server: Slot) {
  spec may_close = (old self).is_consistent() and not (old self).task(server).owes_reply()

  claim if may_close { @is_consistent() and @differs_in_closing(old self, server) }
  claim every entry: Slot {
    if may_close and @entry(entry).is_in_use() { @entry(entry).server != server }
  }

  while @tasks[server].entries.first() is some(entry) {
    invariant if may_close { @is_consistent() }
    invariant if may_close { @differs_in_closing(old self, server) }

    prove if may_close {
      @entry(entry).is_in_use()
        and @entry(entry).server == server
        and not @task(server).owes_reply()
    }

    @close_entry(entry)
  }
}

fn Kernel.close_entry(edit self, entry: Slot) {
  spec owner = (old self).entry(entry).server
  spec may_close = (old self).is_consistent()
    and (old self).entry(entry).is_in_use()
    and not (old self).task(owner).owes_reply()

  claim if may_close { @is_consistent() } by { consistent_by_parts(self) }
  claim if may_close { @differs_in_closing(old self, owner) }

  while @entries[entry].callers.first() is some(caller) {
    invariant if may_close { @is_consistent() }
    invariant if may_close {
      @differs_in_closing(old self, owner) and @entry(entry).is_in_use()
    }

    prove if may_close { @task(caller).waits_at(entry) }
    prove if may_close { not @task(owner).forwarded.has(caller) }
    prove if may_close { @task(caller).is_untouched() }
    @dequeue(caller)
    @wake(caller, :turned_away)
  }

  prove every slot: Slot {
    if may_close {
      not @task(slot).waits_at(entry) and not @is_serving(owner, slot)
    }
  }

  @entry_links.remove(edit @tasks[@entries[entry].server].entries, entry)
  @entries[entry].serial = no_serial
  @entry_links.push(edit @vacant_entries, entry)
}

fn Kernel.vacate(edit self, slot: Slot) {
  @tasks[slot].state = :vacant
  @queue_links.push(edit @vacant_tasks, slot)
}

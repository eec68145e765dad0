// How tasks and their entries begin and end.

part of rendezvous

// Makes a task, which is running from the start.
pub fn Kernel.spawn(edit self) -> Task fails Refusal {
  slot = @queue_links.pop(edit @vacant_tasks) else fail :too_many_tasks
  @tasks[slot] = TaskRecord { serial: @new_serial(), state: :running }
  @task_at(slot)
}

pub fn Kernel.add_entry(edit self, server: Task) -> Entry fails Refusal {
  owner = @running_slot(server)
  slot = @entry_links.pop(edit @vacant_entries) else fail :too_many_entries
  @entries[slot] = EntryRecord { serial: @new_serial(), server: owner }
  @entry_links.push(edit @tasks[owner].entries, slot)
  @entry_at(slot)
}

// Ends a task, and turns away whoever is waiting at its entries. It's refused if the task is in a
// meeting or a forwarded caller is waiting for it, since that call would be left half served.
pub fn Kernel.finish(edit self, task: Task) fails Refusal {
  slot = @running_slot(task)
  if @tasks[slot].owes_reply() { fail :owes_reply }

  @close_entries(slot)
  @vacate(slot)
}

fn TaskRecord.owes_reply(self) -> Bool { @guest is not none or @forwarded_callers > 0 }

fn Kernel.close_entries(edit self, server: Slot) {
  while @entry_links.pop(edit @tasks[server].entries) is some(entry) {
    while @entries[entry].callers.first() is some(caller) {
      @dequeue(caller)
      @wake(caller, :turned_away)
    }

    @entries[entry].serial = no_serial
    @entry_links.push(edit @vacant_entries, entry)
  }
}

fn Kernel.vacate(edit self, slot: Slot) {
  @tasks[slot].state = :vacant
  @queue_links.push(edit @vacant_tasks, slot)
}

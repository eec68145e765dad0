// How tasks and their entries begin and end.

part of rendezvous

// Makes a task, which is running from the start.
pub fn Kernel.spawn(edit self) -> Task fails Refusal {
  slot = @queue_links.pop(edit @vacant_tasks) else fail :too_many_tasks
  @tasks[slot] = TaskRecord { serial: @new_serial(), state: :running }
  @task_at(slot)
}

pub fn Kernel.add_entry(edit self, server: Task) -> Entry fails Refusal {
  owner = @running_slot(server)
  slot = @entry_links.pop(edit @vacant_entries) else fail :too_many_entries
  @entries[slot] = EntryRecord { serial: @new_serial(), server: owner }
  @entry_links.push(edit @tasks[owner].entries, slot)
  @entry_at(slot)
}

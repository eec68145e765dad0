// The scene that most of the kernel's tests start from: a server with two entries, and three
// others.
import rendezvous { Cause, Entry, Kernel, Task }

pub data Shop { clerk: Task, buy: Entry, sell: Entry, ann: Task, bob: Task, cat: Task }

// A kernel that the shop's four tasks and two entries fill, unless it's given room to spare.
pub fn shop_kernel(spare_tasks: u32 = 0, spare_entries: u32 = 0) -> Kernel<Text> {
  Kernel(max_tasks: 4 + spare_tasks, max_entries: 2 + spare_entries)
}

pub fn open_shop(edit kernel: Kernel<Text>) -> Shop {
  clerk = kernel.spawn()
  Shop {
    clerk,
    buy: kernel.add_entry(clerk),
    sell: kernel.add_entry(clerk),
    ann: kernel.spawn(),
    bob: kernel.spawn(),
    cat: kernel.spawn(),
  }
}

// Collects all the events that are due.
pub fn events(edit kernel: Kernel<Text>) -> List<(Task, Cause<Text>)> {
  var all = List<(Task, Cause<Text>)>()
  while kernel.next() is some(event) { all.push((event.task, event.cause)) }
  all
}

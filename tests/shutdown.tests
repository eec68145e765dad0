import rendezvous { Entry, Kernel, Task }
import ./shop { events }

// Starts a server that offers to end at once.
fn idle_server(edit kernel: Kernel<Text>, parent: Task, is_open: Bool = true) -> (Task, Entry) {
  server = kernel.spawn(parent)
  entry = kernel.add_entry(server)
  kernel.select(server, [entry.when(is_open)], :offer_to_end)
  (server, entry)
}

test "servers end together once the parent and its other child have finished, in either order" {
  var kernel = Kernel<Text>(max_tasks: 4, max_entries: 2)
  parent = kernel.spawn()
  (first, _) = idle_server(edit kernel, parent)
  worker = kernel.spawn(parent)
  (second, _) = idle_server(edit kernel, parent)

  (early, late) = each((parent, worker), (worker, parent))
  kernel.finish(early)
  expect events(edit kernel) == []
  kernel.finish(late)
  expect events(edit kernel) == [(first, :shut_down(parent)), (second, :shut_down(parent))]
  expect kernel.spawn(parent) fails :not_running
  for _ in 0..4 { expect kernel.spawn() succeeds }
}

test "a call takes back a server's offer, until it offers again" {
  var kernel = Kernel<Text>(max_tasks: 4, max_entries: 2)
  parent = kernel.spawn()
  outsider = kernel.spawn()
  (first, entry) = idle_server(edit kernel, parent)
  (second, _) = idle_server(edit kernel, parent)
  kernel.call(outsider, entry, "")
  kernel.finish(parent)
  expect events(edit kernel) == [(first, :met(entry, outsider))]
  kernel.reply(first)
  expect events(edit kernel) == [(outsider, :served(""))]
  kernel.select(first, [entry.open()], :offer_to_end)
  expect events(edit kernel) == [(first, :shut_down(parent)), (second, :shut_down(parent))]
}

test "a finished child's child could still call, so the server waits for it" {
  var kernel = Kernel<Text>(max_tasks: 4, max_entries: 1)
  parent = kernel.spawn()
  (server, _) = idle_server(edit kernel, parent)
  child = kernel.spawn(parent)
  grandchild = kernel.spawn(child)
  kernel.finish(child)
  kernel.finish(parent)
  expect events(edit kernel) == []
  kernel.finish(grandchild)
  expect events(edit kernel) == [(server, :shut_down(parent))]
}

test "a server's own servers end after it does, and not while it only offers to" {
  var kernel = Kernel<Text>(max_tasks: 3, max_entries: 1)
  top = kernel.spawn()
  middle = kernel.spawn(top)
  (bottom, _) = idle_server(edit kernel, middle)
  kernel.select(middle, [], :offer_to_end)
  expect events(edit kernel) == []
  kernel.finish(top)
  expect events(edit kernel) == [(middle, :shut_down(top)), (bottom, :shut_down(middle))]
}

test "an outsider at a closed entry is turned away by a shutdown" {
  var kernel = Kernel<Text>(max_tasks: 3, max_entries: 1)
  parent = kernel.spawn()
  outsider = kernel.spawn()
  (server, entry) = idle_server(edit kernel, parent, is_open: false)
  kernel.call(outsider, entry, "tea", until: 5)
  kernel.finish(parent)
  expect events(edit kernel) == [(server, :shut_down(parent)), (outsider, :turned_away("tea"))]
}

test "a forwarded caller at a closed entry holds off a shutdown" {
  var kernel = Kernel<Text>(max_tasks: 4, max_entries: 2)
  parent = kernel.spawn()
  outsider = kernel.spawn()
  (front, door) = idle_server(edit kernel, parent)
  (_, closed) = idle_server(edit kernel, parent, is_open: false)
  kernel.call(outsider, door, "")
  _ = events(edit kernel)
  kernel.forward(front, closed)
  kernel.finish(front)
  kernel.finish(parent)
  expect events(edit kernel) == [] and kernel.waiting_at(closed) == 1
}

test "successors use up the records, which all come back when the last one finishes" {
  var kernel = Kernel<Text>(max_tasks: 3, max_entries: 0)
  var worker = kernel.spawn()
  for _ in 0..2 {
    successor = kernel.spawn(worker)
    kernel.finish(worker)
    worker = successor
  }

  expect kernel.spawn(worker) fails :too_many_tasks
  kernel.finish(worker)
  for _ in 0..3 { expect kernel.spawn() succeeds }
  expect kernel.spawn() fails :too_many_tasks
  expect events(edit kernel) == []
}

import rendezvous { Kernel }
import ./shop { Shop, events, open_shop, shop_kernel }

test "a call is withdrawn from the middle of a queue, and the others keep their order" {
  var kernel = shop_kernel()
  Shop { clerk, buy, ann, bob, cat, .. } = open_shop(edit kernel)
  kernel.call(ann, buy, "1")
  kernel.call(bob, buy, "2", until: 5)
  kernel.call(cat, buy, "3")
  kernel.cancel(bob)
  expect events(edit kernel) == [(bob, :cancelled("2"))]
  expect kernel.waiting_at(buy) == 2 and kernel.next_deadline() is none

  for (caller, value) in [(ann, "1"), (cat, "3")] {
    kernel.select(clerk, [buy.open()])
    expect events(edit kernel) == [(clerk, :met(buy, caller))]
    kernel.reply(clerk)
    expect events(edit kernel) == [(caller, :served(value))]
  }
}

test "a family is told in order, and only then are other callers turned away" {
  var kernel = Kernel<Text>(max_tasks: 7, max_entries: 1)
  parent = kernel.spawn()
  server = kernel.spawn(parent)
  worker = kernel.spawn(parent)
  grandchild = kernel.spawn(server)
  stranger = kernel.spawn()
  entry = kernel.add_entry(server)
  kernel.sleep(server, 9)
  kernel.call(stranger, entry, "1")
  kernel.call(worker, entry, "2")
  kernel.call(grandchild, entry, "3")
  kernel.cancel(parent)
  expect events(edit kernel) == [
    (server, :cancelled(none)),
    (grandchild, :cancelled("3")),
    (worker, :cancelled("2")),
    (stranger, :turned_away("1")),
  ]

  expect not kernel.is_callable(entry)

  // A child starts marked until its parent is told.
  early = kernel.spawn(parent)
  kernel.sleep(parent, 9)
  expect events(edit kernel) == [(parent, :cancelled(none))]
  kernel.sleep(early, 9)
  expect events(edit kernel) == [(early, :cancelled(none))]
  late = kernel.spawn(parent)
  kernel.sleep(late, 9)
  kernel.sleep(parent, 9)
  expect events(edit kernel) == []

  kernel.cancel(parent)
  expect events(edit kernel) == [(late, :cancelled(none))]
  kernel.advance(9)
  expect events(edit kernel) == [(parent, :woke)]
}

test "a call that's half served is completed before either side is told" {
  var kernel = shop_kernel()
  Shop { clerk, buy, sell, ann, bob, .. } = open_shop(edit kernel)
  kernel.call(ann, buy, "1", until: 5)
  kernel.select(clerk, [buy.open()])
  expect events(edit kernel) == [(clerk, :met(buy, ann))]
  kernel.forward(clerk, sell)
  kernel.call(bob, buy, "4")
  kernel.cancel(clerk)
  kernel.cancel(ann)
  expect events(edit kernel) == []

  kernel.select(clerk, [sell.open()])
  expect events(edit kernel) == [(clerk, :met(sell, ann))]
  kernel.sleep(clerk, 10)
  expect events(edit kernel) == []
  kernel.advance(10)
  expect events(edit kernel) == [(clerk, :woke)]
  kernel.value(clerk) = "7"
  kernel.reply(clerk)
  expect events(edit kernel) == [(ann, :served("7"))]

  kernel.select(clerk, [buy.open()])
  expect events(edit kernel) == [(clerk, :cancelled(none)), (bob, :turned_away("4"))]
  kernel.call(ann, buy, "8")
  expect events(edit kernel) == [(ann, :cancelled("8"))]
}

test "a task that's told holds off a group shutdown, and isn't part of one" {
  var kernel = Kernel<Text>(max_tasks: 3, max_entries: 0)
  parent = kernel.spawn()
  idler = kernel.spawn(parent)
  sleeper = kernel.spawn(parent)
  kernel.select(idler, [], :offer_to_end)
  kernel.sleep(sleeper, 9)
  kernel.finish(parent)
  if each(true, false) {
    kernel.cancel(sleeper)
    expect events(edit kernel) == [(sleeper, :cancelled(none))]
    kernel.finish(sleeper)
    expect events(edit kernel) == [(idler, :shut_down(parent))]
  } else {
    kernel.cancel(parent)
    expect events(edit kernel) == [(idler, :cancelled(none)), (sleeper, :cancelled(none))]
    for task in each([idler, sleeper], [sleeper, idler]) { kernel.finish(task) }
    expect events(edit kernel) == []
  }
}

test "an event that's waiting is delivered, and neither a mark nor a handle outlives its task" {
  var kernel = Kernel<Text>(max_tasks: 2, max_entries: 1)
  entry = kernel.add_entry(kernel.spawn())
  caller = kernel.spawn()
  kernel.call(caller, entry, "1", until: 5)
  kernel.advance(5)
  kernel.cancel(caller)
  expect events(edit kernel) == [(caller, :timed_out("1"))]
  kernel.finish(caller)

  heir = kernel.spawn()
  expect heir.slot == caller.slot
  kernel.cancel(caller)
  kernel.sleep(heir, 9)
  expect events(edit kernel) == []
  kernel.advance(9)
  expect events(edit kernel) == [(heir, :woke)]
}

test "a refused request tells nothing, and the next tells even though the other side is ready" {
  var kernel = shop_kernel()
  Shop { clerk, buy, ann, .. } = open_shop(edit kernel)
  kernel.select(clerk, [buy.open()])
  kernel.cancel(ann)
  expect kernel.select(ann, [buy.open()]) fails :not_own_entry
  expect kernel.select(ann, []) fails :no_open_entry
  expect events(edit kernel) == []

  kernel.call(ann, buy, "a")
  expect events(edit kernel) == [(ann, :cancelled("a"))]
  kernel.call(ann, buy, "b")
  expect events(edit kernel) == [(clerk, :met(buy, ann))]
}

test "a told task's entries are gone before its event is collected, but new ones stay" {
  var kernel = shop_kernel(spare_entries: 1)
  Shop { clerk, buy, ann, bob, .. } = open_shop(edit kernel)
  wrap = kernel.add_entry(bob)
  kernel.sleep(bob, 9)
  kernel.call(ann, buy, "a")
  kernel.select(clerk, [buy.open()])
  _ = events(edit kernel)
  kernel.cancel(bob)
  expect kernel.forward(clerk, wrap) fails :server_has_ended
  expect events(edit kernel) == [(bob, :cancelled(none))]

  tidy = kernel.add_entry(bob)
  kernel.cancel(bob)
  expect kernel.is_callable(tidy) and not kernel.is_callable(wrap)
}

test "a family that's cancelled again has its newcomers marked, however deep they are" {
  var kernel = Kernel<Text>(max_tasks: 5, max_entries: 0)
  p = kernel.spawn()
  a = kernel.spawn(p)
  b = kernel.spawn(a)
  for task in [p, a, b] { kernel.sleep(task, 9) }
  kernel.cancel(p)
  expect events(edit kernel)
    == [(p, :cancelled(none)), (a, :cancelled(none)), (b, :cancelled(none))]
  kernel.cancel(p)
  expect events(edit kernel) == []

  n = kernel.spawn(b)
  kernel.sleep(n, 9)
  kernel.finish(a)
  expect events(edit kernel) == []
  kernel.cancel(p)
  expect events(edit kernel) == [(n, :cancelled(none))]

  m = kernel.spawn(n)
  kernel.sleep(m, 9)
  expect events(edit kernel) == []
  kernel.cancel(b)
  expect events(edit kernel) == [(m, :cancelled(none))]
  kernel.cancel(p)
  expect events(edit kernel) == [] and kernel.next_deadline() is none
}

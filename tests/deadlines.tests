import rendezvous { Kernel }
import ./shop { Shop, events, open_shop, shop_kernel }

test "a call is withdrawn untouched at its deadline, and the others keep their places" {
  var kernel = shop_kernel()
  Shop { clerk, buy, ann, bob, cat, .. } = open_shop(edit kernel)
  kernel.call(ann, buy, "a")
  kernel.call(bob, buy, "b", until: 5)
  kernel.call(cat, buy, "c")
  kernel.advance(4)
  expect events(edit kernel) == [] and kernel.next_deadline() == 5
  kernel.advance(5)
  expect events(edit kernel) == [(bob, :timed_out("b"))]

  for caller in [ann, cat] {
    kernel.select(clerk, [buy.open()])
    expect events(edit kernel) == [(clerk, :met(buy, caller))]
  }
}

test "a call that's accepted in time is completed, though the server only hears of it later" {
  var kernel = shop_kernel()
  Shop { clerk, buy, ann, .. } = open_shop(edit kernel)
  kernel.call(ann, buy, "a", until: 5)
  kernel.select(clerk, [buy.open()])
  kernel.advance(Int.max_value())
  expect events(edit kernel) == [(clerk, :met(buy, ann))]
  kernel.reply(clerk)
  expect events(edit kernel) == [(ann, :served("a"))]
}

test "a call that can't wait is accepted only by a server that's already waiting" {
  var kernel = shop_kernel()
  Shop { clerk, buy, ann, .. } = open_shop(edit kernel)
  deadline = each(0, -1, Int.min_value())
  kernel.call(ann, buy, "a", until: deadline)
  kernel.select(clerk, [buy.open()])
  expect events(edit kernel) == [(ann, :timed_out("a"))]
  kernel.call(ann, buy, "a", until: deadline)
  expect events(edit kernel) == [(clerk, :met(buy, ann))]
}

test "a select that has given up accepts nobody" {
  var kernel = shop_kernel()
  Shop { clerk, buy, ann, .. } = open_shop(edit kernel)
  kernel.select(clerk, [buy.open()], :until(each(0, 3)))
  kernel.advance(3)
  kernel.call(ann, buy, "a")
  expect events(edit kernel) == [(clerk, :woke)]
}

test "a select that gets a caller forgets its deadline" {
  var kernel = shop_kernel()
  Shop { clerk, buy, ann, .. } = open_shop(edit kernel)
  kernel.select(clerk, [buy.open()], :until(3))
  kernel.call(ann, buy, "a")
  expect kernel.next_deadline() is none
}

test "waits end by deadline, and then in the order that they began" {
  var kernel = shop_kernel()
  Shop { buy, ann, bob, cat, .. } = open_shop(edit kernel)
  kernel.sleep(cat, 9)
  kernel.call(ann, buy, "a", until: 9)
  kernel.sleep(bob, 2)
  kernel.advance(10)
  expect events(edit kernel) == [(bob, :woke), (cat, :woke), (ann, :timed_out("a"))]
  expect kernel.advance(9) fails :time_ran_backward
}

test "a kernel with no room still keeps time" {
  var kernel = Kernel<Text>(max_tasks: 0, max_entries: 0)
  expect kernel.spawn() fails :too_many_tasks
  expect events(edit kernel) == [] and kernel.next_deadline() is none
  expect kernel.advance(5) succeeds
  expect kernel.advance(4) fails :time_ran_backward
}

test "the last tick is a deadline like any other" {
  var kernel = Kernel<Text>(max_tasks: 2, max_entries: 1)
  (server, caller, last) = (kernel.spawn(), kernel.spawn(), Int.max_value())
  entry = kernel.add_entry(server)
  kernel.sleep(server, last)
  kernel.call(caller, entry, "1", until: last)
  expect not kernel.interrupt(caller)
  expect kernel.interrupt(server)
  expect events(edit kernel) == [(server, :woke)] and kernel.next_deadline() == last
  kernel.advance(last - 1)
  expect events(edit kernel) == []
  kernel.advance(last)
  expect events(edit kernel) == [(caller, :timed_out("1"))] and kernel.next_deadline() is none
}

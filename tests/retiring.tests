import rendezvous { Kernel }
import ./shop { Shop, events, open_shop, shop_kernel }

test "a retired entry makes room for another, which its handle doesn't reach" {
  var kernel = Kernel<Text>(max_tasks: 3, max_entries: 1)
  server = kernel.spawn()
  heir = kernel.spawn()
  caller = kernel.spawn()
  first = kernel.add_entry(server)
  expect kernel.add_entry(server) fails :too_many_entries
  kernel.retire_entry(server, first)
  expect events(edit kernel) == []
  expect not kernel.is_callable(first)

  second = kernel.add_entry(heir)
  kernel.select(heir, [second.open()])
  expect events(edit kernel) == []
  kernel.call(caller, first, "1")
  expect events(edit kernel) == [(caller, :turned_away("1"))]
  kernel.call(caller, second, "2")
  expect events(edit kernel) == [(heir, :met(second, caller))]
  expect kernel.retire_entry(heir, first) fails :not_own_entry
  expect kernel.is_callable(second)
}

test "a retired entry's callers are turned away in order, and those at another stay" {
  var kernel = shop_kernel()
  Shop { clerk, buy, sell, ann, bob, cat } = open_shop(edit kernel)
  kernel.call(ann, buy, "1", until: 5)
  kernel.call(bob, sell, "2")
  kernel.call(cat, buy, "3")
  expect events(edit kernel) == []
  kernel.retire_entry(clerk, buy)
  expect events(edit kernel) == [(ann, :turned_away("1")), (cat, :turned_away("3"))]
  expect kernel.next_deadline() is none
  expect kernel.waiting_at(buy) == 0 and kernel.waiting_at(sell) == 1

  kernel.select(clerk, [sell.open()])
  expect events(edit kernel) == [(clerk, :met(sell, bob))]
  kernel.reply(clerk)
  expect events(edit kernel) == [(bob, :served("2"))]
}

test "only a running task can retire an entry, and only one that it still has" {
  var kernel = shop_kernel()
  Shop { clerk, buy, ann, bob, .. } = open_shop(edit kernel)
  kernel.call(ann, buy, "1")
  expect kernel.retire_entry(bob, buy) fails :not_own_entry
  expect kernel.retire_entry(ann, buy) fails :not_running
  kernel.sleep(clerk, 9)
  expect kernel.retire_entry(clerk, buy) fails :not_running
  expect events(edit kernel) == []
  expect kernel.waiting_at(buy) == 1

  kernel.advance(9)
  expect events(edit kernel) == [(clerk, :woke)]
  kernel.retire_entry(clerk, buy)
  expect events(edit kernel) == [(ann, :turned_away("1"))]
  expect kernel.retire_entry(clerk, buy) fails :not_own_entry
  expect kernel.select(clerk, [buy.when(false)], :until(20)) fails :not_own_entry
  expect events(edit kernel) == []
}

test "a marked server isn't told by retiring an entry" {
  var kernel = shop_kernel()
  Shop { clerk, buy, sell, ann, bob, .. } = open_shop(edit kernel)
  kernel.call(ann, buy, "1")
  kernel.call(bob, sell, "2")
  kernel.cancel(clerk)
  expect events(edit kernel) == []
  kernel.retire_entry(clerk, sell)
  expect events(edit kernel) == [(bob, :turned_away("2"))]
  kernel.sleep(clerk, 9)
  expect events(edit kernel) == [(clerk, :cancelled(none)), (ann, :turned_away("1"))]
  expect kernel.retire_entry(clerk, buy) fails :not_own_entry
  expect events(edit kernel) == []
}

test "an entry is retired from the middle of its server's, and the others keep their order" {
  var kernel = shop_kernel(spare_entries: 1)
  Shop { clerk, buy, sell, ann, bob, cat } = open_shop(edit kernel)
  wrap = kernel.add_entry(clerk)
  kernel.retire_entry(clerk, sell)
  mend = kernel.add_entry(clerk)
  kernel.call(ann, mend, "1")
  kernel.call(bob, wrap, "2")
  kernel.call(cat, buy, "3")
  expect events(edit kernel) == []
  kernel.finish(clerk)
  expect events(edit kernel)
    == [(cat, :turned_away("3")), (bob, :turned_away("2")), (ann, :turned_away("1"))]

  heir = kernel.spawn()
  for _ in 0..3 { expect kernel.add_entry(heir) succeeds }
  expect kernel.add_entry(heir) fails :too_many_entries
}

test "an entry can't be retired while a forwarded caller waits there, but another can" {
  var kernel = shop_kernel()
  Shop { clerk, buy, sell, ann, bob, cat } = open_shop(edit kernel)
  kernel.call(bob, sell, "b")
  kernel.call(ann, buy, "a")
  kernel.select(clerk, [buy.open()])
  expect events(edit kernel) == [(clerk, :met(buy, ann))]
  kernel.forward(clerk, sell)
  kernel.call(cat, sell, "c")
  expect kernel.retire_entry(clerk, sell) fails :owes_reply
  expect kernel.retire_entry(clerk, buy) succeeds
  expect events(edit kernel) == []
  expect kernel.waiting_at(sell) == 3

  for caller in [bob, ann] {
    expect kernel.retire_entry(clerk, sell) fails :owes_reply
    kernel.select(clerk, [sell.open()])
    expect events(edit kernel) == [(clerk, :met(sell, caller))]
  }

  kernel.retire_entry(clerk, sell)
  expect events(edit kernel) == [(cat, :turned_away("c"))]
  kernel.reply(clerk)
  kernel.reply(clerk)
  expect events(edit kernel) == [(ann, :served("a")), (bob, :served("b"))]
}

test "a meeting outlasts its entry, even once another server has that record" {
  var kernel = shop_kernel()
  Shop { clerk, buy, ann, bob, .. } = open_shop(edit kernel)
  kernel.call(ann, buy, "a")
  kernel.select(clerk, [buy.open()])
  expect events(edit kernel) == [(clerk, :met(buy, ann))]
  kernel.retire_entry(clerk, buy)
  wrap = kernel.add_entry(bob)
  expect wrap.slot == buy.slot
  expect kernel.reply(bob) fails :no_meeting
  expect kernel.finish(clerk) fails :owes_reply
  expect kernel.forward(clerk, buy) fails :server_has_ended
  expect kernel.caller(clerk) == ann
  kernel.value(clerk) += "!"

  if each(true, false) {
    kernel.finish(bob)
    kernel.reply(clerk)
  } else {
    kernel.select(bob, [wrap.open()])
    kernel.forward(clerk, wrap)
    expect events(edit kernel) == [(bob, :met(wrap, ann))]
    kernel.reply(bob)
  }

  expect events(edit kernel) == [(ann, :served("a!"))]
  expect kernel.finish(clerk) succeeds
}

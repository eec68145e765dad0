import ./shop { Shop, events, open_shop, shop_kernel }

test "callers of a finished server get their values back" {
  var kernel = shop_kernel()
  Shop { clerk, buy, sell, ann, bob, cat } = open_shop(edit kernel)
  kernel.call(ann, buy, "a", until: 5)
  kernel.call(bob, sell, "b")
  kernel.finish(clerk)
  kernel.call(cat, buy, "c")
  kernel.advance(5)
  expect events(edit kernel)
    == [(ann, :turned_away("a")), (bob, :turned_away("b")), (cat, :turned_away("c"))]
}

test "a server can't finish while it has a call that's half served" {
  var kernel = shop_kernel()
  Shop { clerk, buy, sell, ann, .. } = open_shop(edit kernel)
  kernel.call(ann, buy, "a")
  kernel.select(clerk, [buy.open()])
  _ = events(edit kernel)
  expect kernel.finish(clerk) fails :owes_reply
  kernel.forward(clerk, sell)
  expect kernel.finish(clerk) fails :owes_reply

  kernel.select(clerk, [sell.open()])
  _ = events(edit kernel)
  kernel.reply(clerk)
  expect kernel.finish(clerk) succeeds
}

test "a call can't be forwarded to a finished server, so its own server keeps it" {
  var kernel = shop_kernel(spare_entries: 1)
  Shop { clerk, buy, ann, bob, .. } = open_shop(edit kernel)
  wrap = kernel.add_entry(bob)
  kernel.finish(bob)
  kernel.call(ann, buy, "a")
  kernel.select(clerk, [buy.open()])
  _ = events(edit kernel)
  expect kernel.forward(clerk, wrap) fails :server_has_ended
  kernel.reply(clerk)
  expect events(edit kernel) == [(ann, :served("a"))]
}

test "records are reused, and an old handle doesn't reach the new owner" {
  var kernel = shop_kernel()
  Shop { clerk, buy, ann, bob, .. } = open_shop(edit kernel)
  kernel.finish(clerk)
  baker = kernel.spawn()
  bake = kernel.add_entry(baker)
  expect baker.slot == clerk.slot and bake.slot == buy.slot
  expect kernel.finish(clerk) fails :not_running
  expect kernel.select(baker, [buy.open()]) fails :not_own_entry

  kernel.call(bob, bake, "b")
  kernel.call(ann, buy, "a")
  expect events(edit kernel) == [(ann, :turned_away("a"))]
  expect kernel.waiting_at(buy) == 0 and not kernel.is_callable(buy)
}

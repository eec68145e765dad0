import ./shop { Shop, events, open_shop, shop_kernel }

test "another server can complete a call, and sees the first one's work" {
  var kernel = shop_kernel(spare_entries: 1)
  Shop { clerk, buy, ann, bob, .. } = open_shop(edit kernel)
  wrap = kernel.add_entry(bob)
  kernel.select(bob, [wrap.open()])
  kernel.select(clerk, [buy.open()])
  kernel.call(ann, buy, "tea")
  expect events(edit kernel) == [(clerk, :met(buy, ann))]

  kernel.value(clerk) += ", weighed"
  kernel.forward(clerk, wrap)
  expect events(edit kernel) == [(bob, :met(wrap, ann))]
  expect kernel.forward(clerk, wrap) fails :no_meeting

  kernel.value(bob) += ", wrapped"
  kernel.reply(bob)
  expect events(edit kernel) == [(ann, :served("tea, weighed, wrapped"))]
}

test "a forwarded caller goes behind those who are already at the entry" {
  var kernel = shop_kernel()
  Shop { clerk, buy, sell, ann, bob, cat } = open_shop(edit kernel)
  target = each(buy, sell)
  kernel.select(clerk, [buy.open()])
  kernel.call(ann, buy, "")
  kernel.call(bob, target, "")
  _ = events(edit kernel)
  kernel.forward(clerk, target)
  kernel.call(cat, target, "")
  for caller in [bob, ann, cat] {
    kernel.select(clerk, [target.open()])
    expect events(edit kernel) == [(clerk, :met(target, caller))]
  }
}

test "a forwarded call doesn't time out" {
  var kernel = shop_kernel()
  Shop { clerk, buy, sell, ann, .. } = open_shop(edit kernel)
  kernel.call(ann, buy, "tea", until: 5)
  kernel.select(clerk, [buy.open()])
  _ = events(edit kernel)
  kernel.forward(clerk, sell)
  kernel.advance(100)
  expect events(edit kernel) == [] and kernel.waiting_at(sell) == 1
}

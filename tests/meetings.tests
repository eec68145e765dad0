import rendezvous { Kernel }
import ./shop { Shop, events, open_shop, shop_kernel }

test "a caller and a server meet, whichever comes first" {
  var kernel = shop_kernel()
  Shop { clerk, buy, ann, .. } = open_shop(edit kernel)
  if each(true, false) {
    kernel.call(ann, buy, "tea")
    expect events(edit kernel) == []
    kernel.select(clerk, [buy.open()])
  } else {
    kernel.select(clerk, [buy.open()])
    expect events(edit kernel) == []
    kernel.call(ann, buy, "tea")
  }

  expect events(edit kernel) == [(clerk, :met(buy, ann))]
  kernel.value(clerk) += ", wrapped"
  kernel.reply(clerk)
  expect events(edit kernel) == [(ann, :served("tea, wrapped"))]
}

test "callers are accepted in the order of their arrival, across the open entries" {
  var kernel = shop_kernel()
  Shop { clerk, buy, sell, ann, bob, cat } = open_shop(edit kernel)
  arrivals = [(cat, each(buy, sell)), (ann, each(buy, sell)), (bob, each(buy, sell))]
  for (caller, entry) in arrivals { kernel.call(caller, entry, "") }
  for (caller, entry) in arrivals {
    kernel.select(clerk, [buy.open(), sell.open()])
    expect events(edit kernel) == [(clerk, :met(entry, caller))]
    kernel.reply(clerk)
    expect events(edit kernel) == [(caller, :served(""))]
  }
}

test "nobody is accepted at a closed entry, even if it was open in the select before" {
  var kernel = shop_kernel()
  Shop { clerk, buy, sell, ann, bob, cat } = open_shop(edit kernel)
  kernel.select(clerk, [buy.open(), sell.open()])
  kernel.call(ann, sell, "")
  kernel.call(bob, buy, "")
  expect events(edit kernel) == [(clerk, :met(sell, ann))]

  kernel.select(clerk, [buy.when(false), sell.open()])
  kernel.call(cat, buy, "")
  expect events(edit kernel) == []
  expect kernel.waiting_at(buy) == 2
}

test "an entry that's in several arms is open if any of them is" {
  var kernel = Kernel<Text>(max_tasks: 2, max_entries: 1)
  (server, caller) = (kernel.spawn(), kernel.spawn())
  entry = kernel.add_entry(server)
  kernel.select(server, [entry.when(false), entry.open(), entry.when(false)])
  kernel.call(caller, entry, "1")
  expect events(edit kernel) == [(server, :met(entry, caller))]
  expect kernel.call(caller, entry, "2") fails :not_running
  kernel.reply(server)
  expect events(edit kernel) == [(caller, :served("1"))] and kernel.waiting_at(entry) == 0
}

test "meetings nest, and the innermost ends first" {
  var kernel = shop_kernel()
  Shop { clerk, buy, sell, ann, bob, .. } = open_shop(edit kernel)
  kernel.call(ann, buy, "coin")
  kernel.call(bob, sell, "tea")
  for entry in [buy, sell] {
    kernel.select(clerk, [entry.open()])
    _ = kernel.next()
  }

  goods = replace(edit kernel.value(clerk), "receipt")
  kernel.reply(clerk)
  expect kernel.caller(clerk) == ann and kernel.value(clerk) == "coin"
  kernel.value(clerk) = goods
  kernel.reply(clerk)
  expect events(edit kernel) == [(bob, :served("receipt")), (ann, :served("tea"))]
}

test "a request that makes no sense is refused" {
  var kernel = shop_kernel()
  Shop { clerk, buy, ann, bob, .. } = open_shop(edit kernel)
  expect kernel.spawn() fails :too_many_tasks
  expect kernel.add_entry(clerk) fails :too_many_entries
  expect kernel.select(bob, [buy.when(each(true, false))]) fails :not_own_entry
  expect kernel.select(clerk, [buy.when(false)]) fails :no_open_entry
  expect kernel.reply(clerk) fails :no_meeting

  kernel.call(ann, buy, "tea")
  expect kernel.value(clerk) fails :no_meeting
  expect kernel.call(ann, buy, "more tea") fails :not_running
}

test "an interrupted server accepts nobody on its old conditions" {
  var kernel = shop_kernel()
  Shop { clerk, buy, ann, .. } = open_shop(edit kernel)
  kernel.select(clerk, [buy.open()], each(:wait, :until(5), :offer_to_end))
  expect kernel.interrupt(clerk)
  kernel.call(ann, buy, "tea")
  expect not kernel.interrupt(clerk) and not kernel.interrupt(ann)
  kernel.advance(5)
  expect events(edit kernel) == [(clerk, :woke)]
}

unique type Voucher { code: Text }

test "a value that can't be copied makes the round trip" {
  var kernel = Kernel<Voucher>(max_tasks: 2, max_entries: 1)
  server = kernel.spawn()
  entry = kernel.add_entry(server)
  kernel.call(kernel.spawn(), entry, Voucher { code: "A" })
  kernel.select(server, [entry.open()])
  _ = kernel.next()
  kernel.value(server).code += "1"
  kernel.reply(server)
  expect kernel.next() is some(event) and event.cause is :served(voucher) and voucher.code == "A1"
}

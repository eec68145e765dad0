// What a refused task is told, in words.
import rendezvous { Refusal }
import ../script { Accept, Call, Script, run }
import ./shop { Shop, events, open_shop, shop_kernel }

const half_served =
  "a task can't finish, or retire an entry, if that would leave a call half served"

const gone_or_foreign = "the entry has gone, or is another task's"
const nowhere_to_forward = "a call can't be forwarded to an entry that has gone"

fn reason(request: fn() fails Refusal) -> Text {
  request() catch refusal { return "{refusal}" }
  "granted"
}

test "a server that retires its entries is given the right reasons" {
  var kernel = shop_kernel()
  Shop { clerk, buy, sell, ann, .. } = open_shop(edit kernel)
  kernel.call(ann, sell, "1")
  kernel.select(clerk, [sell.open()])
  expect events(edit kernel) == [(clerk, :met(sell, ann))]
  kernel.forward(clerk, buy)
  expect reason(() => kernel.retire_entry(clerk, buy)) == half_served
  expect reason(() => kernel.finish(clerk)) == half_served

  kernel.retire_entry(clerk, sell)
  expect reason(() => kernel.retire_entry(clerk, sell)) == gone_or_foreign
  expect events(edit kernel) == []

  kernel.select(clerk, [buy.open()])
  expect events(edit kernel) == [(clerk, :met(buy, ann))]
  expect reason(() => kernel.forward(clerk, sell)) == nowhere_to_forward
}

test "a script's report gives the kernel's reason" {
  box = Script {
    name: "box",
    entries: ["a", "b"],
    steps: [:select([Accept { entry: "a", body: [:forward("box.b")] }], :wait)],
  }

  report = run(Script { name: "main", steps: [:call(Call { to: "box.a" })], children: [box] })
  expect "{report.ending}" == "box: {half_served}"
}

// Each way that an entry can be of no use to a server.
type Loss = retired | record_reused | server_finished | server_told | server_shut_down | foreign

// Each request that's refused for its entry.
type Use = select | retire | forward

test "however an entry was lost, each request that names it says so" {
  var kernel = shop_kernel(spare_tasks: 1, spare_entries: 1)
  Shop { clerk, buy, sell, ann, bob, .. } = open_shop(edit kernel)
  kernel.call(ann, buy, "1")
  kernel.select(clerk, [buy.open()])
  _ = events(edit kernel)

  (loss, use) = (each(Loss.all), each(Use.all))
  other = kernel.spawn(bob)
  theirs = kernel.add_entry(other)
  match loss {
    :retired | :record_reused => kernel.retire_entry(clerk, sell)
    :server_finished => kernel.finish(other)
    :server_told => {
      kernel.sleep(other, 9)
      kernel.cancel(other)
    }
    :server_shut_down => {
      kernel.select(other, [], :offer_to_end)
      kernel.finish(bob)
    }
    :foreign => {}
  }

  if loss == :record_reused { expect kernel.add_entry(clerk).slot == sell.slot }
  entry = if loss is :retired | :record_reused { sell } else { theirs }
  match use {
    :select => expect reason(() => kernel.select(clerk, [entry.open()])) == gone_or_foreign
    :retire => expect reason(() => kernel.retire_entry(clerk, entry)) == gone_or_foreign
    :forward => expect reason(() => kernel.forward(clerk, entry))
      == if loss == :foreign { "granted" } else { nowhere_to_forward }
  }
}

test "wherever a call is half served, each request that would strand it says so" {
  var kernel = shop_kernel()
  Shop { clerk, buy, sell, ann, .. } = open_shop(edit kernel)
  kernel.call(ann, buy, "1")
  kernel.select(clerk, [buy.open()])
  _ = events(edit kernel)
  if each(none, some(buy), some(sell)) is some(entry) {
    kernel.forward(clerk, entry)
    expect reason(() => kernel.retire_entry(clerk, entry)) == half_served
  }

  expect reason(() => kernel.finish(clerk)) == half_served
}

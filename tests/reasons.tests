// What a refused task is told, in words.
import rendezvous { Kernel, Refusal }
import ../script { Accept, Call, Script, run }
import ./shop { Shop, events, open_shop }

const half_served =
  "a task can't finish, or retire an entry, if that would leave a call half served"

const gone_or_foreign = "the entry has gone, or is another task's"
const nowhere_to_forward = "a call can't be forwarded to an entry that has gone"

fn reason(request: fn() fails Refusal) -> Text {
  request() catch refusal { return "{refusal}" }
  "granted"
}

test "a server that retires its entries is given the right reasons" {
  var kernel = Kernel<Text>(4, 2)
  Shop { clerk, buy, sell, ann, .. } = open_shop(edit kernel)
  kernel.call(ann, sell, "1")
  kernel.select(clerk, [sell.open()])
  expect events(edit kernel) == [(clerk, :met(sell, ann))]
  kernel.forward(clerk, buy)
  expect reason(() => kernel.retire_entry(clerk, buy)) == half_served
  expect reason(() => kernel.finish(clerk)) == half_served

  kernel.retire_entry(clerk, sell)
  expect reason(() => kernel.retire_entry(clerk, sell)) == gone_or_foreign
  expect events(edit kernel) == []

  kernel.select(clerk, [buy.open()])
  expect events(edit kernel) == [(clerk, :met(buy, ann))]
  expect reason(() => kernel.forward(clerk, sell)) == nowhere_to_forward
}

test "a script's report gives the kernel's reason" {
  box = Script {
    name: "box",
    entries: ["a", "b"],
    steps: [:select([Accept { entry: "a", body: [:forward("box.b")] }], :wait)],
  }

  report = run(Script { name: "main", steps: [:call(Call { to: "box.a" })], children: [box] })
  expect "{report.ending}" == "box: {half_served}"
}

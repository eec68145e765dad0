// A bakery, as scripted tasks. The counter sells loaves while it has some, and forwards orders for
// cakes to the kitchen. Nobody tells the two servers to stop.
import ../script { Accept, Amount, Call, Script, Step }

// Accepts calls until nobody could call again.
fn serve(take accepts: List<Accept>) -> List<Step> {
  [:repeat_while(:always, [:select(accepts, :offer_to_end)])]
}

fn counter() -> Script {
  loaves: Amount = :variable("loaves")
  stock = Accept { entry: "stock", body: [:set("loaves", :sum(loaves, :value))] }
  cake = Accept { entry: "cake", body: [:forward("kitchen.bake")] }
  loaf = Accept {
    entry: "loaf",
    when: :less(:number(0), loaves),
    body: [:set("loaves", :difference(loaves, :number(1))), :answer(:number(1))],
  }

  Script {
    name: "counter",
    entries: ["stock", "cake", "loaf"],
    variables: [("loaves", 0)],
    steps: serve([stock, cake, loaf]),
  }
}

fn kitchen() -> Script {
  bake = Accept { entry: "bake", body: [:sleep(30), :answer(:number(1))] }
  Script { name: "kitchen", entries: ["bake"], steps: serve([bake]) }
}

fn visitor(name: Str, arrives: Size, take call: Call) -> Script {
  Script { name, steps: [:sleep(arrives), :call(call)] }
}

fn main() {
  children: List<Script> = [
    counter(),
    kitchen(),
    visitor("ann", 1, Call { to: "counter.loaf", timeout: 5 }),
    visitor("bob", 2, Call { to: "counter.loaf" }),
    visitor("cat", 3, Call { to: "counter.cake", timeout: 5 }),
    visitor("van", 10, Call { to: "counter.stock", send: :number(12) }),
  ]

  report = script.run(Script { name: "bakery", children })
  for (tick, happening) in report.history { Console.print("{tick.zero_pad(2)} {happening}") }
  Console.print("{report.ending}")
}

// Scripts that are nested too deeply to be read by recursion.
import ../script { Accept, Call, Script, run }

test "a call is forwarded down a long line of descendants, who then all end" {
  set_time_limit(120s)
  depth = 300_000
  var line = stage(depth, Accept { entry: "in", body: [:answer(:number(7))] })
  for number in reverse 1..depth {
    var above = stage(number, Accept { entry: "in", body: [:forward("t{number + 1}.in")] })
    above.children.push(line)
    line = above
  }

  report = run(Script { name: "main", steps: [:call(Call { to: "t1.in" })], children: [line] })
  expect report.history.has((0, :served("main", 7))) and report.ending == :all_ended
}

fn stage(number: Int, take accept: Accept) -> Script {
  Script {
    name: "t{number}",
    entries: ["in"],
    steps: [:repeat_while(:always, [:select([accept], :offer_to_end)])],
  }
}

// What counts toward a run's max_steps.
import ../script { Accept, Call, Script, Step, run }
import ./scripting { lines, serve }

fn alone(take steps: List<Step>, max_steps: Size) -> List<Text> {
  lines(run(Script { name: "m", steps }, max_steps))
}

const ended = "every task has ended"
const stopped = "the run reached its max_steps"

test alone {
  [], 0                                    => ["0 m finishes", ended]
  [:sleep(1)], 0                           => [stopped]
  [:sleep(1)], 1                           => ["1 m finishes", ended]
  [:repeat(5, [:sleep(1)])], 10            => [stopped]
  [:repeat(5, [:sleep(1)])], 11            => ["5 m finishes", ended]
  [:repeat(5, [])], 5                      => [stopped]
  [:repeat(5, [])], 6                      => ["0 m finishes", ended]
  [:repeat_while(:always, [])], 1_000      => [stopped]
  [:repeat_while(:unless(:always), [])], 1 => ["0 m finishes", ended]
  [:cancel("m"), :cancel("m")], 1          => ["0 m cancels m", stopped]
}

test "the first example in README.md takes seven steps" {
  double = Accept { entry: "double", body: [:answer(:sum(:value, :value))] }
  server = Script { name: "server", entries: ["double"], steps: [serve([double])] }
  call = Call { to: "server.double", send: :number(21), timeout: 5 }
  root = Script { name: "main", steps: [:call(call)], children: [server] }
  served: List<Text> = ["0 server.double accepts main with 21", "0 main is served with 42"]
  expect lines(run(root, max_steps: 6)) == served + [stopped]
  expect lines(run(root, max_steps: 7))
    == served + ["0 main finishes", "0 main's servers end together: server", ended]
}

test "a step that's answered by a cancel counts, and so does cleanup" {
  root = Script { name: "m", steps: [:cancel("m"), :sleep(9), :sleep(9)], cleanup: [:sleep(1)] }
  told: List<Text> = ["0 m cancels m", "0 m is cancelled"]
  expect lines(run(root, max_steps: 2)) == told + [stopped]
  expect lines(run(root, max_steps: 3)) == told + ["1 m finishes", ended]
}

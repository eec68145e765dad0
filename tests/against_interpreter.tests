// Runs random scripts, which have every kind of step, and compares each report with the plain
// interpreter's.
import random { Rng }
import ../script { Accept, Amount, Call, Condition, Otherwise, Script, Step, run }
import ./interpreter { interpret }
import ./scripting { serve }

const tasks = 5
const entries: List<Text> = ["a", "b"]
const variables: List<Text> = ["x", "y"]

// The depth is the number of steps around this place.
type Place { task: Int, depth: Int = 0, is_in_accept: Bool = false, is_cleanup: Bool = false }

type Author { rng: Rng, may_cancel: Bool, may_spin: Bool = false, parents: List<Int?> = [none] }

test "a script does just what the plain interpreter does" (seed: u64) {
  set_time_limit(120s)
  var author = Author { rng: random.new(seed), may_cancel: each(false, true) }
  author.choose_parents()
  for _ in 0..4 {
    root = author.script(0)
    expect run(root, max_steps: 600) == interpret(root, max_steps: 600)
  }
}

test "a run stops just where the plain interpreter does, even in an endless loop" (seed: u64) {
  set_time_limit(120s)
  var author = Author { rng: random.new(seed), may_cancel: true, may_spin: each(false, true) }
  author.choose_parents()
  root = author.script(0)
  for _ in 0..4 {
    max_steps = Size(author.rng.below(100))
    expect run(root, max_steps) == interpret(root, max_steps)
  }
}

fn Author.choose_parents(edit self) {
  for task in 1..tasks { @parents.push(@rng.below(task)) }
}

fn Author.script(edit self, task: Int) -> Script {
  place = Place { task }
  var script = Script {
    name: "t{task}",
    entries,
    variables: [("x", task), ("y", 2)],
    steps: @steps(place),
    cleanup: @steps(Place { task, depth: 1, is_cleanup: true }),
  }

  if task > 0 and @rng.chance(0.7) { script.steps.push(serve(@accepts(place))) }

  for child in 1..tasks {
    if @parents[child] == task { script.children.push(@script(child)) }
  }

  script
}

fn Author.steps(edit self, around: Place) -> List<Step> {
  var steps = List<Step>()
  for _ in 0..@rng.below([6, 3, 3, 2, 1][around.depth]) {
    steps.push(@step(Place { ..around, depth: around.depth + 1 }))
  }

  steps
}

fn Author.step(edit self, place: Place) -> Step {
  if @may_cancel and @rng.chance(0.1) { return :cancel("t{@rng.below(tasks)}") }
  if @may_spin and @rng.chance(0.1) { return :repeat_while(:always, @steps(place)) }

  to = "t{(place.task + 1 + @rng.below(tasks - 1)) % tasks}.{entries[@rng.below(2)]}"
  variable = variables[@rng.below(2)]
  ticks = Size(@rng.below(4))
  match @rng.below(14) {
    0..=2 if place.is_in_accept => :forward(to)
    3..=4 if place.is_in_accept => :answer(@amount(place))
    5 => :set(variable, @amount(place))
    6 => :sleep(ticks)
    7 => :branch(@condition(place), @steps(place), @steps(place))
    8 => :repeat(ticks, @steps(place))
    9 => :repeat_while(
      :less(:variable(variable), :number(4)),
      @steps(place) + [:set(variable, :sum(:variable(variable), :number(2)))],
    )
    10..=11 if not place.is_cleanup => {
      otherwise: Otherwise = if @rng.chance(0.9) { :timeout(ticks, @steps(place)) } else { :wait }
      :select(@accepts(place), otherwise)
    }
    else => :call(Call {
      to,
      send: @amount(place),
      into: if @rng.chance(0.7) { variable } else { none },
      timeout: if @rng.chance(0.9) { ticks } else { none },
      otherwise: @steps(place),
    })
  }
}

// One entry often has several of them.
fn Author.accepts(edit self, place: Place) -> List<Accept> {
  var accepts = List<Accept>()
  for _ in 0..=@rng.below(4) {
    accepts.push(Accept {
      entry: entries[@rng.below(2)],
      when: if @rng.chance(0.6) { :always } else { @condition(place) },
      body: @steps(Place { ..place, is_in_accept: true }),
    })
  }

  accepts
}

// A sum only adds a small number, so nothing overflows.
fn Author.amount(edit self, place: Place) -> Amount {
  number: Amount = :number(@rng.below(5))
  match @rng.below(6) {
    0 => number
    1 => :sum(@amount(place), number)
    2 => :difference(number, @amount(place))
    3 if place.is_in_accept => :value
    else => :variable(variables[@rng.below(2)])
  }
}

fn Author.condition(edit self, place: Place) -> Condition {
  match @rng.below(8) {
    0 => :unless(@condition(place))
    1 => :both(@condition(place), @condition(place))
    2 => :either(@condition(place), @condition(place))
    3 => :equal(@amount(place), @amount(place))
    else => :less(@amount(place), @amount(place))
  }
}

// Runs random scripts, and reads each history for a breach of the rules in NOTES.md. Unlike the
// model, this knows nothing of how the kernel decides.
import random { Rng }
import ../script { Accept, Call, Happening, Otherwise, Script, Step, run }
import ./scripting { serve }

// Task t0 is the root, and each other task's parent is given here.
const parents: [Int?; 6] = [none, 0, 0, 0, 1, 1]

// Entry c's condition never holds.
const entries: List<Text> = ["a", "b", "c"]

fn random_script(edit rng: Rng, task: Int) -> Script {
  var script = Script { name: "t{task}", entries, steps: random_steps(edit rng, 0) }
  if task > 0 and rng.chance(0.7) { script.steps.push(serve(random_accepts(edit rng, 0))) }

  for child, parent in parents {
    if parent == task { script.children.push(random_script(edit rng, child)) }
  }

  script
}

// Has some tasks cancel others at any point, even in an accept, and gives each some cleanup.
fn add_cancels(edit rng: Rng, edit script: Script) {
  add_cancel_steps(edit rng, edit script.steps)
  script.cleanup = random_steps(edit rng, 0).filter(step => step is not :select(_, _))
  for edit child in script.children { add_cancels(edit rng, edit child) }
}

fn add_cancel_steps(edit rng: Rng, edit steps: List<Step>) {
  for edit step in steps {
    if edit step is :repeat_while(_, body) { add_cancel_steps(edit rng, edit body) }
    if edit step is :select(accepts, _) {
      for edit accept in accepts { add_cancel_steps(edit rng, edit accept.body) }
    }
  }

  if rng.chance(0.15) {
    steps.insert(rng.below(steps.size + 1), :cancel("t{rng.below(parents.size)}"))
  }
}

// The depth is the number of accepts around the steps.
fn random_steps(edit rng: Rng, depth: Int) -> List<Step> {
  var steps = List<Step>()
  for _ in 0..rng.below(if depth == 0 { 5 } else { 2 }) {
    to = "t{rng.below(parents.size)}.{entries[rng.below(3)]}"
    ticks = Size(rng.below(4))
    steps.push(match rng.below(8) {
      0..=3 if depth > 0 => :forward(to)
      4 if depth < 2 => :select(random_accepts(edit rng, depth), :timeout(ticks, []))
      5 => :sleep(ticks)
      else => :call(Call { to, timeout: if rng.chance(0.9) { ticks } else { none } })
    })
  }

  steps
}

fn random_accepts(edit rng: Rng, depth: Int) -> List<Accept> {
  var accepts = List<Accept>()
  for entry in entries {
    body: List<Step> = if rng.chance(0.5) { random_steps(edit rng, depth + 1) } else { [] }
    accepts.push(Accept {
      entry,
      when: if entry == "c" { :unless(:always) } else { :always },
      body,
    })
  }

  accepts
}

type Audit {
  // The callers whose calls have been accepted and not yet served.
  touched: Set<Text> = Set(),
  // For each entry, the forwarded callers who are waiting there.
  forwarded: Map<Text, List<Text>> = Map(),
  // For each caller who's in a meeting, its server.
  hosts: Map<Text, Text> = Map(),
  ended: Set<Text> = Set(),
  marked: Set<Text> = Set(),
  told: Set<Text> = Set(),
}

fn Audit.read(edit self, happening: Happening) {
  match happening {
    :met(caller, entry, _) => {
      server = entry.cut('.').0
      expect not entry.ends_with(".c") and not @ended.has(server) and not @told.has(server)
      if @touched.has(caller) {
        expect @forwarded.get_or_insert(entry, []).remove(0) == caller
      }

      @touched.add(caller)
      @hosts[caller] = server
    }
    :forwarded(caller, to) => {
      expect not @told.has(to.cut('.').0) and @hosts.swap_remove(caller) is not none
      @forwarded.get_or_insert(to, []).push(caller)
    }
    :served(caller, _) => {
      expect @touched.swap_remove(caller) and @hosts.swap_remove(caller) is not none
    }
    :cancels(_, target) => @mark(target)
    :cancelled(task) => {
      expect @marked.has(task) and not @told.has(task) and not @ended.has(task)
      expect not @touched.has(task) and not @owes_reply(task)
      @told.add(task)
    }
    :timed_out(caller, _) | :turned_away(caller, _) => expect not @touched.has(caller)
    :finished(task) => @end(task)
    :shut_down(parent, servers) => {
      expect @ended.has(parent)
      for server in servers { @end(server) }
      for child, above in parents {
        if above is some(number) and "t{number}" == parent { expect @ended.has("t{child}") }
      }
    }
    :not_forwarded(_, _) | :select_timed_out(_) => {}
  }
}

fn Audit.end(edit self, task: Str) {
  expect not @ended.has(task) and not @owes_reply(task)
  @ended.add(task)
}

fn Audit.owes_reply(self, task: Str) -> Bool {
  @hosts.any((_, server) => server == task)
    or @forwarded.any((entry, callers) => not callers.is_empty() and entry.cut('.').0 == task)
}

fn Audit.mark(edit self, task: Str) {
  @marked.add(task)
  for child, above in parents {
    if above is some(number) and "t{number}" == task { @mark("t{child}") }
  }
}

test "no history breaks a rule" (seed: u64) {
  var rng = random.new(seed), audit = Audit {}
  var root = random_script(edit rng, 0)
  if each(false, true) { add_cancels(edit rng, edit root) }
  report = run(root, max_steps: 1000)
  expect report.history.map(pair => pair.0).is_sorted()
  for (_, happening) in report.history { audit.read(happening) }

  expect (report.ending == :all_ended) == (audit.ended.size == parents.size)
  if report.ending == :all_ended { expect audit.touched.is_empty() }
  if report.ending is :deadlock(stuck) {
    for task in stuck.filter(task => audit.marked.has(task) and not audit.told.has(task)) {
      expect audit.touched.has(task) or audit.owes_reply(task)
    }
  }
}

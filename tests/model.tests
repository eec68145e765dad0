// A plain version of the kernel, which shares no code with it. It has one list of calls, keeps no
// counts, reuses no ids, and works everything out by searching.

pub type Outcome =
  | met(entry: Int, caller: Int)
  | served(Int)
  | timed_out(Int)
  | turned_away(Int)
  | woke
  | shut_down(parent: Int)
  | cancelled(Int?)

pub type Phase = running | calling | selecting | has_news | ended

pub data ModelTask {
  parent: Int?,
  phase: Phase = :running,
  open: List<Int> = [],
  offers_to_end: Bool = false,
  is_marked: Bool = false,
  is_told: Bool = false,
}

pub data ModelCall { caller: Int, entry: Int, value: Int, is_touched: Bool = false }

pub data Model {
  now: Int = 0,
  tasks: List<ModelTask> = [],
  server_of: List<Int> = [],
  // The entries that were retired, or that their servers had when they were told of a cancellation.
  lost_entries: Set<Int> = Set(),
  // Each of these is oldest first.
  waiting: List<ModelCall> = [],
  meetings: List<ModelCall> = [],
  deadlines: List<(Int, Int)> = [],
  news: List<(Int, Outcome)> = [],
}

pub fn Model.spawn(edit self, parent: Int?) {
  is_marked = parent is some(id) and @tasks[id].is_marked and not @tasks[id].is_told
  @tasks.push(ModelTask { parent, is_marked })
}

pub fn Model.call(edit self, caller: Int, entry: Int, value: Int, until: Int?) {
  @tasks[caller].phase = :calling
  @waiting.push(ModelCall { caller, entry, value })
  if until is some(deadline) { @deadlines.push((caller, deadline)) }
  @tell_the_marked([caller])
  @turn_away_callers(@server_of[entry])
}

pub fn Model.select(edit self, server: Int, open: [Int], until: Int?, offers_to_end: Bool) {
  @tasks[server] = ModelTask { ..@tasks[server], phase: :selecting, open: copy open, offers_to_end }
  if until is some(deadline) { @deadlines.push((server, deadline)) }
  @tell_the_marked([server])
}

pub fn Model.cancel(edit self, top: Int) {
  members = @family_by_branch(top)
  for id in members { @tasks[id].is_marked = true }
  @tell_the_marked(members)
}

// Tells those of these tasks that may be told now, and then turns their callers away.
fn Model.tell_the_marked(edit self, ids: [Int]) {
  told = ids.filter(id => @is_due_to_be_told(id))
  for id in told {
    call = @waiting.find_where(call => call.caller == id)
    value: Int? = if call is some(at) { @withdraw(at) } else { none }
    @tell(id, :cancelled(value))
    @tasks[id].is_told = true
    for entry, server in @server_of {
      if server == id { @lost_entries.add(entry) }
    }
  }

  for id in told { @turn_away_callers(id) }
}

fn Model.is_due_to_be_told(self, id: Int) -> Bool {
  task = @tasks[id]
  is_in_untouched_call = @waiting.any(call => call.caller == id and not call.is_touched)
  task.is_marked
    and not task.is_told
    and (task.phase == :selecting or is_in_untouched_call)
    and not @has_touched_call(id)
}

pub fn Model.retire_entry(edit self, entry: Int) {
  @lost_entries.add(entry)
  @turn_away_callers(@server_of[entry])
}

pub fn Model.finish(edit self, task: Int) {
  @tasks[task].phase = :ended
  @turn_away_callers(task)
}

pub fn Model.next(edit self) -> (Int, Outcome)? {
  if @news.is_empty() { return none }
  (task, outcome) = @news.remove(0)
  if outcome is not :shut_down(_) { @tasks[task].phase = :running }
  (task, outcome)
}

pub fn Model.tell(edit self, task: Int, outcome: Outcome) {
  @tasks[task].phase = if outcome is :shut_down(_) { :ended } else { :has_news }
  @deadlines.retain(((owner, _)) => owner != task)
  @news.push((task, outcome))
}

pub fn Model.is_callable(self, entry: Int) -> Bool {
  @tasks[@server_of[entry]].phase != :ended and not @lost_entries.has(entry)
}

pub fn Model.is_own(self, entry: Int, server: Int) -> Bool {
  @server_of[entry] == server and @is_callable(entry)
}

pub fn Model.innermost_meeting(self, server: Int) -> Int? {
  @meetings.find_last_where(call => @server_of[call.entry] == server)
}

pub fn Model.has_touched_call(self, server: Int) -> Bool {
  (@waiting + @meetings).any(call => call.is_touched and @server_of[call.entry] == server)
}

// A task needs a record until it and its descendants have ended, and its last event is collected.
pub fn Model.records_in_use(self) -> Int {
  var count = 0
  for task in 0..@tasks.size {
    has_live_kin = @family(task).any(member => @tasks[member].phase != :ended)
    if has_live_kin or @news.any(((owner, _)) => owner == task) { count += 1 }
  }

  count
}

// Lets everything happen that can, after any request.
pub fn Model.apply_rules(edit self) {
  while @waiting.find_where(call => @is_welcome(call)) is some(at) {
    call = @waiting.remove(at)
    @deadlines.retain(((owner, _)) => owner != call.caller)
    @meetings.push(ModelCall { ..call, is_touched: true })
    @tell(@server_of[call.entry], :met(call.entry, call.caller))
  }

  for (task, deadline) in @deadlines.sorted_by(pair => pair.1) {
    if deadline > @now { break }
    match @waiting.find_where(call => call.caller == task) {
      some(at) => @tell(task, :timed_out(@withdraw(at)))
      none => @tell(task, :woke)
    }
  }

  for task in reverse 0..@tasks.size {
    if @tasks[task].phase == :ended and @family(task).all(member => @is_idle(member)) {
      @shut_down_family(task)
    }
  }

  // Nothing is left to tell, however a task came to be waiting or stopped being held back.
  for task in 0..@tasks.size { expect not @is_due_to_be_told(task) }
}

fn Model.is_welcome(self, call: ModelCall) -> Bool {
  server = @tasks[@server_of[call.entry]]
  server.phase == :selecting and server.open.has(call.entry)
}

fn Model.is_idle(self, id: Int) -> Bool {
  task = @tasks[id]
  task.phase == :ended
    or (task.phase == :selecting and task.offers_to_end and not @has_touched_call(id))
}

fn Model.children(self, parent: Int) -> List<Int> {
  var children = List<Int>()
  for id, task in @tasks {
    if task.parent == parent { children.push(id) }
  }

  children
}

// A task and its descendants, a generation at a time.
fn Model.family(self, top: Int) -> List<Int> {
  var members: List<Int> = [top], at = 0
  while at < members.size {
    members += @children(members[at])
    at += 1
  }

  members
}

// The same, with each child followed by its own descendants.
fn Model.family_by_branch(self, top: Int) -> List<Int> {
  var members: List<Int> = [top]
  for child in @children(top) { members += @family_by_branch(child) }
  members
}

fn Model.shut_down_family(edit self, top: Int) {
  for parent in @family(top) {
    @turn_away_callers(parent)
    for child in @children(parent) {
      if @tasks[child].phase != :ended { @tell(child, :shut_down(parent)) }
    }
  }
}

// Empties the queues of a server's entries that have gone.
fn Model.turn_away_callers(edit self, server: Int) {
  for entry in 0..@server_of.size {
    if @server_of[entry] != server or @is_callable(entry) { continue }
    while @waiting.find_where(call => call.entry == entry) is some(at) {
      caller = @waiting[at].caller
      @tell(caller, :turned_away(@withdraw(at)))
    }
  }
}

// Every call that ends without a reply comes through here, so this checks the first rule.
fn Model.withdraw(edit self, at: Int) -> Int {
  call = @waiting.remove(at)
  expect not call.is_touched
  call.value
}

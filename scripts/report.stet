// What a run returns.

part of script

// The history is in order, and has the tick at which each thing happened.
pub data Report { history: List<(Int, Happening)>, ending: Ending }

// Entries are named as "task.entry".
pub type Happening =
  | met(caller: Text, entry: Text, value: Int)
  | forwarded(caller: Text, to: Text)
  // The entry's task had ended or been cancelled, so the caller stayed where it was.
  | not_forwarded(caller: Text, to: Text)
  | served(caller: Text, value: Int)
  | timed_out(caller: Text, entry: Text)
  | turned_away(caller: Text, entry: Text)
  | select_timed_out(server: Text)
  | finished(task: Text)
  | shut_down(parent: Text, servers: List<Text>)
  | cancels(task: Text, target: Text)
  // The task was told, and goes on to its cleanup.
  | cancelled(task: Text)

pub type Ending =
  | all_ended
  // These tasks would wait forever.
  | deadlock(List<Text>)
  | out_of_steps
  // The kernel refused a task's step, which stops the run.
  | refused(task: Text, Refusal)
  // An amount or a deadline didn't fit in an Int.
  | overflow(task: Text)

Happening is Shown {
  fn text(self) -> Text {
    match self {
      :met(caller, entry, value) => "{entry} accepts {caller} with {value}"
      :forwarded(caller, to) => "{caller} is forwarded to {to}"
      :not_forwarded(caller, to) => "{caller} can't be forwarded to {to}, which has ended"
      :served(caller, value) => "{caller} is served with {value}"
      :timed_out(caller, entry) => "{caller} times out at {entry}"
      :turned_away(caller, entry) => "{caller} is turned away from {entry}"
      :select_timed_out(server) => "{server} stops waiting for a caller"
      :finished(task) => "{task} finishes"
      :shut_down(parent, servers) => "{parent}'s servers end together: {servers.join(", ")}"
      :cancels(task, target) => "{task} cancels {target}"
      :cancelled(task) => "{task} is cancelled"
    }
  }
}

Ending is Shown {
  fn text(self) -> Text {
    match self {
      :all_ended => "every task has ended"
      :deadlock(tasks) => "these tasks would wait forever: {tasks.join(", ")}"
      :out_of_steps => "the run reached its max_steps"
      :refused(task, refusal) => "{task}: {refusal}"
      :overflow(task) => "{task}: a number is out of range"
    }
  }
}

// How much of a script is left to read. Each loop that reads one makes one of these smaller, which
// proves that it ends. None of this is compiled.

part of script

spec fn tasks_in(script: Script) -> Int {
  claim result >= 1

  1 + script.children.sum(child => tasks_in(child))
}

// Counts a step and all that are inside it.
spec fn steps_in(step: Step) -> Int {
  claim result >= 1

  1 + match step {
    :call(call) => call.otherwise.sum(inner => steps_in(inner))
    :select(accepts, otherwise) => steps_in_accepts(accepts) + steps_in_fallback(otherwise)
    :branch(_, then, otherwise) =>
      then.sum(inner => steps_in(inner)) + otherwise.sum(inner => steps_in(inner))
    :repeat(_, body) | :repeat_while(_, body) => body.sum(inner => steps_in(inner))
    :set(_, _) | :answer(_) | :forward(_) | :sleep(_) | :cancel(_) => 0
  }
}

spec fn steps_in_accepts(accepts: [Accept]) -> Int {
  claim result >= 0

  accepts.sum(accept => accept.body.sum(step => steps_in(step)))
}

spec fn steps_in_fallback(otherwise: Otherwise) -> Int {
  claim result >= 0

  if otherwise is :timeout(_, then) { then.sum(step => steps_in(step)) } else { 0 }
}

spec fn steps_in_piece(piece: Piece) -> Int {
  claim result >= 0

  if piece is :steps(block, _) { block.sum(step => steps_in(step)) } else { 0 }
}

spec fn steps_left(pieces: [Piece]) -> Int { pieces.sum(piece => steps_in_piece(piece)) }

spec fn amount_size(amount: Amount) -> Int {
  claim result >= 1

  match amount {
    :number(_) | :variable(_) | :value => 1
    :sum(a, b) | :difference(a, b) => 1 + amount_size(a) + amount_size(b)
  }
}

spec fn condition_size(condition: Condition) -> Int {
  claim result >= 1

  match condition {
    :always => 1
    :less(a, b) | :equal(a, b) => 1 + amount_size(a) + amount_size(b)
    :unless(inner) => 1 + condition_size(inner)
    :both(a, b) | :either(a, b) => 1 + condition_size(a) + condition_size(b)
  }
}

spec fn term_size(term: Term) -> Int {
  match term {
    :amount(amount) => amount_size(amount)
    :condition(condition) => condition_size(condition)
  }
}

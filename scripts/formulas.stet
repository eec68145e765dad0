// Amounts and conditions in postfix form, which is worked out without recursion.

part of script

type Formula = List<Operation>

// Each operation takes its operands off a stack, and leaves its answer there. A condition's answer
// is 1 if it holds, and otherwise 0.
type Operation = number(Int) | variable(Text) | value | unless | binary(Operator)

type Operator = sum | difference | less | equal | both | either

type Term = amount(read Amount) | condition(read Condition)

fn flatten(whole: Term) -> Formula {
  // The formula is written backward, so an operator comes first, and then its right operand.
  var formula = Formula(), to_do: List<Term> = [whole]
  while to_do.pop() is some(term) {
    decreases to_do.sum(each => term_size(each))

    (operation, operands): (Operation, List<Term>) = match term {
      :amount(:number(number)) => (:number(number), [])
      :amount(:variable(name)) => (:variable(name), [])
      :amount(:value) => (:value, [])
      :amount(:sum(a, b)) => (:binary(:sum), [:amount(a), :amount(b)])
      :amount(:difference(a, b)) => (:binary(:difference), [:amount(a), :amount(b)])
      :condition(:always) => (:number(1), [])
      :condition(:less(a, b)) => (:binary(:less), [:amount(a), :amount(b)])
      :condition(:equal(a, b)) => (:binary(:equal), [:amount(a), :amount(b)])
      :condition(:unless(inner)) => (:unless, [:condition(inner)])
      :condition(:both(a, b)) => (:binary(:both), [:condition(a), :condition(b)])
      :condition(:either(a, b)) => (:binary(:either), [:condition(a), :condition(b)])
    }

    formula.push(operation)
    to_do.append(operands)
  }

  formula.reverse()
  formula
}

fn Machine.amount(self, formula: Formula, task: Int) -> Int fails Overflow | Refusal {
  // None stands for an answer that overflowed.
  var stack = List<Int?>()
  for operation in formula {
    answer: Int? = match operation {
      :number(number) => number
      :variable(name) => @threads[task].variables.get(name) else panic("names have been checked")
      :value => @kernel.value(@threads[task].handle)
      :unless => pop_operand(edit stack).map(inner => 1 - inner)
      :binary(operator) => {
        right = pop_operand(edit stack)
        operator.apply(pop_operand(edit stack), right)
      }
    }

    stack.push(answer)
  }

  pop_operand(edit stack) else fail Overflow {}
}

fn Machine.holds(self, condition: Formula, task: Int) -> Bool fails Overflow | Refusal {
  @amount(condition, task) == 1
}

fn pop_operand(edit stack: List<Int?>) -> Int? {
  stack.pop() else panic("an operand comes before its operator")
}

// If the left side settles `both` or `either`, an overflow on the right doesn't matter.
fn Operator.apply(self, left: Int?, right: Int?) -> Int? {
  a = try left
  match self {
    :sum => a.checked_add(try right)
    :difference => a.checked_sub(try right)
    :less => if a < try right { 1 } else { 0 }
    :equal => if a == try right { 1 } else { 0 }
    :both => if a == 0 { 0 } else { right }
    :either => if a == 1 { 1 } else { right }
  }
}

// Two small uses of the package: a loan calculator, and a drawing whose shapes stay attached.

import deltablue { Refusal, System, Variable, medium, strong, weak }

// A loan's variables don't all hold the same kind of value.
type Amount = dollars(F64) | months(Int)
type Formula = payment | principal | term

data NeverPaidOff {}
data WrongInputs { formula: Formula }

const monthly_rate = 0.005

// What a dollar a month, for this many months, is worth today.
fn annuity(months: Int) -> F64 {
  (1.0 - (1.0 + monthly_rate).pow(-F64(months))) / monthly_rate
}

fn solve_loan(formula: Formula, inputs: [Amount]) -> Amount {
  match (formula, inputs) {
    (:payment, [:dollars(principal), :months(term)]) => :dollars(principal / annuity(term))
    (:principal, [:dollars(payment), :months(term)]) => :dollars(payment * annuity(term))
    (:term, [:dollars(payment), :dollars(principal)]) => {
      // The last payment may be a smaller one. If they don't cover the interest, there's no last.
      term = -(1.0 - principal * monthly_rate / payment).ln() / (1.0 + monthly_rate).ln()
      :months(term.ceil().to_int() else fail NeverPaidOff {})
    }
    else => fail WrongInputs { formula }
  }
}

fn Amount.text(self) -> Text {
  match self {
    :dollars(amount) => "${amount.to_fixed(2)}"
    :months(count) => count.with_noun("month", "months")
  }
}

fn print_loan(event: Str, loan: System<Amount, Formula>, fields: [Variable]) {
  Console.print("{event}: {fields.map(field => loan.value(field).text()).join(", ")}")
}

fn loan_calculator() {
  var loan = System<Amount, Formula>.new()
  payment = loan.add_variable("payment", :dollars(0.0))
  principal = loan.add_variable("principal", :dollars(20_000.0))
  term = loan.add_variable("term", :months(60))
  fields = [payment, principal, term]

  // The field with no stay is the one that's solved for, and if that's edited, the weaker stay's.
  loan.add_stay(principal, medium)
  loan.add_stay(term, weak)
  methods = [(payment, Formula.payment), (principal, Formula.principal), (term, Formula.term)]
  loan.add_relation("amortization", :required, methods, solve_loan)
  print_loan("Borrow", loan, fields)

  _ = loan.set([(payment, :dollars(500.0))], :required, solve_loan)
  print_loan("Pay more", loan, fields)

  _ = loan.set([(payment, :dollars(300.0)), (term, :months(36))], :required, solve_loan)
  print_loan("Fix the payment and the term", loan, fields)

  _ = loan.set([(payment, :dollars(10.0))], :required, solve_loan) catch NeverPaidOff {} {
    print_loan("$10 would never pay it off, so still", loan, fields)
    false
  }
}

type Step = plus(Int) | add | subtract

fn measure(step: Step, inputs: [Int]) -> Int {
  match step {
    :plus(gap) => inputs[0] + gap
    :add => inputs[0] + inputs[1]
    :subtract => inputs[0] - inputs[1]
  }
}

fn drawing_editor() {
  var scene = System<Int, Step>.new()
  left = scene.add_variable("left", 2)
  width = scene.add_variable("width", 6)
  right = scene.add_variable("right", 0)
  label = scene.add_variable("label", 0)
  scene.add_stay(width, medium)
  scene.add_stay(left, weak)
  scene.add_relation(
    "box",
    :required,
    [(right, :add), (left, :subtract), (width, :subtract)],
    measure,
  )
  scene.add_relation("label gap", :required, [(label, :plus(2)), (right, :plus(-2))], measure)

  // Each update reuses the plan that was made here. The box moves, until it's pinned and stretches.
  drag = scene.begin_edit([label], strong)
  for x in [10, 13, 16, 19, 22] {
    if x == 19 { scene.add_stay(left, :required) }
    _ = scene.update(drag, [x], measure)
    Console.print("{" ".repeat(scene.value(left))}{"#".repeat(scene.value(width))}  label")
  }

  scene.end_edit(drag, measure)

  scene.add_stay(width, :required)
  _ = scene.set([(label, 30)], :required, measure) catch Refusal(refusal) {
    Console.print("{refusal}")
    false
  }
}

fn main() {
  loan_calculator()
  drawing_editor()
}

#!/bin/sh
# Proves, releases and runs programs that use the package, each in a project of its own.
set -eu

mode=${1:-}
package=$PWD
projects=$(mktemp -d)
trap 'rm -rf "$projects"' EXIT

# Releases the program on standard input. It has to print what's in the file $2, or else what its
# comments say.
release() (
  echo "$1"
  mkdir "$projects/$1"
  cd "$projects/$1"
  cat > program
  stet new . tool empty > /dev/null
  stet add "$package" local/deltablue > /dev/null
  cp program src/main.stet

  if [ "$mode" = --with-claim ]; then
    cat >> src/main.stet <<'STET'

fn half(n: Size) -> Int {
  claim result <= n

  n / 2
}
STET
    stet release
  else
    stet prove
    stet release

    # The program has no claims, so it mustn't wait for the package's. It would if it reached a
    # `pub` function with a `proved require`, even in a private module, so those are all `internal`.
    grep -q 'not proved here, because they all belong to packages' out/main.report \
      || { echo "$1 waited for the package's proofs"; exit 1; }
  fi

  out/main > printed
  sed -n 's|.*Console.print(.*)  // ||p' program > expected
  test -s "${2:-expected}"
  diff "${2:-expected}" printed
)

sed -n '/^```stet$/,/^```$/p' README.md | grep -v '^```' | release readme

stet run demo/main.stet > "$projects/demo.txt"
sed 's|^import deltablue|import local/deltablue|' demo/main.stet | release demo "$projects/demo.txt"

release temperature <<'STET'
import local/deltablue { System, strong, weak }

type Conversion = to_fahrenheit | to_celsius

fn convert(conversion: Conversion, inputs: [F64]) -> F64 {
  match conversion {
    :to_fahrenheit => inputs[0] * 1.8 + 32.0
    :to_celsius => (inputs[0] - 32.0) / 1.8
  }
}

fn main() {
  var system = System<F64, Conversion>.new()
  celsius = system.add_variable("celsius", 0.0)
  fahrenheit = system.add_variable("fahrenheit", 0.0)
  system.add_stay(celsius, weak)
  methods = [(fahrenheit, Conversion.to_fahrenheit), (celsius, Conversion.to_celsius)]
  system.add_relation("scales", :required, methods, convert)
  _ = system.set([(fahrenheit, 212.0)], strong, convert)
  Console.print("celsius is {system.value(celsius)}")  // celsius is 100
}
STET

release gap <<'STET'
import local/deltablue { System, strong, weak }

fn shift(gap: Int, inputs: [Int]) -> Int { inputs[0] + gap }

fn main() {
  var system = System<Int, Int>.new()
  a = system.add_variable("a", 10)
  b = system.add_variable("b", 0)
  system.add_stay(a, weak)
  system.add_relation("gap", :required, [(b, 2), (a, -2)], shift)
  _ = system.set([(b, 50)], strong, shift)
  Console.print("a is {system.value(a)}")  // a is 48
}
STET

release effects <<'STET'
import local/deltablue { System, strong, weak }

data TooLarge {}

fn main() {
  var system = System<Int, Int>.new(), runs = 0
  a = system.add_variable("a", 10)
  b = system.add_variable("b", 0)
  system.add_stay(a, weak)
  system.add_relation("gap", :required, [(b, 2), (a, -2)], (gap, inputs) => {
    runs += 1
    inputs[0] + gap
  })

  drag = system.begin_edit([b], strong)
  for x in [50, 60] {
    _ = system.update(drag, [x], (gap, inputs) => {
      runs += 1
      if inputs[0] > 1_000 { fail TooLarge {} }
      inputs[0] + gap
    })
  }

  Console.print("a is {system.value(a)}")  // a is 58
  Console.print("{runs} methods ran")  // 3 methods ran
}
STET

# This makes every call, with values that own memory and methods that print, fail and panic.
release every_call <<'STET'
import local/deltablue { System, medium, strong, weak }

type Percent = Int where 0 <= it <= 100
type Cell = number(F64) | text(Text) | percent(Percent) | group(List<Cell>)
type Formula = show | parse | gather

data NotANumber { text: Text }

fn evaluate(formula: Formula, inputs: [Cell]) -> Cell {
  Log.line("running {formula}")
  match (formula, inputs) {
    (:show, [:number(n)]) => :text("{n}")
    (:parse, [:text(text)]) => :number(text.to_float() else fail NotANumber { text })
    (:gather, _) => :group(copy inputs)
    else => panic("each cell keeps its kind")
  }
}

fn main() {
  var sheet = System<Cell, Formula>.new()
  number = sheet.add_variable("number", :number(1.0))
  text = sheet.add_variable("text", :text(""))
  group = sheet.add_variable("group", :percent(5))
  stay = sheet.add_stay(number, weak)
  sheet.add_relation("shown", :required, [(text, :show), (number, :parse)], evaluate)
  link = sheet.add_relation("link", :required, [(group, :gather)], evaluate, reads: [number])

  sheet.set_strength(stay, medium, evaluate)
  Console.print("{sheet.strength(stay) == medium}")  // true

  sheet.set_history_limit(4)
  sheet.begin_step("Type")
  _ = sheet.set([(text, :text("4"))], strong, evaluate)
  sheet.keep_step()
  Console.print("{sheet.value(group) == :group([:number(4.0)])}")  // true

  sheet.begin_step("Mistype")
  typing = sheet.begin_edit([text], strong)
  is_stored = sheet.update(typing, [:text("x")], evaluate) catch NotANumber(_) { false }
  Console.print("{is_stored} {sheet.is_enforced(stay)}")  // false false
  Console.print("{sheet.affected_by(typing) == [text, number, group]}")  // true
  Console.print("{sheet.open_edits() == [typing]}")  // true
  sheet.end_edit(typing, evaluate)
  sheet.remove_relation(link, evaluate)
  sheet.remove_variable(group)
  sheet.cancel_step()
  Console.print(sheet.determined_by(group)?.name else "free")  // link

  sheet.undo()
  Console.print("Redo {sheet.step_to_redo() else "nothing"}")  // Redo Type
  sheet.redo()
  Console.print("Undo {sheet.step_to_undo() else "nothing"}")  // Undo Type
}
STET

# A call that's added later has to be made there too.
for call in $(sed -n 's/^pub fn System\.\([a-z_]*\).*/\1/p' deltablue.stet); do
  grep -q "\.$call(" "$projects/every_call/program" || { echo "every_call lacks $call"; exit 1; }
done

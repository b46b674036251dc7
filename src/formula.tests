import random

const plate = Groups { reynolds: 10_000.0, prandtl: 8.0, peclet: 80_000.0 }

fn parsed(source: Str) -> Formula { parse(source) else panic("it should parse") }

test "arithmetic follows the usual order" {
  (source, expected) = each(
    ("2 + 3 * 4", 14.0),
    ("(2 + 3) * 4", 20.0),
    ("10 - 3 - 2", 5.0),
    ("24 / 4 / 2", 3.0),
    ("24 / 4 * 2", 12.0),
    ("2^3^2", 512.0),
    ("-2^2", -4.0),
    ("2^-2 * 8", 2.0),
    ("1.5e2 - 2E-1 + 1e+1", 159.8),
    (" 0.664*Re^0.5*Pr^(1/3) ", 132.8),
    ("ln(exp(2)) + log10(Re) + sqrt(Pe / Pr)", 106.0),
    ("tanh(1)", 0.7615941559557649),
  )

  expect parsed(source).value(plate) is some(value) and value.is_near(expected, 1e-9)
}

test "a step with no finite value gives none, even if a later step would hide it" {
  source = each("1 / 0", "1 / (1 / 0)", "sqrt(-1)^0", "ln(0)", "(-8)^(1/3)", "exp(Re)", "Gz")
  expect parsed(source).value(plate) is none
}

test "anything else is refused" {
  expect parse(each("", "2 Re", "2Re", "re", "Nu", "1 +", "(1", "1)", "ln 2", "ln", "Re(2)"))
    is none
}

test "a malformed number is refused" { expect parse(each("1.2.3", ".", "1e", "1e999")) is none }

test "a formula knows which groups it uses" {
  expect parsed("Pr * -ln(Gz) + Pr").groups_used == [:prandtl, :graetz]
}

test "the deepest formulas that fit are evaluated" {
  expect parsed("(".repeat(249) + "7" + ")".repeat(249)).value(plate) == 7.0
  expect parsed("-".repeat(499) + "7").value(plate) == -7.0
  expect parse("-".repeat(500) + "7") is none
}

test "no text makes the parser panic" (text: Text) {
  if parse(text) is some(formula) { expect "{formula}" == text }
}

// How tightly a formula's outermost operation binds, from the loosest to the tightest.
type Binding = sum | product | negation | power | atom

// A formula's text, and its value, which is worked out as the text is written and never from it.
// The value is NaN once any step has had no finite value.
data Written { text: Text, value: F64, binding: Binding = :atom }

// Adds parentheses only where they'd be needed on paper.
fn Written.as_operand(self, needed: Binding) -> Text {
  if Int(@binding) < Int(needed) { "({@text})" } else { @text }
}

const pipe = Groups {
  reynolds: 7.0,
  prandtl: 0.3,
  peclet: 2.1,
  graetz: 1.4,
  length_ratio: 1.5,
  viscosity_ratio: 0.9,
}

const atoms: List<(Text, F64)> = [
  ("Re", 7.0),
  ("Pr", 0.3),
  ("Pe", 2.1),
  ("Gz", 1.4),
  ("L_over_D", 1.5),
  ("mu_over_mu_wall", 0.9),
  ("0", 0.0),
  ("2", 2.0),
  ("0.023", 0.023),
  ("1.2e1", 12.0),
  ("5E-1", 0.5),
  ("1e+3", 1000.0),
]

fn draw_formula(edit rng: random.Rng, depth: Int) -> Written {
  if depth <= 0 {
    (text, value) = atoms[rng.below(atoms.size)]
    return Written { text, value }
  }

  inner = draw_formula(edit rng, depth - 1)
  if rng.chance(0.3) { return draw_unary(edit rng, inner) }
  other = draw_formula(edit rng, rng.below(depth))
  if rng.chance(0.5) {
    draw_binary(edit rng, inner, other)
  } else {
    draw_binary(edit rng, other, inner)
  }
}

fn draw_unary(edit rng: random.Rng, inner: Written) -> Written {
  x = inner.value
  (name, value) = match rng.below(7) {
    0 => ("ln", x.ln())
    1 => ("log10", x.log10())
    2 => ("exp", x.exp())
    3 => ("sqrt", x.sqrt())
    4 => ("tanh", x.tanh())
    else => return Written { text: "-{inner.as_operand(:negation)}", value: -x, binding: :negation }
  }

  Written { text: "{name}({inner.text})", value: if value.is_finite() { value } else { F64.nan() } }
}

fn draw_binary(edit rng: random.Rng, left: Written, right: Written) -> Written {
  (a, b) = (left.value, right.value)
  (binding, on_left, symbol, on_right, value) = match rng.below(5) {
    0 => (Binding.sum, Binding.sum, "+", Binding.product, a + b)
    1 => (Binding.sum, Binding.sum, "-", Binding.product, a - b)
    2 => (Binding.product, Binding.product, "*", Binding.negation, a * b)
    3 => (Binding.product, Binding.product, "/", Binding.negation, a / b)
    else => (Binding.power, Binding.atom, "^", Binding.negation, a.pow(b))
  }

  gap = " ".repeat(rng.below(2))
  Written {
    text: "{left.as_operand(on_left)}{gap}{symbol}{gap}{right.as_operand(on_right)}",
    value: if [a, b, value].all(x => x.is_finite()) { value } else { F64.nan() },
    binding,
  }
}

test "a drawn formula means what it does on paper, and needs just the groups that it names" (
  seed: u64,
) {
  var rng = random.new(seed)
  for _ in 0..20 {
    written = draw_formula(edit rng, depth: rng.between(1, 4))
    formula = parsed(written.text)
    expected: F64? = if written.value.is_nan() { none } else { written.value }
    expect (written.text, formula.value(pipe)) == (written.text, expected)
    expect formula.groups_used == Group.all.filter(group => written.text.contains(group.symbol))

    without_wall = formula.value(Groups { ..pipe, viscosity_ratio: none })
    expect without_wall == if written.text.contains("mu_over_mu_wall") { none } else { expected }
  }
}

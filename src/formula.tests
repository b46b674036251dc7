const plate = Groups { reynolds: 10_000.0, prandtl: 8.0, peclet: 80_000.0 }

fn parsed(source: Str) -> Formula { parse(source) else panic("it should parse") }

test "arithmetic follows the usual order" {
  (source, expected) = each(
    ("2 + 3 * 4", 14.0),
    ("(2 + 3) * 4", 20.0),
    ("10 - 3 - 2", 5.0),
    ("24 / 4 / 2", 3.0),
    ("24 / 4 * 2", 12.0),
    ("2^3^2", 512.0),
    ("-2^2", -4.0),
    ("2^-2 * 8", 2.0),
    ("1.5e2 - 2E-1 + 1e+1", 159.8),
    (" 0.664*Re^0.5*Pr^(1/3) ", 132.8),
    ("ln(exp(2)) + log10(Re) + sqrt(Pe / Pr)", 106.0),
    ("tanh(1)", 0.7615941559557649),
  )

  expect parsed(source).value(plate) is some(value) and value.is_near(expected, 1e-9)
}

test "a step with no finite value gives none, even if a later step would hide it" {
  source = each("1 / 0", "1 / (1 / 0)", "sqrt(-1)^0", "ln(0)", "(-8)^(1/3)", "exp(Re)", "Gz")
  expect parsed(source).value(plate) is none
}

test "anything else is refused" {
  expect parse(each("", "2 Re", "2Re", "re", "Nu", "1 +", "(1", "1)", "ln 2", "ln", "Re(2)"))
    is none
}

test "a malformed number is refused" { expect parse(each("1.2.3", ".", "1e", "1e999")) is none }

test "a formula knows which groups it uses" {
  expect parsed("Pr * -ln(Gz) + Pr").groups_used == [:prandtl, :graetz]
}

test "the deepest formulas that fit are evaluated" {
  expect parsed("(".repeat(249) + "7" + ")".repeat(249)).value(plate) == 7.0
  expect parsed("-".repeat(499) + "7").value(plate) == -7.0
  expect parse("-".repeat(500) + "7") is none
}

test "no text makes the parser panic" (text: Text) {
  if parse(text) is some(formula) { expect "{formula}" == text }
}

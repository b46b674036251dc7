// A formula for the Nusselt number, such as "0.023 * Re^0.8 * Pr^0.4".
import scan { Scanner }
import ./groups { Group, Groups }

// This also limits how deep the parser and the evaluation recurse.
const max_bytes = 500

type Operator = add | subtract | multiply | divide | power
type Function = ln | log10 | exp | sqrt | tanh

type Term =
  | number(F64)
  | group(Group)
  | negated(Term)
  | binary(Operator, Term, Term)
  | call(Function, Term)

// It's sent and stored as the text that the instructor wrote.
pub type Formula { source: Text, root: Term, pub readonly groups_used: List<Group> }

pub Formula is Equal

pub Formula is Shown, FromText {
  misfit = "must be at most 500 bytes of numbers, Re, Pr, Pe, Gz, L_over_D, mu_over_mu_wall, + - * / ^, parentheses, ln(), log10(), exp(), sqrt() and tanh()"

  fn text(self) -> Text { @source }
  fn read(text: Str) -> Formula? { parse(text) }
}

pub fn parse(source: Str) -> Formula? {
  if source.size > max_bytes { return none }
  var input = scan.new(source)
  root = try parse_sum(edit input)
  if input.skip_to_token() is not none { return none }
  groups_used = Group.all.filter(group => root.mentions(group))
  Formula { source, root, groups_used }
}

// Returns none if a group is missing, or any step isn't a finite number, as with a division by
// zero or the root of a negative number.
pub fn Formula.value(self, groups: Groups) -> F64? { @root.value(groups) }

// allow(may-not-terminate): each cycle of these calls consumes a byte, of at most max_bytes.
fn parse_sum(edit input: Scanner) -> Term? {
  var sum = try parse_product(edit input)
  while eat_operator(edit input, [("+", :add), ("-", :subtract)]) is some(operator) {
    sum = :binary(operator, sum, try parse_product(edit input))
  }

  sum
}

fn parse_product(edit input: Scanner) -> Term? {
  var product = try parse_factor(edit input)
  while eat_operator(edit input, [("*", :multiply), ("/", :divide)]) is some(operator) {
    product = :binary(operator, product, try parse_factor(edit input))
  }

  product
}

fn eat_operator(edit input: Scanner, choices: [(Str, Operator)]) -> Operator? {
  for (symbol, operator) in choices {
    if input.eat_token(symbol) { return operator }
  }

  none
}

// As on paper, -a^b is -(a^b), and a^b^c is a^(b^c).
fn parse_factor(edit input: Scanner) -> Term? {
  if input.eat_token("-") { return :negated(try parse_factor(edit input)) }
  base = try parse_atom(edit input)
  if input.eat_token("^") { :binary(:power, base, try parse_factor(edit input)) } else { base }
}

const digits = ascii_set("0123456789.")
const name_characters = ascii_set_where(c => c is 'a'..='z' | 'A'..='Z' | '0'..='9' | '_')

fn parse_atom(edit input: Scanner) -> Term? {
  next = try input.skip_to_token()
  if next == '(' { return parse_parenthesized(edit input) }
  if digits.has(next) { return :number(try parse_number(edit input)) }

  name = input.eat_while(name_characters)
  if Function.from_name(name) is some(function) {
    return :call(function, try parse_parenthesized(edit input))
  }

  :group(try Group.all.first_where(group => group.symbol == name))
}

fn parse_parenthesized(edit input: Scanner) -> Term? {
  if not input.eat_token("(") { return none }
  inner = try parse_sum(edit input)
  if input.eat_token(")") { inner } else { none }
}

fn parse_number(edit input: Scanner) -> F64? {
  start = input.offset()
  input.skip_while(digits)
  if input.eat("e") or input.eat("E") {
    _ = input.eat("-") or input.eat("+")
    input.skip_while(digits)
  }

  input.text_since(start).to_float()
}

fn Term.mentions(self, wanted: Group) -> Bool {
  match self {
    :number(_) => false
    :group(group) => group == wanted
    :negated(inner) | :call(_, inner) => inner.mentions(wanted)
    :binary(_, left, right) => left.mentions(wanted) or right.mentions(wanted)
  }
}

fn Term.value(self, groups: Groups) -> F64? {
  value = match self {
    :number(number) => number
    :group(group) => try groups.get(group)
    :negated(inner) => -(try inner.value(groups))
    :binary(operator, left, right) =>
      operator.apply(try left.value(groups), try right.value(groups))
    :call(function, inner) => function.apply(try inner.value(groups))
  }

  if value.is_finite() { value } else { none }
}

fn Operator.apply(self, left: F64, right: F64) -> F64 {
  match self {
    :add => left + right
    :subtract => left - right
    :multiply => left * right
    :divide => left / right
    :power => left.pow(right)
  }
}

fn Function.apply(self, x: F64) -> F64 {
  match self {
    :ln => x.ln()
    :log10 => x.log10()
    :exp => x.exp()
    :sqrt => x.sqrt()
    :tanh => x.tanh()
  }
}

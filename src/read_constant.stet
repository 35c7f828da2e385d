// Reads an array's length or a member's value, replacing macros as text, as a compiler does. It
// keeps its own stacks, because the input chooses the depth.
import ./constants { Constant, Flaw, Operator, apply, apply_sign, literal }
import ./names { Names }
import ./source { readable }
import ./tokens { Tokens, is_name }

pub fn read_constant(edit tokens: Tokens, edit names: Names) -> Int {
  start = tokens.offset
  calculate(edit tokens, edit names) catch Flaw { message } {
    fail tokens.problem_at(start, message)
  }
}

// Passes one token of a length that isn't worked out, and notes the names that it uses.
pub fn skip_in_length(edit tokens: Tokens, edit names: Names) {
  start = tokens.offset
  var expansion = Expansion.new(tokens.next)
  loop {
    next = expansion.next(edit names) catch Flaw { message } {
      fail tokens.problem_at(start, message)
    }

    token = next else return tokens.pass_constant()
    if is_name(token) { _ = names.use_or_assume(token, start) }
  }
}

fn calculate(edit tokens: Tokens, edit names: Names) -> Int {
  var calculation = Calculation {}
  while not calculation.is_whole()
      or operator_for(tokens.next) is not none
      or names.is_macro(tokens.next) {
    var expansion = Expansion.new(tokens.next)
    while expansion.next(edit names) is some(token) {
      if calculation.push(token, edit names) { continue }
      if token == tokens.next { fail tokens.expected(calculation.wanted()) }
      fail Flaw {
        message: "expected {calculation.wanted()}, but found '{readable(token)}' in {tokens.next}",
      }
    }

    tokens.pass_constant()
  }

  calculation.reduce(0, edit names)
  calculation.operands[0].value
}

fn operator_for(token: Str) -> Operator? {
  Operator.all.first_where(operator => operator.symbol == token)
}

// The tokens that one token stands for. The declaration that's being read comes to need each macro
// that's met on the way.
type Expansion { pending: List<Piece>, open: Set<Text> = Set() }

type Piece = token(Text) | end_of(Text)

fn Expansion.new(token: Str) -> Expansion { Expansion { pending: [:token(token)] } }

fn Expansion.next(edit self, edit names: Names) -> Text? {
  loop {
    match try @pending.pop() {
      :end_of(name) => {
        @open.swap_remove(name)
        names.need(name)
      }
      :token(token) => {
        if not names.is_macro(token) { return token }
        if not @open.add(token) {
          fail Flaw { message: "{token} is defined in terms of itself" }
        }

        @pending.push(:end_of(token))
        for inner in reverse names.body_of(token) { @pending.push(:token(inner)) }
      }
    }
  }
}

// What's waiting for the operand on its right.
type Pending = parenthesis | sign(Bool) | operator(Operator)

// An expression that's worked out as its tokens arrive.
type Calculation {
  operands: List<Constant> = [],
  pending: List<Pending> = [],
  depth: Size = 0,  // How many parentheses are open.
  wants_operand: Bool = true,
}

fn Calculation.is_whole(self) -> Bool { not @wants_operand and @depth == 0 }

fn Calculation.wanted(self) -> Str {
  if @wants_operand { return "a number, a macro or an enum's member" }
  if @depth > 0 { "+, -, *, /, <<, | or ')'" } else { "+, -, *, /, << or |" }
}

// Returns false if the token can't come next.
fn Calculation.push(edit self, token: Str, edit names: Names) -> Bool {
  if @wants_operand { return @push_operand(token, edit names) }
  if token == ")" and @depth > 0 {
    @reduce(0, edit names)
    _ = @pending.pop()
    @depth -= 1
    return true
  }

  operator = operator_for(token) else return false
  @reduce(operator.precedence, edit names)
  @pending.push(:operator(operator))
  @wants_operand = true
  true
}

fn Calculation.push_operand(edit self, token: Str, edit names: Names) -> Bool {
  if token == "(" {
    @pending.push(:parenthesis)
    @depth += 1
  } else if token is "+" | "-" {
    @pending.push(:sign(token == "-"))
  } else if is_name(token) {
    some(:member(value)) = names.use(token)
      else fail Flaw { message: "{token} isn't a macro or a member that's been declared" }
    @operands.push(Constant { value })
    @wants_operand = false
  } else {
    @operands.push(literal(token, names.machines) else return false)
    @wants_operand = false
  }

  true
}

// Applies what binds at least this tightly, back to the parenthesis that's open.
fn Calculation.reduce(edit self, precedence: Int, edit names: Names) {
  while @pending.last() is some(waiting) {
    result = match waiting {
      :sign(is_minus) => names.judge(machines => apply_sign(is_minus, @pop(), machines))
      :operator(operator) if operator.precedence >= precedence => {
        right = @pop()
        names.judge(machines => apply(operator, @pop(), right, machines))
      }
      else => return
    }

    @operands.push(result)
    _ = @pending.pop()
  }
}

fn Calculation.pop(edit self) -> Constant {
  @operands.pop() else panic("each operator has its operands")
}

// Reads an array's length or a member's value, replacing macros as text, as a compiler does. It
// keeps its own stacks, because the input chooses the depth.
import ./constants { Constant, Flaw, Operator, apply, apply_sign, literal }
import ./context { Context }
import ./judges { Judges }
import ./names { Names }
import ./source { readable }
import ./tokens { Tokens, is_name }

pub fn read_constant(edit tokens: Tokens, edit context: Context) -> Int {
  start = tokens.origin()
  calculate(edit tokens, edit context) catch Flaw { message } { fail start.mistake(message) }
}

// Passes one token of a length that isn't worked out, and shows `see` the tokens that it stands
// for.
pub fn skip_in_length<E>(
  edit tokens: Tokens,
  edit context: Context,
  see: fn(Str, edit Context) fails E,
) {
  start = tokens.origin()
  var expansion = Expansion.new(tokens.next), done = Set<Text>()
  while expansion.next(edit context) is some(piece) {
    match piece {
      :end_of(macro, _) => done.add(macro)
      :token(token) if done.has(token) => {}
      :token(token) if context.names.is_macro(token) => expansion.replace(
        token,
        0,
        context.names,
      ) catch Flaw { message } {
        fail start.mistake(message)
      }
      :token(token) => see(token, edit context)
    }
  }

  tokens.pass_constant()
}

fn calculate(edit tokens: Tokens, edit context: Context) -> Int {
  var calculation = Calculation {}
  while not calculation.is_whole()
      or operator_for(tokens.next) is not none
      or context.names.is_macro(tokens.next) {
    var expansion = Expansion.new(tokens.next)
    while expansion.next(edit context) is some(piece) {
      match piece {
        :end_of(macro, start) => calculation.remember(macro, start)
        :token(token) if context.names.is_macro(token) and not calculation.known.has(token) =>
          expansion.replace(token, calculation.count, context.names)
        :token(token) => if not calculation.push(token, edit context) {
          wanted = calculation.wanted()
          if token == tokens.next { fail tokens.expected(wanted) }
          fail Flaw { message: "expected {wanted}, but found '{readable(token)}' in {tokens.next}" }
        }
      }
    }

    tokens.pass_constant()
  }

  calculation.reduce(0, edit context.judges)
  calculation.operands[0].value
}

fn operator_for(token: Str) -> Operator? {
  Operator.all.first_where(operator => operator.symbol == token)
}

// The tokens that one token stands for. The declaration that's being read comes to need each macro
// that's replaced.
type Expansion { pending: List<Piece>, open: Set<Text> = Set() }

// The end of a macro comes with the number of tokens before its start.
type Piece = token(Text) | end_of(Text, Int)

fn Expansion.new(token: Str) -> Expansion { Expansion { pending: [:token(token)] } }

fn Expansion.next(edit self, edit context: Context) -> Piece? {
  piece = try @pending.pop()
  if piece is :end_of(macro, _) {
    @open.swap_remove(macro)
    context.needs.need_name(macro)
  }

  piece
}

fn Expansion.replace(edit self, macro: Str, start: Int, names: Names) {
  if not @open.add(macro) {
    fail Flaw { message: "{macro} is defined in terms of itself" }
  }

  @pending.push(:end_of(macro, start))
  for token in reverse names.body_of(macro) { @pending.push(:token(token)) }
}

// What's waiting for the operand on its right. A parenthesis has the number of tokens before it.
type Pending = parenthesis(Int) | sign(Bool) | operator(Operator)

// An expression that's worked out as its tokens arrive.
type Calculation {
  operands: List<Constant> = [],
  pending: List<Pending> = [],
  depth: Size = 0,  // How many parentheses are open.
  wants_operand: Bool = true,
  count: Int = 0,          // How many tokens have arrived.
  operand_start: Int = 0,  // How many came before the latest operand, or before its parenthesis.
  known: Map<Text, Constant> = Map(),
}

// A macro that has stood for just one operand, as `(A + A)` does, always will. Replacing it afresh
// would double the work for each such macro in a chain.
fn Calculation.remember(edit self, macro: Str, start: Int) {
  if not @wants_operand and @operand_start == start {
    @known[macro] = @operands[@operands.size - 1]
  }
}

fn Calculation.is_whole(self) -> Bool { not @wants_operand and @depth == 0 }

fn Calculation.wanted(self) -> Str {
  if @wants_operand { return "a number, a macro or an enum's member" }
  if @depth > 0 { "+, -, *, /, <<, | or ')'" } else { "+, -, *, /, << or |" }
}

// Returns false if the token can't come next.
fn Calculation.push(edit self, token: Str, edit context: Context) -> Bool {
  @count += 1
  if @wants_operand { return @push_operand(token, edit context) }
  if token == ")" and @depth > 0 {
    @reduce(0, edit context.judges)
    some(:parenthesis(start)) = @pending.pop() else panic("one is open")
    @operand_start = start
    @depth -= 1
    return true
  }

  operator = operator_for(token) else return false
  @reduce(operator.precedence, edit context.judges)
  @pending.push(:operator(operator))
  @wants_operand = true
  true
}

fn Calculation.push_operand(edit self, token: Str, edit context: Context) -> Bool {
  @operand_start = @count - 1
  if token == "(" {
    @pending.push(:parenthesis(@operand_start))
    @depth += 1
  } else if token is "+" | "-" {
    @pending.push(:sign(token == "-"))
  } else if @known.get(token) is some(constant) {
    @operands.push(constant)
    @wants_operand = false
  } else if is_name(token) {
    some(:member(value)) = context.use(token)
      else fail Flaw { message: "{token} isn't a macro or a member that's been declared" }
    @operands.push(Constant { value })
    @wants_operand = false
  } else {
    @operands.push(literal(token, context.judges.machines) else return false)
    @wants_operand = false
  }

  true
}

// Applies what binds at least this tightly, back to the parenthesis that's open.
fn Calculation.reduce(edit self, precedence: Int, edit judges: Judges) {
  while @pending.last() is some(waiting) {
    result = match waiting {
      :sign(is_minus) => judges.judge(machines => apply_sign(is_minus, @pop(), machines))
      :operator(operator) if operator.precedence >= precedence => {
        right = @pop()
        judges.judge(machines => apply(operator, @pop(), right, machines))
      }
      else => return
    }

    @operands.push(result)
    _ = @pending.pop()
  }
}

fn Calculation.pop(edit self) -> Constant {
  @operands.pop() else panic("each operator has its operands")
}

// Reads the text that's copied as it was written: a macro, or the end of another such declaration.
import ./context { Context }
import ./declarations { Declaration }
import ./header { Passage }
import ./tokens { Tokens }

// Returns none if it only repeats an earlier macro.
pub fn read_macro(edit tokens: Tokens, edit context: Context) -> Declaration? {
  heading = tokens.take_heading()
  macro = tokens.end_define()
  if not context.define(macro) { return none }
  :passage(Passage { heading, text: macro.text, is_macro: true })
}

// Passes any macros between two fields or members.
pub fn read_inner_macros(edit tokens: Tokens, edit context: Context) {
  while tokens.next == "#" { tokens.pass_inner_define(macro => context.define(macro)) }
}

// Passes the ';' that ends a declaration.
pub fn end_passage(edit tokens: Tokens, take heading: List<Text>) -> Passage {
  wording = tokens.end_with(";")
  Passage { heading, text: wording.text, beside: wording.beside }
}

// Reads the name of a field, a typedef, a member, a struct or an enum.
import ./context { Context }
import ./names { Names, TagKeyword }
import ./reserved { is_keyword }
import ./tokens { Tokens }

pub fn read_name(edit tokens: Tokens, names: Names, what: Str) -> Text {
  check_name(tokens, names, what)
  tokens.word(what)
}

pub fn check_name(tokens: Tokens, names: Names, what: Str) {
  if is_keyword(tokens.next) { fail tokens.expected(what) }
  names.refuse_stdint_macro(tokens.next, tokens.origin())
}

// Reads the tag after `struct` or `enum`, and returns the two words.
pub fn read_tagged(keyword: TagKeyword, edit tokens: Tokens, edit context: Context) -> Text {
  start = tokens.origin()
  tag = read_name(edit tokens, context.names, "the {keyword.name}'s name")
  context.names.take_tag(keyword, tag, start)
  name = "{keyword.name} {tag}"
  if keyword is :struct { context.needs.provide_tag(name) }
  name
}

// What the names that have been declared so far mean, in all the files, and which can't be
// declared.
import ./constants { Flaw }
import ./records { Kind, Type }
import ./reserved { is_stdint_macro, is_stdint_type }
import ./source { Origin }
import ./tokens { Macro, Word }

// An enum's type is filed under its name as C spells it, such as "enum Mode". A typedef of an
// unknown type, such as void or FILE, has that type's spelling.
pub type Meaning = macro(Macro) | member(Int) | type(NamedType) | unknown_type(Text)

// `struct` is the one that it holds or points to, which a parameter's length may look inside.
pub data NamedType { type: Type, struct: Text? = none }

pub type Names {
  meanings: Map<Text, Meaning> = Map(),
  pub readonly macros: Set<Text> = Set(),  // All but the guards.
  typedefs: Set<List<Text>> = Set(),       // The tokens of each.
  unknowns: Map<Text, Origin> = Map(),     // Where each undeclared name was first used.
  mentions: Map<Text, Origin> = Map(),     // Where each word first stands in a declaration.
  tag_keywords: Map<Text, TagKeyword> = Map(),
}

pub type TagKeyword = struct | enum

pub fn Names.new() -> Names { Names {} }

pub fn Names.meaning_of(self, name: Str) -> Meaning? { @meanings.get(name) }

// Returns false if the macro only repeats an earlier one.
pub fn Names.define(edit self, macro: Macro) -> Bool {
  @refuse_stdint_name(macro.name, macro.origin)
  if not @add_macro(macro) { return false }
  @macros.add(macro.name)
  true
}

fn Names.add_macro(edit self, macro: Macro) -> Bool {
  name = macro.name
  if @meanings.get(name) is some(:macro(earlier)) {
    if earlier.words() == macro.words() { return false }
    fail macro.origin.mistake("{name} is declared twice")
  }

  // A macro may be moved above a declaration that came before it, so the order makes no difference.
  if @mentions.get(name) is some(origin) { fail origin.mistake(misplaced_macro(name)) }
  @refuse_if_used(name)
  @meanings[name] = :macro(macro)
  true
}

// A guard is a macro with no body, which isn't copied.
pub fn Names.define_guard(edit self, name: Str, origin: Origin) {
  _ = @add_macro(Macro { name, has_parameters: false, body: [], text: "", origin })
}

// The new header defines its own guard, so it mustn't have a copied macro of that name too.
pub fn Names.reserve_guard(edit self, name: Str, origin: Origin) {
  if @macros.has(name) {
    fail origin.mistake("{name} is already a macro, and the new header needs it for its guard")
  }

  @define_guard(name, origin)
}

// Declares a member or a type.
pub fn Names.declare(edit self, name: Str, take meaning: Meaning, origin: Origin) {
  @refuse_macro(name, origin)
  if @meanings.has(name) { fail origin.mistake("{name} is declared twice") }
  @refuse_if_used(name)
  @refuse_stdint_name(name, origin)
  @meanings[name] = meaning
}

pub fn Names.set_kind(edit self, typedef: Str, take kind: Kind) {
  some(:type(declared)) = edit @meanings.get(typedef) else panic("it has just been declared")
  declared.type.kind = kind
}

// Returns false if the typedef only repeats an earlier one.
pub fn Names.add_typedef(edit self, take words: List<Text>) -> Bool { @typedefs.put(words) }

// In C, a struct and an enum can't have the same tag.
pub fn Names.take_tag(edit self, keyword: TagKeyword, tag: Str, origin: Origin) {
  earlier = @tag_keywords.get_or_insert(tag, keyword)
  if earlier != keyword {
    fail origin.mistake("{tag} is already the tag of {earlier.name} {tag}")
  }
}

// Takes an undeclared name to come from an #include, as FILE does. It can't be declared later.
pub fn Names.assume(edit self, name: Str, origin: Origin) {
  if not @unknowns.has(name) { @unknowns[name] = origin }
}

pub fn Names.is_macro(self, word: Str) -> Bool { @meanings.get(word) is some(:macro(_)) }

// Returns what replaces a macro in a constant.
pub fn Names.body_of(self, name: Str) -> [Text] {
  some(:macro(macro)) = @meanings.get(name) else panic("only a macro is replaced")
  if macro.has_parameters or not @macros.has(name) {
    fail Flaw { message: "{name} can't be used, since it's a guard or it has parameters" }
  }

  macro.body
}

// Notes a declaration's words, none of which can be a macro's name.
pub fn Names.mention(edit self, words: [Word]) {
  for word in words {
    if @mentions.has(word.text) { continue }
    @refuse_macro(word.text, word.origin)
    @mentions[word.text] = word.origin
  }
}

fn Names.refuse_if_used(self, name: Str) {
  if @unknowns.get(name) is some(origin) {
    fail origin.mistake("{name} is used before it's declared")
  }
}

pub fn Names.refuse_macro(self, word: Str, origin: Origin) {
  if @is_macro(word) { fail origin.mistake(misplaced_macro(word)) }
}

fn misplaced_macro(name: Str) -> Text {
  "{name} is a macro, so it can only be in an array's length or a member's value"
}

// A field or a tag can have a type's name, but a macro would replace it.
pub fn Names.refuse_stdint_macro(self, name: Str, origin: Origin) {
  if is_stdint_macro(name) { fail origin.mistake(taken_by_stdint(name)) }
}

fn Names.refuse_stdint_name(self, name: Str, origin: Origin) {
  if is_stdint_macro(name) or is_stdint_type(name) { fail origin.mistake(taken_by_stdint(name)) }
}

fn taken_by_stdint(name: Str) -> Text {
  "{name} is already declared in <stdint.h>, which the new header includes"
}

// What the names that have been declared so far mean, in all the files.
import ./source { Mistake, Origin }
import ./tokens { Macro, Word }

pub type Meaning = macro(Macro)

pub type Names {
  pub source: Size = 0,  // The one that's being read, which all the offsets below are in.
  meanings: Map<Text, Meaning> = Map(),
  guards: Set<Text> = Set(),
  mentions: Map<Text, Origin> = Map(),  // Where each word first stands in a declaration.
}

pub fn Names.new() -> Names { Names {} }

// Returns false if the macro only repeats an earlier one.
pub fn Names.define(edit self, macro: Macro) -> Bool {
  name = macro.name
  if @meanings.get(name) is some(:macro(earlier)) {
    if earlier.has_parameters == macro.has_parameters and earlier.body == macro.body {
      return false
    }

    fail @mistake(macro.offset, "{name} is declared twice")
  }

  // A macro may be moved above a declaration that came before it, so the order makes no difference.
  if @mentions.get(name) is some(origin) { fail origin.mistake(misplaced_macro(name)) }
  @meanings[name] = :macro(macro)
  true
}

// A guard is a macro with no body, which isn't copied.
pub fn Names.define_guard(edit self, name: Str, offset: Size) {
  if @define(Macro { name, has_parameters: false, body: [], text: "", offset }) {
    @guards.add(name)
  }
}

// The new header defines its own guard, so it mustn't have a copied macro of that name too.
pub fn Names.reserve_guard(edit self, name: Str, offset: Size) {
  if @meanings.has(name) and not @guards.has(name) {
    fail @mistake(offset, "{name} is already declared, and the new header needs it for its guard")
  }

  @define_guard(name, offset)
}

// Takes the words of a declaration that has just been read. None of them can be a macro's name.
pub fn Names.mention(edit self, words: [Word]) {
  for word in words {
    if @mentions.has(word.text) { continue }
    @refuse_macro(word.text, word.offset)
    @mentions[word.text] = Origin { source: @source, offset: word.offset }
  }
}

pub fn Names.refuse_macro(self, word: Str, offset: Size) {
  if @meanings.get(word) is some(:macro(_)) { fail @mistake(offset, misplaced_macro(word)) }
}

fn misplaced_macro(name: Str) -> Text {
  "{name} is a macro, so it can only be in an array's length or a member's value"
}

fn Names.mistake(self, offset: Size, message: Str) -> Mistake {
  Origin { source: @source, offset }.mistake(message)
}

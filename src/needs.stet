// What a declaration needs to come after.
import ./header { Id }

// A struct is called as C spells it, such as "struct Cell".
pub type Need =
  | declaration(Id)
  | announcer(Id)  // The forward declaration or typedef that made a parameter's tag known.
  | body(Text)     // A struct's fields, if it's declared anywhere. It may come from an #include.
  | tag(Text, Id)  // Any declaration that makes this tag known, and the one that's preferred.

// The names that C11 and its <stdint.h> keep for themselves.

const keywords: Set<Text> = set_of(`
  auto break case char const continue default do double else enum extern float for goto if inline
  int long register restrict return short signed sizeof static struct switch typedef union unsigned
  void volatile while _Alignas _Alignof _Atomic _Bool _Complex _Generic _Imaginary _Noreturn
  _Static_assert _Thread_local
  `)

const stdint_types: Set<Text> = set_of(`
  int#_t uint#_t int_least#_t uint_least#_t int_fast#_t uint_fast#_t
  intptr_t uintptr_t intmax_t uintmax_t
  `)

const stdint_macros: Set<Text> = set_of(`
  INT#_MIN INT#_MAX UINT#_MAX INT#_C UINT#_C
  INT_LEAST#_MIN INT_LEAST#_MAX UINT_LEAST#_MAX INT_FAST#_MIN INT_FAST#_MAX UINT_FAST#_MAX
  INTPTR_MIN INTPTR_MAX UINTPTR_MAX INTMAX_MIN INTMAX_MAX UINTMAX_MAX INTMAX_C UINTMAX_C
  PTRDIFF_MIN PTRDIFF_MAX SIG_ATOMIC_MIN SIG_ATOMIC_MAX SIZE_MAX
  WCHAR_MIN WCHAR_MAX WINT_MIN WINT_MAX
  `)

// A # stands for each width.
fn set_of(patterns: Str) -> Set<Text> {
  var names = Set<Text>()
  for pattern in patterns.words() {
    for bits in ["8", "16", "32", "64"] { names.put(pattern.replace("#", bits)) }
  }

  names
}

pub fn is_keyword(word: Str) -> Bool { keywords.has(word) }
pub fn is_stdint_type(word: Str) -> Bool { stdint_types.has(word) }
pub fn is_stdint_macro(word: Str) -> Bool { stdint_macros.has(word) }

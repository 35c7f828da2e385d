// What a C compiler does to a file before it reads any declaration, from the standard's first
// phases of translation. It calls none of the program's code.

// Compilers differ on whether ??/ is a backslash, and on whether blanks may follow one that joins
// two lines.
pub data Dialect { has_trigraphs: Bool, allows_blanks: Bool }

pub const dialects: [Dialect; 4] = [
  Dialect { has_trigraphs: false, allows_blanks: false },
  Dialect { has_trigraphs: false, allows_blanks: true },
  Dialect { has_trigraphs: true, allows_blanks: false },
  Dialect { has_trigraphs: true, allows_blanks: true },
]

// Returns the file's code without its comments and #includes, or none if the compiler would
// complain.
pub fn Dialect.code_in(self, file: Str) -> Text? {
  joined = @join_lines(file)
  var code = "", rest = joined[..]
  while not rest.is_empty() {
    if rest.starts_with("/*") {
      rest = try rest[2..].cut_text("*/").1
      code.add(" ")
    } else if rest.starts_with("//") {
      rest = rest[rest.find_or_end('\n')..]
    } else if rest.strip_prefix("#include ") is some(name) {
      rest = try after_file_name(name)
      code.add("#")
    } else {
      code.add(rest[..1])
      rest = rest[1..]
    }
  }

  // Any other # is left in, to be refused.
  code.lines().filter(line => line.trim() != "#").join("\n")
}

// A file's name is one token, even if it seems to have a comment in it.
fn after_file_name(text: Str) -> Str? {
  closer = if text.starts_with("<") {
    ">"
  } else if text.starts_with("\"") {
    "\""
  } else {
    return none
  }

  (name, rest) = text[1..].cut_text(closer)
  if name.has('\n') { none } else { rest }
}

const blanks = ascii_set(" \t\u{b}\u{c}")

fn Dialect.join_lines(self, file: Str) -> Text {
  var text = file.replace("\r\n", "\n").replace("\r", "\n"), joined = ""
  if @has_trigraphs { text = text.replace("??/", "\\") }
  for line in text.split('\n') {
    end = if @allows_blanks { line.trim_end_chars(blanks) } else { line }
    joined.add(end.strip_suffix("\\") else "{line}\n")
  }

  joined
}

// The list in section 7.1.2 of C11.
pub const c11_headers: [Str; 29] = [
  "<assert.h>", "<complex.h>", "<ctype.h>", "<errno.h>", "<fenv.h>", "<float.h>", "<inttypes.h>",
  "<iso646.h>", "<limits.h>", "<locale.h>", "<math.h>", "<setjmp.h>", "<signal.h>", "<stdalign.h>",
  "<stdarg.h>", "<stdatomic.h>", "<stdbool.h>", "<stddef.h>", "<stdint.h>", "<stdio.h>",
  "<stdlib.h>", "<stdnoreturn.h>", "<string.h>", "<tgmath.h>", "<threads.h>", "<time.h>",
  "<uchar.h>", "<wchar.h>", "<wctype.h>",
]

// The list in section 6.4.1.
pub const c11_keywords = `
  auto break case char const continue default do double else enum extern float for goto if inline
  int long register restrict return short signed sizeof static struct switch typedef union unsigned
  void volatile while _Alignas _Alignof _Atomic _Bool _Complex _Generic _Imaginary _Noreturn
  _Static_assert _Thread_local
  `

// What gcc's <stdint.h> has with -std=c11, apart from names that begin with an underscore.
pub const stdint_types = `
  int16_t int32_t int64_t int8_t int_fast16_t int_fast32_t int_fast64_t int_fast8_t int_least16_t
  int_least32_t int_least64_t int_least8_t intmax_t intptr_t uint16_t uint32_t uint64_t uint8_t
  uint_fast16_t uint_fast32_t uint_fast64_t uint_fast8_t uint_least16_t uint_least32_t
  uint_least64_t uint_least8_t uintmax_t uintptr_t
  `

pub const stdint_macros = `
  INT16_C INT16_MAX INT16_MIN INT32_C INT32_MAX INT32_MIN INT64_C INT64_MAX INT64_MIN INT8_C
  INT8_MAX INT8_MIN INTMAX_C INTMAX_MAX INTMAX_MIN INTPTR_MAX INTPTR_MIN INT_FAST16_MAX
  INT_FAST16_MIN INT_FAST32_MAX INT_FAST32_MIN INT_FAST64_MAX INT_FAST64_MIN INT_FAST8_MAX
  INT_FAST8_MIN INT_LEAST16_MAX INT_LEAST16_MIN INT_LEAST32_MAX INT_LEAST32_MIN INT_LEAST64_MAX
  INT_LEAST64_MIN INT_LEAST8_MAX INT_LEAST8_MIN PTRDIFF_MAX PTRDIFF_MIN SIG_ATOMIC_MAX
  SIG_ATOMIC_MIN SIZE_MAX UINT16_C UINT16_MAX UINT32_C UINT32_MAX UINT64_C UINT64_MAX UINT8_C
  UINT8_MAX UINTMAX_C UINTMAX_MAX UINTPTR_MAX UINT_FAST16_MAX UINT_FAST32_MAX UINT_FAST64_MAX
  UINT_FAST8_MAX UINT_LEAST16_MAX UINT_LEAST32_MAX UINT_LEAST64_MAX UINT_LEAST8_MAX WCHAR_MAX
  WCHAR_MIN WINT_MAX WINT_MIN
  `

// What a C compiler does to a file before it reads any declaration, from the standard's first
// phases of translation. It calls none of the program's code.

// Compilers differ on whether ??/ is a backslash, and on whether blanks may follow one that joins
// two lines.
pub data Dialect { has_trigraphs: Bool, allows_blanks: Bool }

pub const dialects: [Dialect; 4] = [
  Dialect { has_trigraphs: false, allows_blanks: false },
  Dialect { has_trigraphs: false, allows_blanks: true },
  Dialect { has_trigraphs: true, allows_blanks: false },
  Dialect { has_trigraphs: true, allows_blanks: true },
]

// Returns the file's code without its comments and #includes, or none if the compiler would
// complain.
pub fn Dialect.code_in(self, file: Str) -> Text? {
  joined = @join_lines(file)
  var code = "", rest = joined[..]
  while not rest.is_empty() {
    if rest.starts_with("/*") {
      rest = try rest[2..].cut_text("*/").1
      code.add(" ")
    } else if rest.starts_with("//") {
      rest = rest[rest.find_or_end('\n')..]
    } else if rest.strip_prefix("#include ") is some(name) {
      rest = try after_file_name(name)
      code.add("#")
    } else {
      code.add(rest[..1])
      rest = rest[1..]
    }
  }

  // Any other # is left in, to be refused.
  code.lines().filter(line => line.trim() != "#").join("\n")
}

// A file's name is one token, even if it seems to have a comment in it.
fn after_file_name(text: Str) -> Str? {
  closer = if text.starts_with("<") {
    ">"
  } else if text.starts_with("\"") {
    "\""
  } else {
    return none
  }

  (name, rest) = text[1..].cut_text(closer)
  if name.has('\n') { none } else { rest }
}

const blanks = ascii_set(" \t\u{b}\u{c}")

fn Dialect.join_lines(self, file: Str) -> Text {
  var text = file.replace("\r\n", "\n").replace("\r", "\n"), joined = ""
  if @has_trigraphs { text = text.replace("??/", "\\") }
  for line in text.split('\n') {
    end = if @allows_blanks { line.trim_end_chars(blanks) } else { line }
    joined.add(end.strip_suffix("\\") else "{line}\n")
  }

  joined
}

// The list in section 7.1.2 of C11.
pub const c11_headers: [Str; 29] = [
  "<assert.h>", "<complex.h>", "<ctype.h>", "<errno.h>", "<fenv.h>", "<float.h>", "<inttypes.h>",
  "<iso646.h>", "<limits.h>", "<locale.h>", "<math.h>", "<setjmp.h>", "<signal.h>", "<stdalign.h>",
  "<stdarg.h>", "<stdatomic.h>", "<stdbool.h>", "<stddef.h>", "<stdint.h>", "<stdio.h>",
  "<stdlib.h>", "<stdnoreturn.h>", "<string.h>", "<tgmath.h>", "<threads.h>", "<time.h>",
  "<uchar.h>", "<wchar.h>", "<wctype.h>",
]

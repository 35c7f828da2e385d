#!/usr/bin/env python3
"""Checks the tables, samples and assertions against gcc, whose flags let it act as several machines."""
import itertools
import os
import platform
import random
import re
import shutil
import subprocess
import sys
from pathlib import Path

MACHINES = {
    "wide": ("order little; char signed; int 4; long 8; pointer 8; align 8;", "-m64"),
    "narrow": ("order little; char unsigned; int 4; long 4; pointer 4; align 4; enum smallest;",
               "-m32 -funsigned-char -fshort-enums"),
    "even": ("order big; char signed; int 4; long 4; pointer 4; align 2;",
             "-m32 -fpack-struct=2 -fsso-struct=big-endian"),
    "packed": ("order little; char signed; int 4; long 8; pointer 8; align 1;",
               "-m64 -fpack-struct=1"),
}
TYPES = ["char", "signed char", "unsigned char", "short", "unsigned", "long", "unsigned long",
         "long long", "float", "double", "uint16_t", "int64_t"]
NAMED_TYPES = ["Byte", "Pair", "Grid", "Mode", "enum Trend", "enum Large"]
PRELUDE = r'''#ifndef OLD_H
#define OLD_H
#include <stdint.h>
#define SUM 1+1  /* so SUM*2 is 3 */
#define TITLE "a /* b" // c
#define LARGER(a, b) \
  ((a) > (b) ? (a) : (b))
enum Trend { DOWN = -129, FLAT, UP = 2 };
enum Large { LARGE = 1 << 16 };
typedef enum { OFF, ON = 0x7Fu << 1 | 1 } Mode;
typedef unsigned char Byte;
typedef const long Pair[UP];
typedef Pair Grid[SUM*2];
'''
RECORDS = 90
LIBRARY_TYPES = {"fenv.h": "fenv_t", "inttypes.h": "imaxdiv_t", "math.h": "double_t",
                 "setjmp.h": "jmp_buf", "signal.h": "sig_atomic_t", "stdarg.h": "va_list",
                 "stdatomic.h": "atomic_int", "stdbool.h": "bool", "stddef.h": "size_t",
                 "stdio.h": "FILE", "stdlib.h": "div_t", "time.h": "time_t", "wchar.h": "wint_t"}
RELIED_ON = """#include <stddef.h>
struct Holder { struct Hidden *hidden; };
struct Cell { int x; };
typedef struct Tagged { int x; } Named;
enum Mode { OFF, ON };
typedef struct Late Late, *Link;
struct Late { int x; };
#define CELL_SIZE sizeof(struct Cell)
#define MODE enum Mode
"""
MOVED_FIELDS = ["struct Cell (*a)[2]", "Late (*a)[]", "Late (*(*a)(void))[2]"] + [
    f"void (*f)({parameters})" for parameters in [
        "struct Hidden *", "struct Cell", "struct Tagged *", "enum Mode", "restrict Link",
        "_Atomic Link", "Late a[2]", "Late const (a[2])", "Late ((*)[2])", "int (*)(struct Cell *)",
        "char a[sizeof(enum Mode)]", "char a[sizeof(MODE)]", "char a[CELL_SIZE]",
        "char a[_Alignof(const Late)]", "char a[sizeof(struct Hidden *)]",
        "char a[offsetof(struct Cell, x) + 1]", "char a[sizeof(((Late *)0)->x)]",
        "char a[sizeof *(Link)0]", "Link late, char a[late->x]", "Late *p, char a[sizeof *p]"]]


def declarations():
    rng = random.Random(1)
    text, records = PRELUDE, []
    for index in range(RECORDS):
        types = TYPES + NAMED_TYPES + [rng.choice(records) for _ in range(min(index, 2))]
        fields = [f"{rng.choice(types)} f{at}{rng.choice(['', '', '', '[3]', '[2][2]', '[SUM*2]'])};"
                  for at in range(rng.randint(1, 4))]
        body = f"{{ {' '.join(fields)} }}"
        text += f"struct S{index} {body};\n" if index % 3 else f"typedef struct {body} S{index};\n"
        records.append(f"struct S{index}" if index % 3 else f"S{index}")
    return text + "#endif\n"


def section(name, *options):
    command = [os.environ["PROGRAM"], *options, "--only", name, "machines", "old.h"]
    return subprocess.check_output(command, text=True)


def revise(text):
    return subprocess.run([os.environ["PROGRAM"], "--only", "declarations"], capture_output=True,
                          text=True, input=Path("machines").read_text() + text)


def compile_c(machine, header, lines):
    Path("check.c").write_text(f'#include "{header}"\n' + "\n".join(lines) + "\n")
    flags = MACHINES[machine][1].split()
    subprocess.check_call(["gcc", "-c", "-w", "-ffreestanding", *flags, "check.c"])


def check_tables(machine, tables):
    old, new = [], []
    found = re.findall(rf"((?:struct )?\w+) on {machine}: (\d+) bytes? \(was (\d+)\), aligned to (\d+)\n"
                       r".*\n((?:  .*\n)+)", tables)
    assert len(found) == RECORDS
    for record, size, old_size, alignment, rows in found:
        new.append(f"sizeof({record}) == {size} && _Alignof({record}) == {alignment}")
        old.append(f"sizeof({record}) == {old_size}")
        for cells in (re.split(r"  +", row.strip()) for row in rows.splitlines()):
            if cells[2] == "(gap)":
                continue
            name = cells[3].split("[")[0]
            slot = f"__builtin_offsetof({record}, {name}) == %s && sizeof((({record} *)0)->{name}) == %s"
            new.append(slot % (cells[0], cells[1]))
            if not name.startswith("_pad"):
                old.append(slot % (cells[4], cells[5]))
    for header, facts in [("old.h", old), ("new.h", new)]:
        compile_c(machine, header, [f'_Static_assert({fact}, "{machine}");' for fact in facts])


def check_samples(machine, samples):
    lines, expected = [], {}
    for block in samples.split("\n\n")[1:]:
        record, name = re.match(r"((?:struct )?(\w+))", block).groups()
        values = ", ".join(f".{path} = {value}" for path, value in re.findall(r"  (\S+) = (\S+)", block))
        lines.append(f'{record} v{name} __attribute__((section("{name}"))) = {{ {values} }};')
        dump = re.search(rf"on .*(?:\b{machine}\b|every machine).*:\n((?: +\d+  .*\n?)+)", block)[1]
        expected[name] = bytes.fromhex(re.sub(r"(?m)^ +\d+  ", "", dump))
    assert len(expected) == RECORDS
    compile_c(machine, "new.h", lines)
    dumps = [f"--dump-section={name}={name}.bin" for name in expected]
    subprocess.check_call(["objcopy", *dumps, "check.o"])
    for name, contents in expected.items():
        assert Path(f"{name}.bin").read_bytes() == contents, f"{name} differs on {machine}"


def check_assertions():
    """They hold on each machine, and stop a compiler that wasn't described."""
    header = section("declarations", "--assert")
    assert header.count("\n_Static_assert(") == RECORDS
    Path("asserted.h").write_text(header)
    for machine in MACHINES:
        compile_c(machine, "asserted.h", [])

    wrong = f"machine wrong {{ {MACHINES['wide'][0]} }} struct A {{ char a; int b; }};"
    header = subprocess.check_output([os.environ["PROGRAM"], "--assert", "--only", "declarations"],
                                     input=wrong, text=True)
    command = ["gcc", "-std=c11", "-pedantic-errors", "-fsyntax-only", "-xc", "-"]
    subprocess.run(command, input=header, text=True, check=True)
    packed = subprocess.run([*command, "-fpack-struct=1"], input=header, text=True, capture_output=True)
    assert packed.returncode == 1 and "onelayout: struct A should be 8 bytes" in packed.stderr, packed


def check_macros():
    """The new header has the same macros, apart from its guard."""
    old, new = (set(subprocess.check_output(["gcc", "-E", "-dM", header], text=True).splitlines())
                for header in ["old.h", "new.h"])
    assert old ^ new == {"#define OLD_H ", "#define ONELAYOUT_OLD_H "}, old ^ new


def check_setup_macros():
    """The standard headers define just what they did, in any order among the macros that they read."""
    def macros_after(text):
        command = ["gcc", "-std=c11", "-E", "-dM", "-xc", "-"]
        return set(subprocess.check_output(command, input=text, text=True).splitlines())

    for lines in itertools.permutations(["#define NDEBUG", "#define _GNU_SOURCE",
                                         "#include <assert.h>", "#include <inttypes.h>"]):
        old = "\n".join(lines) + "\nstruct A { int a; };\n"
        changed = macros_after(old) ^ macros_after(revise(old).stdout)
        assert not changed, f"{len(changed)} macros differ after {lines}"


def expression(rng, depth):
    if depth == 0:
        small = ["0", "1", "2", "3u", "7L", "010", "SUM", "UP"]
        odd = ["31", "0x80000000", "0x80000000LL", "2147483648", "DOWN", "FLAT", "LARGE", "ON"]
        return rng.choice(3 * small + odd)
    left, right = expression(rng, rng.randrange(depth)), expression(rng, rng.randrange(depth))
    form = rng.choice(6 * ["{} {} {}", "({} {} {})"] + ["- {0}", "- ({} {} {})"])
    return form.format(left, rng.choice(["+", "-", "*", "/", "<<", "|"]), right)


def check_constants():
    """A member's value that's accepted is the one that each compiler gives it."""
    rng, facts = random.Random(2), []
    for _ in range(1500):
        value = expression(rng, 3)
        text = PRELUDE + f"enum {{ V = {value} }}; struct A {{ char a[V + 0x40000000]; }};\n#endif"
        result = subprocess.run([os.environ["PROGRAM"], "--only", "tables"], capture_output=True,
                                text=True, input=Path("machines").read_text() + text)
        assert result.returncode in (0, 2), result
        if result.returncode == 0:
            found = int(re.search(r" a\[(\d+)\]", result.stdout)[1]) - 0x40000000
            facts.append(f'_Static_assert((long long)({value}) == {found}, "{value}");')
    assert len(facts) > 500
    for machine in MACHINES:
        compile_c(machine, "new.h", facts)


def check_library_types():
    """A header compiles by itself if its input did."""
    for header, name in LIBRARY_TYPES.items():
        Path("uses.h").write_text(f"#include <{header}>\nstruct A {{ {name} *a; }};\n"
                                  "struct B { long b; };\n")
        command = [os.environ["PROGRAM"], "--only", "declarations", "machines", "uses.h"]
        result = subprocess.run(command, capture_output=True)
        assert result.returncode == 1 and b"struct A" in result.stdout, result
        subprocess.run(["gcc", "-std=c11", "-fsyntax-only", "-xc", "-"], input=result.stdout, check=True)


def check_moves():
    """Whatever a moved struct's field relies on, gcc has nothing to say of the new header."""
    for field in MOVED_FIELDS:
        result = revise(f"struct Outer {{ struct Inner i; }};\n{RELIED_ON}struct Inner {{ {field}; }};\n")
        assert result.returncode == 1, result
        command = ["gcc", "-std=c11", "-Werror", "-fsyntax-only", "-xc", "-"]
        compiled = subprocess.run(command, input=result.stdout, text=True)
        assert compiled.returncode == 0, f"gcc objects once {field} is moved"


if platform.machine() != "x86_64" or not (shutil.which("gcc") and shutil.which("objcopy")):
    Path(os.environ["SKIP_FILE"]).write_text("this needs gcc and objcopy for x86-64")
    sys.exit(0)

Path("machines").write_text("".join(f"machine {name} {{ {rules} }}\n"
                                    for name, (rules, _) in MACHINES.items()))
Path("old.h").write_text(declarations())
Path("new.h").write_text(section("declarations"))
for each in MACHINES:
    check_tables(each, section("tables"))
    check_samples(each, section("samples"))
check_assertions()
check_macros()
check_setup_macros()
check_constants()
check_library_types()
check_moves()

#!/usr/bin/env python3
"""Checks the tables and samples against gcc, whose flags let it act as several machines."""
import os
import platform
import random
import re
import shutil
import subprocess
import sys
from pathlib import Path

MACHINES = {
    "wide": ("order little; char signed; int 4; long 8; pointer 8; align 8;", "-m64"),
    "narrow": ("order little; char unsigned; int 4; long 4; pointer 4; align 4;",
               "-m32 -funsigned-char"),
    "even": ("order big; char signed; int 4; long 4; pointer 4; align 2;",
             "-m32 -fpack-struct=2 -fsso-struct=big-endian"),
    "packed": ("order little; char signed; int 4; long 8; pointer 8; align 1;",
               "-m64 -fpack-struct=1"),
}
TYPES = ["char", "signed char", "unsigned char", "short", "unsigned", "long", "unsigned long",
         "long long", "float", "double", "uint16_t", "int64_t"]
RECORDS = 60
LIBRARY_TYPES = {"fenv.h": "fenv_t", "inttypes.h": "imaxdiv_t", "math.h": "double_t",
                 "setjmp.h": "jmp_buf", "signal.h": "sig_atomic_t", "stdarg.h": "va_list",
                 "stdatomic.h": "atomic_int", "stdbool.h": "bool", "stddef.h": "size_t",
                 "stdio.h": "FILE", "stdlib.h": "div_t", "time.h": "time_t", "wchar.h": "wint_t"}


def declarations():
    rng = random.Random(1)
    text = "#include <stdint.h>\n"
    for index in range(RECORDS):
        types = TYPES + [f"struct S{rng.randrange(index)}" for _ in range(min(index, 2))]
        fields = [f"{rng.choice(types)} f{at}{rng.choice(['', '', '', '[3]', '[2][2]'])};"
                  for at in range(rng.randint(1, 4))]
        text += f"struct S{index} {{ {' '.join(fields)} }};\n"
    return text


def section(name):
    command = [os.environ["PROGRAM"], "--only", name, "machines", "old.h"]
    return subprocess.check_output(command, text=True)


def compile_c(machine, header, lines):
    Path("check.c").write_text(f'#include "{header}"\n' + "\n".join(lines) + "\n")
    flags = MACHINES[machine][1].split()
    subprocess.check_call(["gcc", "-c", "-w", "-ffreestanding", *flags, "check.c"])


def check_tables(machine, tables):
    old, new = [], []
    found = re.findall(rf"(struct \w+) on {machine}: (\d+) bytes? \(was (\d+)\), aligned to (\d+)\n"
                       r".*\n((?:  .*\n)+)", tables)
    assert len(found) == RECORDS
    for record, size, old_size, alignment, rows in found:
        new.append(f"sizeof({record}) == {size} && _Alignof({record}) == {alignment}")
        old.append(f"sizeof({record}) == {old_size}")
        for cells in (re.split(r"  +", row.strip()) for row in rows.splitlines()):
            if cells[2] == "(gap)":
                continue
            name = cells[3].split("[")[0]
            slot = f"__builtin_offsetof({record}, {name}) == %s && sizeof((({record} *)0)->{name}) == %s"
            new.append(slot % (cells[0], cells[1]))
            if not name.startswith("_pad"):
                old.append(slot % (cells[4], cells[5]))
    for header, facts in [("old.h", old), ("new.h", new)]:
        compile_c(machine, header, [f'_Static_assert({fact}, "{machine}");' for fact in facts])


def check_samples(machine, samples):
    lines, expected = [], {}
    for block in samples.split("\n\n")[1:]:
        name = re.match(r"struct (\w+)", block)[1]
        values = ", ".join(f".{path} = {value}" for path, value in re.findall(r"  (\S+) = (\S+)", block))
        lines.append(f'struct {name} v{name} __attribute__((section("{name}"))) = {{ {values} }};')
        dump = re.search(rf"on .*(?:\b{machine}\b|every machine).*:\n((?: +\d+  .*\n?)+)", block)[1]
        expected[name] = bytes.fromhex(re.sub(r"(?m)^ +\d+  ", "", dump))
    assert len(expected) == RECORDS
    compile_c(machine, "new.h", lines)
    dumps = [f"--dump-section={name}={name}.bin" for name in expected]
    subprocess.check_call(["objcopy", *dumps, "check.o"])
    for name, contents in expected.items():
        assert Path(f"{name}.bin").read_bytes() == contents, f"{name} differs on {machine}"


def check_library_types():
    """A header compiles by itself if its input did."""
    for header, name in LIBRARY_TYPES.items():
        Path("uses.h").write_text(f"#include <{header}>\nstruct A {{ {name} *a; }};\n"
                                  "struct B { long b; };\n")
        command = [os.environ["PROGRAM"], "--only", "declarations", "machines", "uses.h"]
        result = subprocess.run(command, capture_output=True)
        assert result.returncode == 1 and b"struct A" in result.stdout, result
        subprocess.run(["gcc", "-std=c11", "-fsyntax-only", "-xc", "-"], input=result.stdout, check=True)


if platform.machine() != "x86_64" or not (shutil.which("gcc") and shutil.which("objcopy")):
    Path(os.environ["SKIP_FILE"]).write_text("this needs gcc and objcopy for x86-64")
    sys.exit(0)

Path("machines").write_text("".join(f"machine {name} {{ {rules} }}\n"
                                    for name, (rules, _) in MACHINES.items()))
Path("old.h").write_text(declarations())
Path("new.h").write_text(section("declarations"))
for each in MACHINES:
    check_tables(each, section("tables"))
    check_samples(each, section("samples"))
check_library_types()

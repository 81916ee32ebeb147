#!/usr/bin/env python3
# Runs the built program, $PROGRAM, on large inputs of several shapes, and prints how long each took.
import os
import random
import re
import subprocess
import time


def report(label, types, samples, layout="c"):
    with open("types", "w") as file:
        file.write(types)
    start = time.monotonic()
    run = subprocess.run([os.environ["PROGRAM"], "--layout", layout, "types"], input=samples,
                         text=True, stdout=subprocess.PIPE, check=True, timeout=120)
    print(f"{label}, {layout}: {time.monotonic() - start:.2f} s", flush=True)
    return run.stdout


def totals(label, types, samples, layout="c"):
    """Returns the bytes before and after."""
    text = report(label, types, samples, layout)
    row = re.search(r"^// bytes +([\d,]+) +([\d,]+)", text, re.MULTILINE)
    return tuple(int(number.replace(",", "")) for number in row.groups())


def deep_list(length):
    sample = "L = " + "Cons(1, " * length + "Nil" + ")" * length
    _, after = totals("deep list", "enum L { Nil, Cons(u64, L) }", sample)
    assert after == 16 + 32 * length


def many_samples(count):
    types = "enum E { Move { x: i32, y: i32 }, Dump([u64; 64]) }"
    samples = "E = Move { x: 1024, y: -768 }\n" * count
    assert totals("many samples", types, samples) == (520 * count, 16 * count)


def wide_enum(width):
    variants = ", ".join(f"V{n}(u32, [u64; {n % 40 + 2}])" for n in range(width))
    assert totals("wide enum", f"enum E {{ Small, {variants} }}", "E = Small") == (344, 16)


def needless_boxes(width):
    variants = ", ".join(f"V{n}(Box<[u64; 8]>)" for n in range(width))
    samples = "".join(f"E = V{n}([1, 2, 3, 4, 5, 6, 7, 8])\n" for n in range(width))
    assert totals("needless boxes", f"enum E {{ {variants} }}", samples) == (96 * width, 72 * width)


def unsampled_boxes(width):
    variants = ", ".join(f"V{n}(u32, Box<[u64; {n % 40 + 2}]>)" for n in range(width))
    text = report("unsampled boxes", f"enum E {{ Small, {variants} }}", "E = Small")
    assert text.count("Box<") == text.count("no advice") == width


def hidden_tag(width):
    """The tag only hides in the String once every other variant is boxed."""
    variants = ", ".join(f"V{n}([u8; 20])" for n in range(width))
    types = f"enum E {{ Text(String), {variants} }}"
    assert totals("hidden tag", types, 'E = Text("")', "rust") == (32, 24)


def nested_types(depth):
    types = "".join(f"struct T{n}(u64, T{n + 1})\n" for n in range(depth))
    types += f"struct T{depth}(Option<[u64; 9]>)"
    sample = "T0 = " + "".join(f"T{n}(1, " for n in range(depth)) + f"T{depth}(None)" + ")" * depth
    assert totals("nested types", types, sample) == (8 * depth + 80, 8 * depth + 8)


def nested_enums(count, width, layout):
    """Nothing gains until every array is boxed, and no two arrays have the same size."""
    def inner(number):
        variants = ", ".join(f"V{n}([u8; {100_000 + n * count + number}])" for n in range(width))
        return f"enum E{number} {{ Ping(u32), {variants} }}\n"

    variants = ", ".join(f"I{n}(E{n})" for n in range(count))
    types = f"enum M {{ {variants} }}\n" + "".join(map(inner, range(count)))
    samples = "".join(f"M = I{n}(Ping(1))\n" for n in range(count))
    _, after = totals("nested enums", types, samples, layout)
    assert after == 24 * count


def unrelated_families(count):
    """Each family is an enum of two wide enums, with arrays of its own size."""
    def family(number):
        variants = ", ".join(f"V{n}([u8; {4096 + number}])" for n in range(11))
        return (f"enum M{number} {{ In(A{number}), Out(B{number}) }}\n"
                + "".join(f"enum {name}{number} {{ Ping(u32), {variants} }}\n" for name in "AB"))

    samples = "".join(f"M{n} = In(Ping(1)) M{n} = Out(Ping(1))\n" for n in range(count))
    _, after = totals("unrelated families", "".join(map(family, range(count))), samples)
    assert after == 48 * count


def large_attributes(size):
    """Very many attributes, and ones that are very deep or that nearly end very often."""
    hashes = "#" * 1000
    near_misses = f'"{hashes[1:]}]' * (size // 100)
    types = ("#[a]\n" * size
             + "#" + "[" * size + "]" * size + "\n"
             + f'#[r{hashes}"{near_misses}"{hashes}]\n'
             + "#[" + "'a " * size + "]\n"
             + "#[" + "/* ] " * size + "*/" * size + "]\n"
             + "#[" + "cfg_attr(a, " * size + ")" * size + "]\n"
             + "pub struct S(u8);\n")
    assert report("large attributes", types, "S = S(1)").startswith(types)


def tangle(type_count, variant_count, layout="c"):
    """Enums that hold each other at random, as in a very large syntax tree."""
    rng = random.Random(1)
    enums = [[rng.choices(range(type_count), k=rng.randint(1, 3)) for _ in range(variant_count)]
             for _ in range(type_count)]

    def declaration(number):
        variants = (f"V{at}({', '.join(f'T{field}' for field in fields)})"
                    for at, fields in enumerate(enums[number]))
        return f"enum T{number} {{ Leaf(u64), {', '.join(variants)} }}\n"

    def value(number, depth):
        if depth > 20 or rng.random() < 0.55:
            return "Leaf(1)"
        at = rng.randrange(variant_count)
        return f"V{at}({', '.join(value(field, depth + 1) for field in enums[number][at])})"

    types = "".join(map(declaration, range(type_count)))
    roots = rng.choices(range(type_count), k=20_000)
    samples = "".join(f"T{root} = {value(root, 0)}\n" for root in roots)
    before, after = totals(f"{type_count} tangled enums", types, samples, layout)
    assert after < before


deep_list(2_000_000)
many_samples(3_000_000)
wide_enum(2000)
needless_boxes(2000)
unsampled_boxes(2000)
nested_types(2000)
nested_enums(200, 20, "c")
nested_enums(200, 20, "rust")
unrelated_families(2000)
large_attributes(1_000_000)
tangle(5, 200)
tangle(500, 6)
hidden_tag(2000)
tangle(5, 100, "rust")
tangle(200, 6, "rust")

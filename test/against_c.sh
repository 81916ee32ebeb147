#!/bin/sh
# Checks the layout rules and the default allocator against a C compiler and glibc's malloc.
set -e

if ! command -v cc > /dev/null || ! getconf GNU_LIBC_VERSION > /dev/null 2>&1 \
  || [ "$(getconf LONG_BIT)" != 64 ]; then
  echo "this needs a C compiler and 64-bit glibc" > "$SKIP_FILE"
  exit 0
fi

cat > types << 'END'
struct Padded(u8, u128, u16)
enum Shape { Dot, Text([u8; 9]), Line(u16, f64), box Mesh(Padded) }
struct Scene(bool, [Shape; 3], Option<u32>, Option<Box<Padded>>, Vec<Shape>)
END

cat > samples << 'END'
Scene = Scene(true, [Dot, Dot, Mesh(Padded(1, 2, 3))], None, None, [Dot, Dot, Dot, Dot, Dot])
END

cat > sizes.c << 'END'
#include <malloc.h>
#include <stdint.h>
#include <stdio.h>

typedef struct { uint8_t a; unsigned __int128 b; uint16_t c; } Padded;
typedef struct {
  uint8_t tag;
  union { uint8_t text[9]; struct { uint16_t a; double b; } line; Padded *mesh; };
} Shape;
typedef struct {
  _Bool a;
  Shape b[3];
  struct { uint8_t tag; uint32_t value; } c;
  Padded *d;
  struct { Shape *items; size_t length, capacity; } e;
} Scene;

static size_t block(size_t size) { return malloc_usable_size(malloc(size)) + sizeof(size_t); }

int main(void) {
  printf("Padded %zu\nShape %zu\nScene %zu\n", sizeof(Padded), sizeof(Shape), sizeof(Scene));
  printf("bytes %zu\n", sizeof(Scene) + block(sizeof(Padded)) + block(5 * sizeof(Shape)));
}
END

cc sizes.c -o sizes
./sizes > expected
"$PROGRAM" types samples > report
awk '$1 == "//" && $2 ~ /^(Padded|Shape|Scene)$/ { print $2, $4 } $2 == "bytes" { print $2, $3 }' \
  report | diff expected -

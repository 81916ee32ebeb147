#!/bin/sh
# Checks `--layout rust` against the real compiler, on types where README.md's limit doesn't apply.
set -e

if ! rustc --version > /dev/null 2>&1 || [ "$(getconf LONG_BIT)" != 64 ]; then
  echo "this needs a 64-bit Rust compiler" > "$SKIP_FILE"
  exit 0
fi

cat > types << 'END'
struct Row(u8, u64, u8);
#[repr(C)] struct Frame { kind: u8, row: Row, is_last: bool }
struct Next(Option<Frame>);
enum Only { Just(u32) }
enum Op { Halt, Load(u32, u8), Jump(u16) }
struct Flags(Option<Option<bool>>, Option<char>, Option<Op>);
enum Value { Null, Int(i64), Text(String) }
enum Name { Short(String), Long(String) }
enum Fits { Big([bool; 4]), Small([u8; 3]) }
enum Full { Big([bool; 4]), Small([u8; 4]) }
enum Slot { Empty, Used(Box<u64>) }
struct Twice(Option<Slot>, Option<[bool; 0]>);
#[repr(u8)] enum Level { Low, High }
#[repr(i8)] enum Sign { Minus(), Zero {}, Plus }
#[repr(transparent)] struct Id(char);
#[repr(Rust)] struct Entry(u8, u64, Option<Level>, Option<Sign>, Option<Id>);
END

echo 'Only = Just(1)' | "$PROGRAM" --layout rust types > report
sed -n '/size before/,/^$/p' report | awk 'NR > 1 && NF { print $2, $(NF - 1) }' > sizes

{
  cat types
  echo 'fn main() {'
  sed -E 's/.*(struct|enum) ([A-Za-z]+).*/println!("\2 {}", std::mem::size_of::<\2>());/' types
  echo '}'
} > real.rs

rustc -A dead_code real.rs
./real | diff - sizes

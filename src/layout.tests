const byte = Layout { size: 1, alignment: 1 }
const word = Layout { size: 8, alignment: 8 }

test "a struct is padded between its fields and at its end" {
  expect byte.followed_by(word).followed_by(byte).padded() == Layout { size: 24, alignment: 8 }
  expect word.followed_by(byte).followed_by(byte).padded() == Layout { size: 16, alignment: 8 }
  expect empty.padded() == empty
}

test "a union may take its size from one alternative and its alignment from another" {
  expect byte.repeated(9).overlaid_with(word).padded() == Layout { size: 16, alignment: 8 }
}

test "a tag grows when it runs out of values" {
  expect [1, 256, 257, 65_536, 65_537].map(count => tag(count).size) == [1, 1, 2, 2, 4]
}

test "sizes fail instead of wrapping" {
  expect word.repeated(1 << 53).size == 1 << 56
  expect word.repeated(1 << 53).followed_by(byte) fails Oversized {}
  expect word.repeated(1 << 53).repeated(1 << 56) fails Oversized {}
}

test "blocks have glibc's sizes by default" {
  expect [0, 24, 25, 40, 41].map(size => Int(Machine {}.block_size(size))) == [32, 32, 48, 48, 64]
  expect Machine { header: 0, granule: 1, min_block: 0 }.block_size(13) == 13
}

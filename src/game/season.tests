test "just the control characters, line separators and direction marks aren't plain" {
  var refused = List<Int>()
  for code in 0..=0x10ffff {
    char = Char.of(u32(code)) else continue
    if not is_plain("a{char}b") { refused.push(code) }
  }

  expect refused[..65] == List.filled_by(32, i => i) + List.filled_by(33, i => 0x7f + i)
  expect refused[65..].map(code => code.hex(4)).join(" ")
    == "061c 200e 200f 2028 2029 202a 202b 202c 202d 202e 2066 2067 2068 2069"
}

expect not is_plain("\nDry") and not is_plain("Dry\n")

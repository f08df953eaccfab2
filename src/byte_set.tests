test "a set has its members and nothing else" (members: List<u8>) {
  set = ByteSet(byte => members.has(byte))
  for byte in 0..256 { expect set.has(u8(byte)) == members.has(u8(byte)) }
}

test "a run stops at an outsider in any position" (member: u8, outsider: u8) {
  if member == outsider { return }
  set = ByteSet(byte => byte != outsider)
  for at in 0..70 {
    var text = List.filled(70, member)
    text[at] = outsider
    expect set.run_end(text, 0) == at
    expect set.run_end(text, at + 1) == 70
    expect set.run_start(text, 70) == at + 1
    expect set.run_start(text, at) == 0
  }
}

test "an empty text has an empty run" {
  set = ByteSet(_ => true)
  expect set.run_end("", 0) == 0
  expect set.run_start("", 0) == 0
}

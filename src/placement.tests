test "a line is found in whatever order it's asked for" (breaks: List<Bool>, positions: List<u8>) {
  notice = breaks.map(is_break => if is_break { u8('\n') } else { u8('a') })
  var lines = Lines(notice)
  for position in positions {
    at = Int(position) % (notice.size + 1)
    expect lines.start_of(at) == notice[..at].trim_end_chars("a").size
  }
}

// Takes a character for each station, and describes the stretches. With a limit of 1, + and - are
// above it, = is exactly at it, 0 is no change and ? is unknown.
fn describe(picture: Str) -> Text {
  changes = picture.bytes.map(mark => match mark {
    '+' => 1.0000000000000002
    '-' => -5.0
    '=' => -1.0
    '0' => 0.0
    else => F64.nan()
  })

  list(List.filled_by(changes.size, k => 10.0 * F64(k)), changes, 1.0)
    .map(stretch => "{stretch.verdict} {stretch.start}-{stretch.end}")
    .join(", ")
}

test describe {
  "0=0"     => "acceptable 0-20"
  "00+00"   => "acceptable 0-10, flagged 10-30, acceptable 30-40"
  "-00+"    => "flagged 0-10, acceptable 10-20, flagged 20-30"
  "+0-"     => "flagged 0-20"
  "??"      => "unknown 0-10"
  "?0?"     => "unknown 0-20"
  "00??00"  => "acceptable 0-10, unknown 10-40, acceptable 40-50"
  "??+??+0" => "unknown 0-10, flagged 10-30, unknown 30-40, flagged 40-60"
}

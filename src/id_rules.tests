test fault_in {
  "ann"         => none
  "Lee, \"Al\"" => none
  "a=b"         => none
  "a\u{a0}b"    => none
  ""            => :empty
  "ann\u{a0}"   => :space_around
  "-1"          => :formula
  "a\u{9f}b"    => :control_char
}

test "an id with several faults is refused for the first" {
  expect fault_in("=a\t") == :space_around
  expect fault_in("=a\tb") == :formula
}

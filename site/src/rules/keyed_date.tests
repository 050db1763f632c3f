import ./helpers { march }

test "a date is spelled by its whole parts, in the order of any language" {
  for typed in ["", "3", "0305", "352026", "03/05/2026", "5.3.2026", "2026-03-05"] {
    expect is_keyed_as(march(5), typed)
  }

  for typed in ["0", "030526", "0303", "0/3", "13", "003", "030520266"] {
    expect not is_keyed_as(march(5), typed)
  }
}

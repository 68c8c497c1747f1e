// Whether the two are the same as wordings, as names, and in the order of names.
fn are_same(one: Str, other: Str) -> (Bool, Bool, Bool) {
  (
    of_wording(one) == of_wording(other),
    of_name(one) == of_name(other),
    for_order(one) == for_order(other),
  )
}

test are_same {
  "Mary", " MARY "               => (true, true, true)
  "Máire", "Ma\u{301}ire"        => (true, true, true)
  "Máire", "Maire"               => (false, true, true)
  "McCarthy", "Mc Carthy"        => (true, true, false)
  "McCarthy", "Mc\u{200b}Carthy" => (true, true, false)
  "O'Shea", "O’Shea"             => (true, true, true)
  "O'Shea", "OʼShea"             => (true, true, true)
  "O'Shea", "O´Shea"             => (true, false, false)
  "O'Shea", "OShea"              => (true, false, false)
  "Ann-Walsh", "Ann–Walsh"       => (true, true, true)
  "Ann-Walsh", "Ann Walsh"       => (true, false, false)
  "Mary", "Mary."                => (true, false, false)
  "Mary", "Mary+"                => (false, false, false)
}

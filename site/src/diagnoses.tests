test "no sign is taken by an earlier diagnosis" {
  for diagnosis in diagnoses {
    expect diagnosis.signs.all(sign => diagnose(sign) == diagnosis)
  }
}

test "an unfamiliar error gets no diagnosis" {
  expect diagnose("Package tikz Error: Giving up on this path.") is none
}

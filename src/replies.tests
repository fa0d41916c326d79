test "a halt gives the same reason as the refusal that began it" (refusal: Refusal) {
  expect refused(refusal).starts_with("refused {refusal.reason()} ")
}

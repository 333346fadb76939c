test "a branch's goals may fill its room, and no more" {
  var goals = Goals()
  for subject in Subject.all[..5] { expect goals.set(:highgate, subject, 54) }
  expect not goals.set(:highgate, :science, 11) and goals.at(:highgate, :science) == 0
  expect goals.set(:highgate, :science, 10)
  expect not goals.set(:highgate, :science, 11) and goals.at(:highgate, :science) == 10

  // A goal that's replaced doesn't count, and nor do another branch's.
  expect goals.set(:highgate, :romance, 53) and goals.set(:highgate, :science, 11)
  expect goals.set(:wharf, :poetry, 54) and goals.at(:highgate, :poetry) == 0
}

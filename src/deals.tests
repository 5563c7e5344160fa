test "an offer can be signed until the moment of its deadline" {
  deadline = Moment.epoch() + 1h
  offer = Status.open(deadline)
  expect offer.after(:sign(1), deadline - 1ms) == :signed
  expect offer.after(each(Action.sign(1), Action.withdraw), deadline) == :expired
  expect Status.signed.as_of(deadline + 1h) == :signed
}

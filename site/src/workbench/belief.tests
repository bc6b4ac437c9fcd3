import /share/machine { compass }

const first = compass(30)
const second = compass(29)
const third = compass(28)

fn minute(count: Int) -> Moment { Moment.checked_from_ms(count * 60_000) else never }

// The draft had `first` since minute 1, and the save of `second` wasn't answered.
fn after_one_silence() -> Belief { unanswered(second, [first], had: first, edited: minute(1)) }

test "a tab that's sure only saves over the machine that it's sure of" {
  expect Belief.sure(first).candidates(minute(each(1, 2))) == [first]
}

test "an unanswered save may still be on its way, if the draft hasn't been saved since" {
  expect after_one_silence().candidates(minute(1)) == [first, second]
}

test "if it has been saved since, only another tab can have put the old machine back" {
  expect after_one_silence().candidates(minute(2)) == [second]
}

test "a second unanswered save keeps the first as a candidate, until that's known to be passed" {
  not_arrived = unanswered(third, [first, second], had: first, edited: minute(1))
  expect not_arrived.candidates(minute(1)) == [first, second, third]
  expect not_arrived.candidates(minute(2)) == [second, third]

  arrived = unanswered(third, [second], had: second, edited: minute(2))
  expect arrived.candidates(minute(2)) == [second, third]
  expect arrived.candidates(minute(3)) == [third]
}

test "another tab's machine is never a candidate" {
  belief = unanswered(second, [first], had: third, edited: minute(1))
  expect belief.candidates(minute(each(1, 2))) == [first, second]
}

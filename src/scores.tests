const delivered_at = Moment.epoch()

fn score_if_done_after(elapsed: Duration) -> Score {
  score([Recipient { delivered_at, completed_at: delivered_at + elapsed }], delivered_at + 1h)
}

test "a success comes after delivery, and by the end of the waiting period" {
  expect score_if_done_after(each(-1h, -1ms, 0s))
    == Score { eligible: 0, successes: 0, already_done: 1 }
  expect score_if_done_after(each(1ms, 1h)) == Score { eligible: 1, successes: 1, already_done: 0 }
  expect score_if_done_after(1h + 1ms) == Score { eligible: 1, successes: 0, already_done: 0 }
}

expect Score { eligible: 3, successes: 2, already_done: 9 }.percent() == 67
expect score([], delivered_at).percent() is none

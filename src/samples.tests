// Rows for the tests that build a State by hand.
import ./state { Notice, Wording }

pub const posted = Moment.epoch()

// Its wait ends an hour after it's posted, and its final date is an hour after that.
pub fn sample_notice() -> Notice {
  wording = Wording { label: "plain", subject: "Update", body: "Please update." }
  Notice {
    title: "Laptops",
    wordings: [wording, Wording { ..wording, label: "urgent" }],
    sets: 1,
    posted_at: posted,
    trial_ends: posted + 1h,
    send_by: posted + 2h,
  }
}

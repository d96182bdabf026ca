// Gathers a trial's saved deliveries and completions into the scores that its verdict is made from.
// The spec functions say, straight from the tables, whose records and which times have to count.
import ./scores { Recipient, Score }
import ./state { Delivery, Notice, State, UnderNotice }
import ./verdicts { Verdict }

type Row = (UnderNotice, Delivery)

// Each verdict that a change saves is the one that the records saved before it call for.
pub spec fn verdicts_follow_records(before: State, after: State) -> Bool {
  every id: Text {
    if after.decisions.row(id) is some(decision) and before.decisions.row(id) is none {
      before.notices.row(id) is some(notice)
        and is_verdict_on_record(before, id, notice, decision.verdict)
    }
  }
}

spec fn is_verdict_on_record(state: State, id: Text, notice: Notice, verdict: Verdict) -> Bool {
  opaque
  any teams: List<List<Score>> {
    are_team_scores(state, id, notice, teams)
      and if verdicts.judge(teams) returns judged { judged == verdict }
  }
}

spec fn are_team_scores(state: State, id: Text, notice: Notice, teams: [List<Score>]) -> Bool {
  teams.size == notice.wordings.size and every wording, group in teams {
    group.size == notice.sets and every set, score in group {
      is_score_of(
        score,
        team_on_record(state, saved_deliveries(state, id), wording, set),
        notice.trial_ends,
      )
    }
  }
}

spec fn saved_deliveries(state: State, id: Text) -> List<Row> {
  state.deliveries.entries().filter(row => row.0.0 == id)
}

// Each person's own completion of the notice is set against the time of their own delivery.
spec fn team_on_record(state: State, rows: [Row], wording: Int, set: Int) -> List<Recipient> {
  rows
    .filter((((id, _), delivery)) => {
      state.trial_teams.row((id, delivery.team)) is some(team)
        and team.wording == wording
        and team.set == set
    })
    .map(((key, delivery)) => Recipient {
      delivered_at: delivery.at,
      completed_at: state.completions.row(key),
    })
}

spec fn is_score_of(score: Score, people: [Recipient], trial_ends: Moment) -> Bool {
  successes = people.count(person => {
    person.completed_at is some(at) and person.delivered_at < at and at <= trial_ends
  })

  already_done =
    people.count(person => person.completed_at is some(at) and at <= person.delivered_at)

  score.successes == successes
    and score.already_done == already_done
    and score.eligible == people.size - already_done
}

pub fn verdict(state: State, id: Text, notice: Notice) -> Verdict {
  claim is_verdict_on_record(state, id, notice, result)

  verdicts.judge(team_scores(state, id, notice))
}

// Returns the scores by wording, and then by set. Until the verdict, a notice's only deliveries are
// those of its trial.
fn team_scores(state: State, id: Text, notice: Notice) -> List<List<Score>> {
  claim are_team_scores(state, id, notice, result)

  rows = deliveries_of(state, id)
  var recipients = List.filled(notice.wordings.size, List.filled(notice.sets, List<Recipient>()))
  for done, (key, delivery) in rows {
    invariant recipients.size == notice.wordings.size
    invariant every wording, group in recipients {
      group.size == notice.sets
        and every set, team in group { team == team_on_record(state, rows[..done], wording, set) }
    }

    team = state.trial_teams.get((id, delivery.team)) else panic("only the trial's teams have it")
    recipient = Recipient { delivered_at: delivery.at, completed_at: state.completions.get(key) }
    recipients[team.wording][team.set].push(recipient)
  }

  recipients.map(group => group.map(team => scores.score(team, notice.trial_ends)))
}

fn deliveries_of(state: State, id: Text) -> List<Row> {
  claim result == saved_deliveries(state, id)

  rows = state.deliveries.all().under(id).to_list()
  spec saved = saved_deliveries(state, id)
  prove every row in rows { row.0.0 == id and state.deliveries.row(row.0) == row.1 }
  prove every row in rows { saved.has(row) }
  prove every row in saved { row.0.0 == id and state.deliveries.row(row.0) == row.1 }
  prove every row in saved { rows.has(row) }

  // They have the same rows, and are both in order, so they're equal.
  prove rows.strictly_sorted((a, b) => a.0 < b.0)
  prove saved.strictly_sorted((a, b) => a.0 < b.0)
  proof same_members_sorted(rows, saved, (a, b) => a.0 < b.0)
  rows
}

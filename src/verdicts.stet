// Compares each wording with the default, and says whether any difference is convincing.
import big { Integer }
import ./chance { Lead, Millionths }
import ./scores { Score }

pub const default_wording = 0

// If the wordings all work equally well, at most one trial in twenty may be called convincing. The
// challengers, which are the wordings other than the default, share that risk equally.
const false_alarm_risk = 50_000

pub type Finding = better | worse | unclear
pub data Comparison { finding: Finding, p_value: Millionths }

// The default's own group has no comparison.
pub data Group { score: Score, versus_default: Comparison? }

// There's a group for each wording. There's no winner if the trial was inconclusive.
pub data Verdict { groups: List<Group>, winner: Size? }

// The wording for everyone who wasn't in the trial.
pub fn Verdict.chosen(self) -> Size { @winner else default_wording }

// `teams[wording][set]` is the score of the team that got that wording in that matched set.
pub fn judge(teams: [List<Score>]) -> Verdict {
  require teams.size >= 2

  // Staff are never switched to a wording that did no better than the default.
  claim result.chosen() == 0
    or scores.total(teams[result.chosen()]).has_higher_rate(scores.total(teams[0]))

  // Nor to one whose lead could well be luck.
  claim result.chosen() == 0
    or (result.groups[result.chosen()].versus_default is some(found)
      and found.p_value * (teams.size - 1) <= 50_000)

  // Each group shows its own teams' total, and how those teams did against the default's.
  claim result.groups.size == teams.size and result.groups[0].versus_default is none
  claim every at in 0..teams.size { result.groups[at].score == scores.total(teams[at]) }
  claim every at in 1..teams.size {
    result.groups[at].versus_default == compare(teams[at], teams[0], teams.size - 1)
  }

  claim is_right_winner(result.groups, result.winner)

  groups = List.filled_by(teams.size, wording => Group {
    score: scores.total(teams[wording]),
    versus_default: if wording == default_wording {
      none
    } else {
      compare(teams[wording], teams[default_wording], challengers: teams.size - 1)
    },
  })

  Verdict { winner: winner_among(groups), groups }
}

spec fn Group.was(self, finding: Finding) -> Bool { @versus_default?.finding == finding }

// This allows just one answer for any groups.
spec fn is_right_winner(groups: [Group], winner: Size?) -> Bool {
  default_beat_all = every at in 1..groups.size { groups[at].was(:worse) }
  best = winner
    else return not default_beat_all and every group in groups { not group.was(:better) }

  if best == 0 { return default_beat_all }

  // Of those that beat the default, none has a higher rate, and none before it has the same.
  best < groups.size and groups[best].was(:better) and every at, rival in groups {
    if rival.was(:better) {
      not rival.score.has_higher_rate(groups[best].score)
        and (at >= best or groups[best].score.has_higher_rate(rival.score))
    }
  }
}

fn winner_among(groups: [Group]) -> Size? {
  proved require groups.size >= 2 and groups[0].versus_default is none
  proved require every at in 1..groups.size { groups[at].versus_default is not none }
  proved require every group in groups {
    if group.was(:better) { group.score.eligible > 0 }
  }

  claim is_right_winner(groups, result)

  var best: Size? = none
  for at, group in groups {
    invariant if best is some(leader) {
      0 < leader < at and is_right_winner(groups[..at], leader)
    } else {
      every earlier in 0..at { not groups[earlier].was(:better) }
    }

    if group.versus_default?.finding != :better { continue }
    if best is some(leader) and not group.score.has_higher_rate(groups[leader].score) { continue }
    best = at
  }

  default_beat_all = groups.all(group => group.versus_default?.finding is none | some(:worse))
  if default_beat_all { default_wording } else { best }
}

fn compare(challenger: [Score], default: [Score], challengers: Size) -> Comparison {
  require challenger.size == default.size
  claim result.p_value == chance.p_value(leads(challenger, default))

  claim (result.finding is :better)
    == (result.p_value * challengers <= 50_000
      and leads(challenger, default).sum(lead => lead.value()) > 0
      and scores.total(challenger).has_higher_rate(scores.total(default)))

  claim (result.finding is :worse)
    == (result.p_value * challengers <= 50_000
      and leads(challenger, default).sum(lead => lead.value()) < 0
      and scores.total(default).has_higher_rate(scores.total(challenger)))

  by_set = leads(challenger, default)
  p_value = chance.p_value(by_set)
  if not is_convincing(p_value, challengers) { return Comparison { finding: :unclear, p_value } }

  // A wording may win in many small teams and lose in a few large ones. That's no clear result, so
  // the count by teams and the count by people have to agree.
  by_teams = chance.total(by_set).sign()
  (ours, theirs) = (scores.total(challenger), scores.total(default))
  finding: Finding = if by_teams > 0 and ours.has_higher_rate(theirs) {
    :better
  } else if by_teams < 0 and theirs.has_higher_rate(ours) {
    :worse
  } else {
    :unclear
  }

  Comparison { finding, p_value }
}

// The challenger's lead in each set. It's 0, which is no evidence either way, if one of the two
// teams had nobody left to persuade.
fn leads(challenger: [Score], default: [Score]) -> List<Lead> {
  require challenger.size == default.size
  claim result.size == challenger.size
  claim every set, lead in result {
    parts = scores.common_denominator(challenger + default)
    if challenger[set].rate(parts) is some(ours) and default[set].rate(parts) is some(theirs) {
      lead.value() == ours.value() - theirs.value()
    } else {
      lead.value() == 0
    }
  }

  parts = scores.common_denominator(challenger + default)
  List.filled_by(challenger.size, set => {
    ours = challenger[set].rate(parts) else return Integer.from_int(0)
    theirs = default[set].rate(parts) else return Integer.from_int(0)
    ours.sub(theirs)
  })
}

fn is_convincing(p_value: Millionths, challengers: Size) -> Bool {
  p_value * challengers <= false_alarm_risk
}

// With fewer sets than this, even a wording that wins every one of them isn't convincing.
pub fn sets_needed(wordings: Size) -> Size {
  var clean_sweep = List<Lead>()
  while not is_convincing(chance.p_value(clean_sweep), wordings - 1) {
    clean_sweep.push(Integer.from_int(1))
  }

  clean_sweep.size
}

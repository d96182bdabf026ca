// Compares each wording with the default, and says whether any difference is convincing.
import ./chance { Lead, Millionths }
import ./scores { Score }

pub const default_wording = 0

// If the wordings all work equally well, at most one trial in twenty may be called convincing. The
// challengers, which are the wordings other than the default, share that risk equally.
const false_alarm_risk = 50_000

pub type Finding = better | worse | unclear
pub data Comparison { finding: Finding, p_value: Millionths }

// The default's own group has no comparison.
pub data Group { score: Score, versus_default: Comparison? }

// There's a group for each wording. There's no winner if the trial was inconclusive.
pub data Verdict { groups: List<Group>, winner: Size? }

// The wording for everyone who wasn't in the trial.
pub fn Verdict.chosen(self) -> Size { @winner else default_wording }

// `teams[wording][set]` is the score of the team that got that wording in that matched set.
pub fn judge(teams: [List<Score>]) -> Verdict {
  require teams.size >= 2

  // Staff are never switched to a wording that did no better than the default.
  claim result.chosen() == 0
    or scores.total(teams[result.chosen()]).has_higher_rate(scores.total(teams[0]))

  // Nor to one whose lead could well be luck.
  claim result.chosen() == 0
    or (result.groups[result.chosen()].versus_default is some(found)
      and found.p_value * (teams.size - 1) <= 50_000)

  groups = List.filled_by(teams.size, wording => Group {
    score: scores.total(teams[wording]),
    versus_default: if wording == default_wording {
      none
    } else {
      compare(teams[wording], teams[default_wording], challengers: teams.size - 1)
    },
  })

  Verdict { winner: winner_among(groups), groups }
}

fn winner_among(groups: [Group]) -> Size? {
  claim if result is some(at) and at != 0 {
    at < groups.size and groups[at].versus_default?.finding == :better
  }

  var best: Size? = none
  for at, group in groups {
    if group.versus_default?.finding != :better { continue }
    if best is some(leader) and not group.score.has_higher_rate(groups[leader].score) { continue }
    best = at
  }

  default_beat_all = groups.all(group => group.versus_default?.finding is none | some(:worse))
  if default_beat_all { default_wording } else { best }
}

fn compare(challenger: [Score], default: [Score], challengers: Size) -> Comparison {
  require challenger.size == default.size
  claim if result.finding is :better {
    scores.total(challenger).has_higher_rate(scores.total(default))
      and result.p_value * challengers <= 50_000
  }

  var leads = List<Lead>()
  for set, team in challenger {
    if team.percent() is some(ours) and default[set].percent() is some(theirs) {
      leads.push(ours - theirs)
    }
  }

  p_value = chance.p_value(leads)
  if not is_convincing(p_value, challengers) { return Comparison { finding: :unclear, p_value } }

  // A wording may win in many small teams and lose in a few large ones. That's no clear result, so
  // the count by teams and the count by people have to agree.
  by_teams = leads.sum(lead => Int(lead))
  (ours, theirs) = (scores.total(challenger), scores.total(default))
  finding: Finding = if by_teams > 0 and ours.has_higher_rate(theirs) {
    :better
  } else if by_teams < 0 and theirs.has_higher_rate(ours) {
    :worse
  } else {
    :unclear
  }

  Comparison { finding, p_value }
}

fn is_convincing(p_value: Millionths, challengers: Size) -> Bool {
  p_value * challengers <= false_alarm_risk
}

// With fewer sets than this, even a wording that wins every one of them isn't convincing.
pub fn sets_needed(wordings: Size) -> Size {
  var clean_sweep = List<Lead>()
  while not is_convincing(chance.p_value(clean_sweep), wordings - 1) { clean_sweep.push(1) }
  clean_sweep.size
}

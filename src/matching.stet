// Chooses the teams for a trial. They go in as matched sets: as many teams as there are wordings,
// from one site and of about one size. Each wording gets one team of each set, by lot. That's what
// balances the groups, and what lets a comparison tell a real difference from the luck of the draw.
import random { Rng }

pub type Headcount = Size where it >= 1
pub type GroupCount = Size where it >= 2
pub type TrialPercent = Int where 1 <= it <= 100

pub data Team { name: Text, site: Text, size: Headcount }

// How alike the sizes in a set are, from best to worst.
type Fit = tight | close | loose | poor

fn Fit.allows(self, smallest: Headcount, largest: Headcount) -> Bool {
  match self {
    :tight => largest * 4 <= smallest * 5
    :close => largest <= smallest * 2
    :loose => largest <= smallest * 4
    :poor => true
  }
}

data MatchedSet { teams: List<Team>, fit: Fit }

// Returns sets that hold about `percent` of the teams, or as many as can be matched. The first team
// of each set gets the first wording, and so on.
pub fn draw_sets(
  teams: [Team],
  groups: GroupCount,
  percent: TrialPercent,
  edit rng: Rng,
) -> List<List<Team>> {
  var sets = List<MatchedSet>(), spares = List<Team>()
  for _, at_site in teams.group_by(team => team.site) {
    unmatched = add_sets(edit sets, at_site, groups, edit rng)

    // Sites with too few teams for a set still take part, in sets that mix sites. Each gives just
    // one team to those, so that no group has two more of a site's teams than another has.
    if rng.choice(unmatched) is some(spare) { spares.push(spare) }
  }

  _ = add_sets(edit sets, spares, groups, edit rng)

  // Shuffling first spreads the trial over the sites.
  rng.shuffle(edit sets)
  sets.sort_by(set => Int(set.fit))
  sets.truncate(max(teams.size * percent / 100 / groups, 1))

  for edit set in sets { rng.shuffle(edit set.teams) }
  sets.map(set => set.teams)
}

// Makes as many sets as it can, the best fits first, and returns the teams that are left over.
fn add_sets(
  edit sets: List<MatchedSet>,
  take teams: List<Team>,
  groups: GroupCount,
  edit rng: Rng,
) -> List<Team> {
  rng.shuffle(edit teams)  // so that names don't break ties
  teams.sort_by(team => team.size)

  for fit in Fit.all {
    var unmatched = List<Team>()
    for team in take teams {
      largest = team.size
      unmatched.push(team)
      start = unmatched.size - groups
      if start >= 0 and fit.allows(unmatched[start].size, largest) {
        sets.push(MatchedSet { teams: unmatched.split_off(start), fit })
      }
    }

    teams = unmatched
  }

  teams
}

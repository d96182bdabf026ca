// Chooses the teams for a trial. They go in as matched sets: as many teams as there are wordings,
// from one site and of about one size. Each wording gets one team of each set, by lot. That's what
// balances the groups, and what lets a comparison tell a real difference from the luck of the draw.
import random { Rng }

pub type Headcount = Size where it >= 1
pub type GroupCount = Size where it >= 2
pub type TrialPercent = Int where 1 <= it <= 100

pub data Team { name: Text, site: Text, size: Headcount }

// How alike the sizes in a set are, from best to worst.
type Fit = tight | close | loose | poor

fn Fit.allows(self, smallest: Headcount, largest: Headcount) -> Bool {
  match self {
    :tight => largest * 4 <= smallest * 5
    :close => largest <= smallest * 2
    :loose => largest <= smallest * 4
    :poor => true
  }
}

data MatchedSet { teams: List<Team>, fit: Fit }

// Returns sets that hold about `percent` of the teams, or as many as can be matched and keep the
// groups balanced. The first team of each set gets the first wording, and so on.
pub fn draw_sets(
  teams: [Team],
  groups: GroupCount,
  percent: TrialPercent,
  edit rng: Rng,
) -> List<List<Team>> {
  var sets = List<MatchedSet>(), spares = List<Team>()
  for _, at_site in teams.group_by(team => team.site) {
    unmatched = add_sets(edit sets, at_site, groups, edit rng)

    // Sites with too few teams for a set still take part, in sets that mix sites. Each gives just
    // one team to those, so that no group has two more of a site's teams than another has.
    if rng.choice(unmatched) is some(spare) { spares.push(spare) }
  }

  _ = add_sets(edit sets, spares, groups, edit rng)

  // Shuffling first spreads the trial over the sites.
  rng.shuffle(edit sets)
  sets.sort_by(set => Int(set.fit))
  var chosen =
    balanced_sets(sets.map(set => set.teams), max(teams.size * percent / 100 / groups, 1))

  for edit set in chosen { rng.shuffle(edit set) }
  chosen
}

// No group may have over a quarter more people than another, rounded up. This takes the first sets
// that keep to that even if one group gets the largest team of every set, and another the smallest.
// The lot can then be free, as the p-value assumes. Drawing it again until the groups looked even
// could make false alarms likelier than the report says.
fn balanced_sets(sets: [List<Team>], wanted: Size) -> List<List<Team>> {
  var chosen = List<List<Team>>(), fewest = 0, most = 0
  for set in sets {
    if chosen.size == wanted { break }
    sizes = set.map(team => team.size)
    smallest = sizes.min() else panic("a set has a team for each wording")
    largest = sizes.max() else panic("a set has a team for each wording")
    if most + largest > ((fewest + smallest) * 5).ceil_div(4) { continue }
    fewest += smallest
    most += largest
    chosen.push(set)
  }

  chosen
}

// Makes as many sets as it can, the best fits first, and returns the teams that are left over.
fn add_sets(
  edit sets: List<MatchedSet>,
  take teams: List<Team>,
  groups: GroupCount,
  edit rng: Rng,
) -> List<Team> {
  rng.shuffle(edit teams)  // so that names don't break ties
  teams.sort_by(team => team.size)

  for fit in Fit.all {
    var unmatched = List<Team>()
    for team in take teams {
      largest = team.size
      unmatched.push(team)
      start = unmatched.size - groups
      if start >= 0 and fit.allows(unmatched[start].size, largest) {
        sets.push(MatchedSet { teams: unmatched.split_off(start), fit })
      }
    }

    teams = unmatched
  }

  teams
}

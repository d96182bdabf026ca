// Chooses the teams for a trial. They go in as matched sets: as many teams as there are wordings,
// from one site and of about one size. Each wording gets one team of each set, by lot. That's what
// balances the groups, and what lets a comparison tell a real difference from the luck of the draw.
part balance

import random { Rng }

pub type Headcount = Size where it >= 1
pub type GroupCount = Size where it >= 2
pub type TrialPercent = Int where 1 <= it <= 100

pub data Team { name: Text, site: Text, size: Headcount }

// How alike the sizes in a set are, from best to worst.
type Fit = tight | close | loose | poor

fn Fit.allows(self, smallest: Headcount, largest: Headcount) -> Bool {
  match self {
    :tight => largest * 4 <= smallest * 5
    :close => largest <= smallest * 2
    :loose => largest <= smallest * 4
    :poor => true
  }
}

data MatchedSet { teams: List<Team>, fit: Fit }

// Returns sets that hold about `percent` of the teams, or as many as can be matched and keep the
// groups balanced. The first team of each set gets the first wording, and so on.
pub fn draw_sets(
  teams: [Team],
  groups: GroupCount,
  percent: TrialPercent,
  edit rng: Rng,
) -> List<List<Team>> {
  claim every set in result { set.size == groups }
  claim is_balanced(result, groups)

  var sets = List<MatchedSet>(), spares = List<Team>()
  by_site = teams.group_by(team => team.site)
  for _, at_site in by_site {
    invariant every set in sets { set.teams.size == groups and is_one_site(set.teams) }
    invariant every site: Text {
      count_at(spares, site) <= if _rest.has(site) { 0 } else { 1 }
    }

    unmatched = add_sets(edit sets, at_site, groups, edit rng)

    // Sites with too few teams for a set still take part, in sets that mix sites. Each gives just
    // one team to those, so that no group has two more of a site's teams than another has.
    if rng.choice(unmatched) is some(spare) { spares.push(spare) }
  }

  prove every site: Text { sets.sum(set => strays(set.teams, site)) == 0 }
  _ = add_sets(edit sets, spares, groups, edit rng)

  // Shuffling first spreads the trial over the sites.
  rng.shuffle(edit sets)
  sets.sort_by(set => Int(set.fit))
  candidates = sets.map(set => set.teams)
  prove every site: Text { candidates.sum(set => strays(set, site)) <= 1 }
  chosen = balanced_sets(candidates, max(teams.size * percent / 100 / groups, 1))
  drawn = draw_lots(chosen, edit rng)
  proof balanced_by_any_lot(drawn, groups)
  drawn
}

fn draw_lots(take sets: List<List<Team>>, edit rng: Rng) -> List<List<Team>> {
  claim result.size == (old sets).size
  claim every at, set in result { set.size == (old sets)[at].size }
  claim result.sum(set => smallest_size(set)) == (old sets).sum(set => smallest_size(set))
  claim result.sum(set => largest_size(set)) == (old sets).sum(set => largest_size(set))
  claim every site: Text {
    result.sum(set => strays(set, site)) == (old sets).sum(set => strays(set, site))
  }

  for edit set in sets {
    invariant sets.size == (old sets).size
    invariant every at in 0..sets.size { is_alike(sets[at], (old sets)[at]) }

    rng.shuffle(edit set)
  }

  sets
}

// No group may have over a quarter more people than another, rounded up. This takes the first sets
// that keep to that even if one group gets the largest team of every set, and another the smallest.
// The lot can then be free, as the p-value assumes. Drawing it again until the groups looked even
// could make false alarms likelier than the report says.
fn balanced_sets(sets: [List<Team>], wanted: Size) -> List<List<Team>> {
  claim every set in result { sets.has(set) }
  claim result.sum(set => largest_size(set)) * 4 <= result.sum(set => smallest_size(set)) * 5 + 3
  claim every site: Text {
    result.sum(set => strays(set, site)) <= sets.sum(set => strays(set, site))
  }

  var chosen = List<List<Team>>(), fewest = 0, most = 0
  for done, set in sets {
    invariant fewest == chosen.sum(one => smallest_size(one))
      and most == chosen.sum(one => largest_size(one))
    invariant most * 4 <= fewest * 5 + 3
    invariant every one in chosen { sets.has(one) }
    invariant every site: Text {
      chosen.sum(one => strays(one, site)) <= sets[..done].sum(one => strays(one, site))
    }

    sizes = set.map(team => team.size)
    low = sizes.min() else panic("a set has a team for each wording")
    high = sizes.max() else panic("a set has a team for each wording")
    if chosen.size == wanted or most + high > ((fewest + low) * 5).ceil_div(4) { continue }
    fewest += low
    most += high
    chosen.push(set)
  }

  chosen
}

// Makes as many sets as it can, the best fits first, and returns the teams that are left over.
fn add_sets(
  edit sets: List<MatchedSet>,
  take teams: List<Team>,
  groups: GroupCount,
  edit rng: Rng,
) -> List<Team> {
  proved require every set in sets { set.teams.size == groups }
  claim every set in sets { set.teams.size == groups }
  claim every team in result { (old teams).has(team) }
  claim if is_one_site(old teams) and every set in old sets { is_one_site(set.teams) } {
    every set in sets { is_one_site(set.teams) }
  }

  claim every site: Text {
    sets.sum(set => strays(set.teams, site))
      <= (old sets).sum(set => strays(set.teams, site)) + count_at(old teams, site)
  }

  rng.shuffle(edit teams)  // so that names don't break ties
  teams.sort_by(team => team.size)

  for fit in Fit.all {
    var unmatched = List<Team>()
    for done, team in teams {
      invariant every site: Text {
        sets.sum(set => strays(set.teams, site))
            + count_at(unmatched, site)
            + count_at(teams[done..], site)
          <= (old sets).sum(set => strays(set.teams, site)) + count_at(old teams, site)
      }

      unmatched.push(team)
      start = unmatched.size - groups
      if start >= 0 and fit.allows(unmatched[start].size, team.size) {
        sets.push(MatchedSet { teams: unmatched.split_off(start), fit })
      }
    }

    teams = unmatched
  }

  teams
}

// Chooses the teams for a trial. They go in as matched sets: as many teams as there are wordings,
// from one site and of about one size. Each wording gets one team of each set, by lot. That's what
// balances the groups, and what lets a comparison tell a real difference from the luck of the draw.
part balance

import random { Rng }

pub type Headcount = Size where it >= 1
pub type GroupCount = Size where it >= 2
pub type TrialPercent = Int where 1 <= it <= 100

pub data Team { name: Text, site: Text, size: Headcount }

// How alike the sizes in a set are, from best to worst. The first two are balanced on their own.
type Fit = tight | near | close | loose | poor

fn Fit.allows(self, smallest: Headcount, largest: Headcount) -> Bool {
  match self {
    :tight => largest * 4 <= smallest * 5
    :near => largest * 4 <= smallest * 5 + 3
    :close => largest <= smallest * 2
    :loose => largest <= smallest * 4
    :poor => true
  }
}

data MatchedSet { teams: List<Team>, fit: Fit }

// Returns sets that hold about `percent` of the teams, or as many as can be matched and keep the
// groups balanced. The first team of each set gets the first wording, and so on.
pub fn draw_sets(
  teams: [Team],
  groups: GroupCount,
  percent: TrialPercent,
  edit rng: Rng,
) -> List<List<Team>> {
  claim every set in result { set.size == groups }
  claim is_balanced(result, groups)

  var sets = List<MatchedSet>()
  by_site = teams.group_by(team => team.site)
  for _, at_site in by_site {
    invariant every set in sets { set.teams.size == groups and is_one_site(set.teams) }

    add_sets(edit sets, at_site, groups, edit rng)
  }

  // A team that has no usable match at its own site may have one at another.
  usable = names_in(balanced_sets(best_first(sets, edit rng), sets.size))
  mixed = mixed_sets(teams.filter(team => not usable.has(team.name)), groups, edit rng)
  taken = names_in(mixed.map(set => set.teams))
  sets.retain(set => not set.teams.any(team => taken.has(team.name)))
  prove every site: Text { sets.sum(set => strays(set.teams, site)) == 0 }

  candidates = best_first(sets + mixed, edit rng)
  prove every set in candidates { set.size == groups }
  chosen = balanced_sets(candidates, max(teams.size * percent / 100 / groups, 1))
  drawn = draw_lots(chosen, edit rng)
  proof balanced_by_any_lot(drawn, groups)
  drawn
}

fn names_in(sets: [List<Team>]) -> Set<Text> {
  Set.of(sets.flat_map(set => set.map(team => team.name)))
}

// Shuffling first spreads the trial over the sites.
fn best_first(take sets: List<MatchedSet>, edit rng: Rng) -> List<List<Team>> {
  claim every teams in result {
    any set in old sets { set.teams == teams }
  }

  claim every site: Text {
    result.sum(set => strays(set, site)) == (old sets).sum(set => strays(set.teams, site))
  }

  rng.shuffle(edit sets)
  sets.sort_by(set => Int(set.fit))
  sets.map(set => set.teams)
}

fn draw_lots(take sets: List<List<Team>>, edit rng: Rng) -> List<List<Team>> {
  claim result.size == (old sets).size
  claim every at, set in result { set.size == (old sets)[at].size }
  claim result.sum(set => smallest_size(set)) == (old sets).sum(set => smallest_size(set))
  claim result.sum(set => largest_size(set)) == (old sets).sum(set => largest_size(set))
  claim every site: Text {
    result.sum(set => strays(set, site)) == (old sets).sum(set => strays(set, site))
  }

  for edit set in sets {
    invariant sets.size == (old sets).size
    invariant every at in 0..sets.size { is_alike(sets[at], (old sets)[at]) }

    rng.shuffle(edit set)
  }

  sets
}

// No group may have over a quarter more people than another, rounded up. This takes the first sets
// that keep to that even if one group gets the largest team of every set, and another the smallest.
// The lot can then be free, as the p-value assumes. Drawing it again until the groups looked even
// could make false alarms likelier than the report says.
fn balanced_sets(sets: [List<Team>], wanted: Size) -> List<List<Team>> {
  claim every set in result { sets.has(set) }
  claim result.sum(set => largest_size(set)) * 4 <= result.sum(set => smallest_size(set)) * 5 + 3
  claim every site: Text {
    result.sum(set => strays(set, site)) <= sets.sum(set => strays(set, site))
  }

  var chosen = List<List<Team>>(), fewest = 0, most = 0
  for done, set in sets {
    invariant fewest == chosen.sum(one => smallest_size(one))
      and most == chosen.sum(one => largest_size(one))
    invariant most * 4 <= fewest * 5 + 3
    invariant every one in chosen { sets.has(one) }
    invariant every site: Text {
      chosen.sum(one => strays(one, site)) <= sets[..done].sum(one => strays(one, site))
    }

    sizes = set.map(team => team.size)
    low = sizes.min() else panic("a set has a team for each wording")
    high = sizes.max() else panic("a set has a team for each wording")
    if chosen.size == wanted or most + high > ((fewest + low) * 5).ceil_div(4) { continue }
    fewest += low
    most += high
    chosen.push(set)
  }

  chosen
}

// Shuffling first keeps names from breaking ties.
fn smallest_first(take teams: List<Team>, edit rng: Rng) -> List<Team> {
  claim every team in result { (old teams).has(team) }

  rng.shuffle(edit teams)
  teams.sort_by(team => team.size)
  teams
}

// Makes as many sets as it can of one site's teams, the best fits first.
fn add_sets(edit sets: List<MatchedSet>, at_site: [Team], groups: GroupCount, edit rng: Rng) {
  proved require is_one_site(at_site)
  proved require every set in sets { set.teams.size == groups and is_one_site(set.teams) }
  claim every set in sets { set.teams.size == groups and is_one_site(set.teams) }

  var teams = smallest_first(copy at_site, edit rng)
  for fit in Fit.all {
    invariant every set in sets { set.teams.size == groups and is_one_site(set.teams) }
    invariant every team in teams { at_site.has(team) }

    var unmatched = List<Team>()
    for team in teams {
      unmatched.push(team)
      start = unmatched.size - groups
      if start >= 0 and fit.allows(unmatched[start].size, team.size) {
        sets.push(MatchedSet { teams: unmatched.split_off(start), fit })
      }
    }

    teams = unmatched
  }
}

// Makes sets that mix sites, the best fits first. Each site gives at most one team to those, so
// that no group has two more of a site's teams than another has.
fn mixed_sets(spares: [Team], groups: GroupCount, edit rng: Rng) -> List<MatchedSet> {
  claim every set in result { set.teams.size == groups }
  claim every site: Text { result.sum(set => strays(set.teams, site)) <= 1 }

  // One team of each site, by lot, is tried first. Otherwise every site would give its smallest.
  var by_lot = List<Team>()
  for _, at_site in spares.group_by(team => team.site) {
    by_lot.push(at_site[rng.below(at_site.size)])
  }

  pools = [smallest_first(by_lot, edit rng), smallest_first(copy spares, edit rng)]
  var sets = List<MatchedSet>(), used_sites = Set<Text>()
  for fit in Fit.all {
    invariant are_used_once(sets, used_sites)

    for pool in pools {
      invariant are_used_once(sets, used_sites)

      var teams = List<Team>()
      for team in pool {
        invariant teams.size < groups
        invariant are_used_once(sets, used_sites)
        invariant every site: Text {
          count_at(teams, site) <= if used_sites.has(site) { 0 } else { 1 }
        }

        if used_sites.has(team.site) { continue }
        teams.retain(other => other.site != team.site and fit.allows(other.size, team.size))
        teams.push(team)
        if teams.size < groups { continue }
        spec used_before = used_sites
        used_sites.extend(teams.map(member => member.site))
        prove every site: Text {
          used_sites.has(site) == (used_before.has(site) or count_at(teams, site) > 0)
        }

        sets.push(MatchedSet { teams: replace(edit teams, []), fit })
      }
    }
  }

  sets
}

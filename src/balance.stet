// What it means for a trial's groups to be balanced, and the terms that its proof uses.
part of matching

// No group has over a quarter more people than another, rounded up, or two more of a site's teams.
pub spec fn is_balanced(sets: [List<Team>], groups: Int) -> Bool {
  every one in 0..groups {
    every other in 0..groups {
      headcount(sets, one) * 4 <= headcount(sets, other) * 5 + 3 and every site: Text {
        teams_from(sets, site, one) <= teams_from(sets, site, other) + 1
      }
    }
  }
}

pub spec fn headcount(sets: [List<Team>], group: Int) -> Int {
  sets.sum(set => set.get(group)?.size else 0)
}

pub spec fn teams_from(sets: [List<Team>], site: Text, group: Int) -> Int {
  sets.count(set => set.get(group) is some(team) and team.site == site)
}

// Nothing that this requires depends on which team of a set is in which group.
proof fn balanced_by_any_lot(sets: [List<Team>], groups: Int) {
  require every set in sets { set.size == groups }
  require sets.sum(set => largest_size(set)) * 4 <= sets.sum(set => smallest_size(set)) * 5 + 3
  require every site: Text { sets.sum(set => strays(set, site)) <= 1 }
  claim is_balanced(sets, groups)

  prove every site: Text {
    every one in 0..groups {
      every other in 0..groups {
        teams_from(sets, site, one) <= teams_from(sets, site, other) + 1
      }
    }
  } by {
    only_strays_differ(sets, site, one, other)
  }
}

proof fn only_strays_differ(sets: [List<Team>], site: Text, one: Int, other: Int) {
  require every set in sets { 0 <= one < set.size and 0 <= other < set.size }
  claim teams_from(sets, site, one)
    <= teams_from(sets, site, other) + sets.sum(set => strays(set, site))
}

spec fn count_at(teams: [Team], site: Text) -> Int { teams.count(team => team.site == site) }

spec fn is_one_site(teams: [Team]) -> Bool {
  every one in teams {
    every other in teams { one.site == other.site }
  }
}

// How many of a site's teams are in this set, if it mixes sites.
spec fn strays(teams: [Team], site: Text) -> Int {
  claim result >= 0

  if is_one_site(teams) { 0 } else { count_at(teams, site) }
}

spec fn smallest_size(teams: [Team]) -> Int {
  claim every team in teams { result <= team.size }
  claim if teams.size == 0 {
    result == 0
  } else {
    any team in teams { result == team.size }
  }

  teams.map(team => Int(team.size)).min() else 0
}

spec fn largest_size(teams: [Team]) -> Int {
  claim every team in teams { result >= team.size }
  claim if teams.size == 0 {
    result == 0
  } else {
    any team in teams { result == team.size }
  }

  teams.map(team => Int(team.size)).max() else 0
}

// Shuffling a set changes none of this.
spec fn is_alike(one: [Team], other: [Team]) -> Bool {
  one.size == other.size
    and smallest_size(one) == smallest_size(other)
    and largest_size(one) == largest_size(other)
    and every site: Text { strays(one, site) == strays(other, site) }
}

spec fn are_used_once(sets: [MatchedSet], used_sites: Set<Text>) -> Bool {
  every site: Text {
    sets.sum(set => strays(set.teams, site)) <= if used_sites.has(site) { 1 } else { 0 }
  }
}

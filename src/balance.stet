// What it means for a trial's groups to be balanced, and the terms that its proof uses.
part of matching

// No group has over a quarter more people than another, rounded up, or two more of a site's teams.
pub spec fn is_balanced(sets: [List<Team>], groups: Int) -> Bool {
  every one in 0..groups {
    every other in 0..groups {
      headcount(sets, one) * 4 <= headcount(sets, other) * 5 + 3 and every site: Text {
        teams_from(sets, site, one) <= teams_from(sets, site, other) + 1
      }
    }
  }
}

pub spec fn headcount(sets: [List<Team>], group: Int) -> Int {
  sets.sum(set => set.get(group)?.size else 0)
}

pub spec fn teams_from(sets: [List<Team>], site: Text, group: Int) -> Int {
  sets.count(set => set.get(group) is some(team) and team.site == site)
}

// Nothing that this requires depends on which team of a set is in which group.
proof fn balanced_by_any_lot(sets: [List<Team>], groups: Int) {
  require every set in sets { set.size == groups }
  require total_excess(sets) <= 3 and has_lone_strays(sets)
  claim is_balanced(sets, groups)

  prove every site: Text {
    every one in 0..groups {
      every other in 0..groups {
        teams_from(sets, site, one) <= teams_from(sets, site, other) + 1
      }
    }
  } by {
    only_strays_differ(sets, site, one, other)
  }

  prove every one in 0..groups {
    every other in 0..groups { headcount(sets, one) * 4 <= headcount(sets, other) * 5 + 3 }
  } by {
    only_excess_differs(sets, one, other)
  }
}

proof fn only_excess_differs(sets: [List<Team>], one: Int, other: Int) {
  require every set in sets { 0 <= one < set.size and 0 <= other < set.size }
  claim headcount(sets, one) * 4 <= headcount(sets, other) * 5 + total_excess(sets)
}

proof fn only_strays_differ(sets: [List<Team>], site: Text, one: Int, other: Int) {
  require every set in sets { 0 <= one < set.size and 0 <= other < set.size }
  claim teams_from(sets, site, one) <= teams_from(sets, site, other) + total_strays(sets, site)
}

spec fn count_at(teams: [Team], site: Text) -> Int { teams.count(team => team.site == site) }

spec fn is_one_site(teams: [Team]) -> Bool {
  every one in teams {
    every other in teams { one.site == other.site }
  }
}

// How many of a site's teams are in this set, if it mixes sites.
spec fn strays(teams: [Team], site: Text) -> Int {
  claim result >= 0

  if is_one_site(teams) { 0 } else { count_at(teams, site) }
}

spec fn total_strays(sets: [List<Team>], site: Text) -> Int { sets.sum(set => strays(set, site)) }

spec fn has_lone_strays(sets: [List<Team>]) -> Bool {
  every site: Text { total_strays(sets, site) <= 1 }
}

spec fn excess_of(set: [Team]) -> Int { largest_size(set) * 4 - smallest_size(set) * 5 }

spec fn total_excess(sets: [List<Team>]) -> Int { sets.sum(set => excess_of(set)) }

spec fn smallest_size(teams: [Team]) -> Int {
  claim every team in teams { result <= team.size }
  claim if teams.size == 0 {
    result == 0
  } else {
    any team in teams { result == team.size }
  }

  teams.map(team => Int(team.size)).min() else 0
}

spec fn largest_size(teams: [Team]) -> Int {
  claim every team in teams { result >= team.size }
  claim if teams.size == 0 {
    result == 0
  } else {
    any team in teams { result == team.size }
  }

  teams.map(team => Int(team.size)).max() else 0
}

// Shuffling a set changes none of this.
spec fn is_alike(one: [Team], other: [Team]) -> Bool {
  one.size == other.size
    and smallest_size(one) == smallest_size(other)
    and largest_size(one) == largest_size(other)
    and every site: Text { strays(one, site) == strays(other, site) }
}

// Swapping a team for another of its site changes none of this.
spec fn are_sited_alike(sets: [List<Team>], others: [List<Team>]) -> Bool {
  sets.size == others.size and every at, set in sets {
    set.size == others[at].size
      and every site: Text { strays(set, site) == strays(others[at], site) }
  }
}

spec fn are_by_site(spares: Map<Text, List<Team>>) -> Bool {
  every site, at_site in spares {
    every team in at_site { team.site == site }
  }
}

spec fn are_used_once(trial: [List<Team>], sets: [List<Team>], used_sites: Set<Text>) -> Bool {
  every site: Text {
    total_strays(trial, site) + total_strays(sets, site) <= if used_sites.has(site) { 1 } else { 0 }
  }
}

// Chooses the teams for a trial. They go in as matched sets: as many teams as there are wordings,
// from one site and of about one size. Each wording gets one team of each set, by lot. That's what
// balances the groups, and what lets a comparison tell a real difference from the luck of the draw.
part balance

import random { Rng }

pub type Headcount = Size where it >= 1
pub type GroupCount = Size where it >= 2
pub type TrialPercent = Int where 1 <= it <= 100

pub data Team { name: Text, site: Text, size: Headcount }

// No group may have over a quarter more people than another, rounded up, even if it gets the
// largest team of every set, and the other gets the smallest. The lot can then be free, as the
// p-value assumes. Drawing it again until the groups looked even could make false alarms likelier
// than the report says. To keep to whole numbers, this limit is counted in quarters of a person.
const quarters_per_person = 4

// Rounding up allows anything short of one more person.
const rounding_room = quarters_per_person - 1

// How far a set goes past that limit. Each person in its smallest team allows the largest a quarter
// of a person more. It's negative for a close match, which makes room for a worse one.
fn excess_between(smallest: Headcount, largest: Headcount) -> Int {
  (largest - smallest) * quarters_per_person - smallest
}

// How alike the sizes in a set are, from best to worst. The first two are balanced on their own.
type Fit = tight | near | close | loose | poor

fn Fit.allows(self, smallest: Headcount, largest: Headcount) -> Bool {
  match self {
    :tight => excess_between(smallest, largest) <= 0
    :near => excess_between(smallest, largest) <= rounding_room
    :close => largest <= smallest * 2
    :loose => largest <= smallest * 4
    :poor => true
  }
}

fn fit_of(set: [Team]) -> Fit {
  (smallest, largest) = size_range(set)
  Fit.all.first_where(fit => fit.allows(smallest, largest)) else panic("any sizes are a poor fit")
}

fn size_range(set: [Team]) -> (Headcount, Headcount) {
  claim result.0 == smallest_size(set) and result.1 == largest_size(set)

  sizes = set.map(team => team.size)
  smallest = sizes.min() else panic("a set has a team for each wording")
  largest = sizes.max() else panic("a set has a team for each wording")
  (smallest, largest)
}

fn gap(set: [Team]) -> Int {
  (smallest, largest) = size_range(set)
  largest - smallest
}

fn excess(set: [Team]) -> Int {
  claim result == excess_of(set)

  (smallest, largest) = size_range(set)
  excess_between(smallest, largest)
}

// How much more excess a trial can take.
fn room_in(sets: [List<Team>]) -> Int {
  claim result == 3 - total_excess(sets)

  rounding_room - sets.sum(set => excess(set))
}

// Returns sets that hold about `percent` of the teams, or as many as can be matched and keep the
// groups balanced. The first team of each set gets the first wording, and so on.
pub fn draw_sets(
  teams: [Team],
  groups: GroupCount,
  percent: TrialPercent,
  edit rng: Rng,
) -> List<List<Team>> {
  claim every set in result { set.size == groups }
  claim is_balanced(result, groups)

  full_trial = largest_trial(teams, groups, edit rng)
  var chosen = best_share(full_trial, max(teams.size * percent / 100 / groups, 1), edit rng)
  swap_in_closer(edit chosen, teams, edit rng)
  drawn = draw_lots(chosen, edit rng)
  proof balanced_by_any_lot(drawn, groups)
  drawn
}

// Matches as many sets as it can, in rounds. Swapping in closer matches can make room for more
// sets, and those may have closer matches too.
fn largest_trial(teams: [Team], groups: GroupCount, edit rng: Rng) -> List<List<Team>> {
  claim every set in result { set.size == groups }
  claim has_lone_strays(result)

  // The first round makes sets of any excess, since the room isn't known until it has found the
  // close matches. After that, a set that won't fit mustn't take teams from one that would.
  var trial = List<List<Team>>()
  var added = more_sets(trial, teams, groups, most_excess: none, rng: edit rng)
  while not added.is_empty() {
    invariant every set in trial { set.size == groups }
    invariant every set in added { set.size == groups }
    invariant has_lone_strays(trial)
    invariant every site: Text { total_strays(trial, site) + total_strays(added, site) <= 1 }

    trial.append(added)
    swap_in_closer(edit trial, teams, edit rng)
    added = more_sets(trial, left_out(teams, trial), groups, room_in(trial), edit rng)
  }

  trial
}

// Takes up to `wanted` of a trial's sets, the best matched first, that are balanced on their own.
fn best_share(take trial: List<List<Team>>, wanted: Size, edit rng: Rng) -> List<List<Team>> {
  sets_that_fit(best_first(trial, edit rng), room_in([]), at_most: wanted)
}

// Returns the sets of `spares` that can join a trial and keep it balanced.
fn more_sets(
  trial: [List<Team>],
  spares: [Team],
  groups: GroupCount,
  most_excess: Int?,
  edit rng: Rng,
) -> List<List<Team>> {
  proved require has_lone_strays(trial)
  claim every set in result { set.size == groups }
  claim every site: Text { total_strays(trial, site) + total_strays(result, site) <= 1 }

  var sets = List<List<Team>>()
  by_site = spares.group_by(team => team.site)
  for _, at_site in by_site { add_sets(edit sets, at_site, groups, most_excess, edit rng) }

  // A team that has no usable match at its own site may have one at another.
  room = room_in(trial)
  usable = sets_that_fit(best_first(sets, edit rng), room)
  mixed = mixed_sets(trial, left_out(spares, usable), groups, edit rng)
  taken = names_in(mixed)
  sets.retain(set => not set.any(team => taken.has(team.name)))
  prove every site: Text { total_strays(sets, site) == 0 }

  sets_that_fit(best_first(sets + mixed, edit rng), room)
}

// Swaps teams of the sets for others of their site, until no swap could shrink a set's gap and keep
// the groups balanced.
fn swap_in_closer(edit sets: List<List<Team>>, teams: [Team], edit rng: Rng) {
  claim are_sited_alike(sets, old sets)
  claim if total_excess(old sets) <= 3 { total_excess(sets) <= 3 }

  var spares = smallest_first(left_out(teams, sets), edit rng).group_by(team => team.site)
  var room = room_in(sets), has_swapped = true
  while has_swapped {
    invariant are_by_site(spares) and are_sited_alike(sets, old sets)
    invariant room == 3 - total_excess(sets) and if total_excess(old sets) <= 3 { room >= 0 }

    has_swapped = false
    for at in 0..sets.size {
      invariant are_by_site(spares) and are_sited_alike(sets, old sets)
      invariant room == 3 - total_excess(sets) and if total_excess(old sets) <= 3 { room >= 0 }

      (place, spare) = closest_swap(sets[at], spares, room) else continue
      edit at_site = spares.get(sets[at][place].site) else panic("the spare came from this map")
      room += excess(sets[at])
      swap(edit sets[at][place], edit at_site[spare])
      room -= excess(sets[at])
      has_swapped = true
    }
  }
}

// Finds the swap that would shrink a set's gap the most, as a place in the set and one among its
// site's spares.
fn closest_swap(set: [Team], spares: Map<Text, List<Team>>, room: Int) -> (Size, Size)? {
  claim if result is some((place, at)) {
    place < set.size
      and spares.get(set[place].site) is some(at_site)
      and at < at_site.size
      and excess_of(set[..place] + [at_site[at]] + set[place + 1..]) <= excess_of(set) + room
  }

  var best: (Size, Size)? = none, best_gap = gap(set)
  for place, member in set {
    at_site = spares.get(member.site) else continue
    for at, spare in at_site {
      if best_gap == 0 { return best }

      // Most spares are the same size as the one before, which has just been tried.
      if at > 0 and at_site[at - 1].size == spare.size { continue }
      swapped = set[..place] + [spare] + set[place + 1..]
      if gap(swapped) >= best_gap or excess(swapped) > excess(set) + room { continue }
      best = (place, at)
      best_gap = gap(swapped)
    }
  }

  best
}

fn names_in(sets: [List<Team>]) -> Set<Text> {
  Set.of(sets.flat_map(set => set.map(team => team.name)))
}

fn left_out(teams: [Team], sets: [List<Team>]) -> List<Team> {
  names = names_in(sets)
  teams.filter(team => not names.has(team.name))
}

// Shuffling first spreads the trial over the sites.
fn best_first(take sets: List<List<Team>>, edit rng: Rng) -> List<List<Team>> {
  claim every set in result { (old sets).has(set) }
  claim every site: Text { total_strays(result, site) == total_strays(old sets, site) }

  rng.shuffle(edit sets)
  sets.sort_by_int(set => Int(fit_of(set)))
  sets
}

fn draw_lots(take sets: List<List<Team>>, edit rng: Rng) -> List<List<Team>> {
  claim result.size == (old sets).size
  claim every at, set in result { set.size == (old sets)[at].size }
  claim total_excess(result) == total_excess(old sets)
  claim every site: Text { total_strays(result, site) == total_strays(old sets, site) }

  for edit set in sets {
    invariant sets.size == (old sets).size
    invariant every at in 0..sets.size { is_alike(sets[at], (old sets)[at]) }

    rng.shuffle(edit set)
  }

  sets
}

// Takes the first sets whose excess there's room for.
fn sets_that_fit(sets: [List<Team>], room: Int, at_most: Size? = none) -> List<List<Team>> {
  claim every set in result { sets.has(set) }
  claim total_excess(result) <= max(room, 0)
  claim every site: Text { total_strays(result, site) <= total_strays(sets, site) }

  var chosen = List<List<Team>>(), used = 0
  for done, set in sets {
    invariant used == total_excess(chosen) and used <= max(room, 0)
    invariant every site: Text {
      total_strays(chosen, site) <= total_strays(sets[..done], site)
    }

    if chosen.size == at_most or used + excess(set) > room { continue }
    used += excess(set)
    chosen.push(set)
  }

  chosen
}

// Shuffling first keeps names from breaking ties.
fn smallest_first(take teams: List<Team>, edit rng: Rng) -> List<Team> {
  claim every team in result { (old teams).has(team) }

  rng.shuffle(edit teams)
  teams.sort_by(team => team.size)
  teams
}

// Makes as many sets as it can of one site's teams, the best fits first.
fn add_sets(
  edit sets: List<List<Team>>,
  at_site: [Team],
  groups: GroupCount,
  most_excess: Int?,
  edit rng: Rng,
) {
  proved require is_one_site(at_site)
  proved require every set in sets { set.size == groups and is_one_site(set) }
  claim every set in sets { set.size == groups and is_one_site(set) }

  var teams = smallest_first(copy at_site, edit rng)
  for fit in Fit.all {
    invariant every set in sets { set.size == groups and is_one_site(set) }
    invariant every team in teams { at_site.has(team) }

    var unmatched = List<Team>()
    for team in teams {
      unmatched.push(team)
      start = unmatched.size - groups
      if start < 0 or not fit.allows(unmatched[start].size, team.size) { continue }
      if most_excess is some(most) and excess(unmatched[start..]) > most { continue }
      sets.push(unmatched.split_off(start))
    }

    teams = unmatched
  }
}

// Makes sets that mix sites, the best fits first. Each site gives at most one team to those,
// counting the ones that the trial has, so that no group has two more of a site's teams than
// another has.
fn mixed_sets(
  trial: [List<Team>],
  spares: [Team],
  groups: GroupCount,
  edit rng: Rng,
) -> List<List<Team>> {
  proved require has_lone_strays(trial)
  claim every set in result { set.size == groups }
  claim every site: Text { total_strays(trial, site) + total_strays(result, site) <= 1 }

  // One team of each site, by lot, is tried first. Otherwise every site would give its smallest.
  var by_lot = List<Team>()
  for _, at_site in spares.group_by(team => team.site) {
    by_lot.push(at_site[rng.below(at_site.size)])
  }

  pools = [smallest_first(by_lot, edit rng), smallest_first(copy spares, edit rng)]
  var sets = List<List<Team>>(), used_sites = sites_in_mixed(trial)
  for fit in Fit.all {
    for pool in pools {
      var teams = List<Team>()
      for team in pool {
        invariant teams.size < groups
        invariant are_used_once(trial, sets, used_sites)
        invariant every site: Text {
          count_at(teams, site) <= if used_sites.has(site) { 0 } else { 1 }
        }

        if used_sites.has(team.site) { continue }
        teams.retain(other => other.site != team.site and fit.allows(other.size, team.size))
        teams.push(team)
        if teams.size < groups { continue }
        spec used_before = used_sites
        used_sites.extend(teams.map(member => member.site))
        prove every site: Text {
          used_sites.has(site) == (used_before.has(site) or count_at(teams, site) > 0)
        }

        sets.push(replace(edit teams, []))
      }
    }
  }

  sets
}

fn sites_in_mixed(sets: [List<Team>]) -> Set<Text> {
  claim every site: Text { result.has(site) or total_strays(sets, site) == 0 }

  var sites = Set<Text>()
  for done, set in sets {
    invariant every site: Text { sites.has(site) or total_strays(sets[..done], site) == 0 }

    if set.any(team => team.site != set[0].site) { sites.extend(set.map(team => team.site)) }
  }

  sites
}

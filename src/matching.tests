import server/scenarios { wait }
import ./scenes {
  Draft, Trial, complete_group, deliveries, even_teams, server_time, start_trial, with_server,
}

type Site = Int where 0 <= it <= 4
type SmallHeadcount = Int where 1 <= it <= 200
type FewGroups = Int where 2 <= it <= 5

fn named(shapes: [(Site, SmallHeadcount)]) -> List<Team> {
  List.filled_by(shapes.size, at => Team {
    name: "t{at}",
    site: "s{shapes[at].0}",
    size: shapes[at].1,
  })
}

fn at_one_site(sizes: [SmallHeadcount]) -> List<Team> {
  List.filled_by(sizes.size, at => Team { name: "t{at}", site: "north", size: sizes[at] })
}

fn drawn(teams: [Team], groups: GroupCount, percent: TrialPercent, seed: Int) -> List<List<Team>> {
  var rng = random.new(seed)
  draw_sets(teams, groups, percent, edit rng)
}

fn sizes_in(sets: [List<Team>]) -> Text {
  "{sets.map(set => set.map(team => team.size).sorted()).sorted()}"
}

test "groups have equally many teams, share none, and are within one team at every site" (
  shapes: List<(Site, SmallHeadcount)>,
  groups: FewGroups,
  percent: TrialPercent,
  seed: Int,
) {
  teams = named(shapes)
  sets = drawn(teams, groups, percent, seed)
  expect sets.all(set => set.size == groups and set.all(team => teams.has(team)))
  expect Set.of(sets.flat_map(set => set.map(team => team.name))).size == sets.size * groups
  expect sets.size <= 1 or sets.size * groups * 100 <= teams.size * percent

  for site in 0..=4 {
    counts = List.filled_by(groups, group => sets.count(set => set[group].site == "s{site}"))
    expect counts.all(one => counts.all(other => one - other <= 1))
  }
}

// Whether there's a team for each group, within a quarter in size, at one site or each at its own.
fn could_be_compared(teams: [Team], groups: GroupCount) -> Bool {
  teams.any(smallest => {
    alike = teams.filter(team => smallest.size <= team.size <= (smallest.size * 5).ceil_div(4))
    by_site = alike.group_by(team => team.site)
    by_site.size >= groups or by_site.any((_, at_site) => at_site.size >= groups)
  })
}

test "a trial is refused only if no teams could be compared" (groups: FewGroups, seed: Int) {
  var rng = random.new(seed)
  for count in 0..20 {
    teams = List.filled_by(count, at => Team {
      name: "t{at}",
      site: "s{rng.below(5)}",
      size: rng.between(1, 30),
    })

    expect drawn(teams, groups, 100, seed).is_empty() != could_be_compared(teams, groups)
  }
}

type FewHeadcounts = List<SmallHeadcount> where 1 <= it.size <= 6

test "where sites are all alike, nearly every one can be in the trial" (
  sizes: FewHeadcounts,
  groups: FewGroups,
  seed: Int,
) {
  teams = List.filled_by(30 * sizes.size, at => Team {
    name: "t{at}",
    site: "s{at / sizes.size}",
    size: sizes[at % sizes.size],
  })

  expect drawn(teams, groups, 100, seed).size >= 30 / groups
}

test "teams are matched with those nearest in size" (seed: Int) {
  teams = at_one_site([50, 3, 11, 200, 10, 48, 3])
  expect sizes_in(drawn(teams, 2, 100, seed)) == "[[3, 3], [10, 11], [48, 50]]"
}

test "a closer match is taken, and the room that it leaves goes to another set" (seed: Int) {
  teams = at_one_site([1, 1, 2, 2, 3, 3, 5, 5, 10, 20, 80, 100, 100])
  expect sizes_in(drawn(teams, 2, 100, seed))
    == "[[1, 1], [2, 2], [3, 3], [5, 5], [10, 20], [100, 100]]"
}

test "the team that's left over is the odd one, at any share" (seed: Int) {
  percent = each(100, 30)
  expect sizes_in(drawn(at_one_site([4, 5, 5]), 2, percent, seed)) == "[[5, 5]]"
  expect sizes_in(drawn(at_one_site([8, 10, 10, 10]), 3, percent, seed)) == "[[10, 10, 10]]"
}

test "a closer match doesn't cost the trial a set" (seed: Int) {
  expect drawn(at_one_site([8, 10, 10, 12]), 2, 100, seed).size == 2
}

fn sorted_sizes(teams: [Team]) -> List<Int> { teams.map(team => Int(team.size)).sorted() }

fn spread(set: [Team]) -> Int { sorted_sizes(set)[set.size - 1] - sorted_sizes(set)[0] }

fn is_balanced_by_any_lot(sets: [List<Team>]) -> Bool {
  fewest = sets.sum(set => sorted_sizes(set)[0])
  fewest + sets.sum(set => spread(set)) <= (fewest * 5).ceil_div(4)
}

type FewTeams = Int where 0 <= it <= 30

fn random_roster(
  count: FewTeams,
  last_site: Site,
  largest: SmallHeadcount,
  seed: Int,
) -> List<Team> {
  var rng = random.new(seed)
  List.filled_by(count, at => Team {
    name: "t{at}",
    site: "s{rng.below(last_site + 1)}",
    size: rng.between(1, largest),
  })
}

fn staying_out(teams: [Team], sets: [List<Team>]) -> List<Team> {
  teams.filter(team => not sets.any(set => set.has(team)))
}

test "no team stays out that could replace one from its site, and make a closer set" (
  last_site: Site,
  largest: SmallHeadcount,
  groups: FewGroups,
  percent: TrialPercent,
  seed: Int,
) {
  for count in 0..=30 by 3 {
    teams = random_roster(count, last_site, largest, seed)
    for share in [100, percent] {
      sets = drawn(teams, groups, share, seed)
      expect is_balanced_by_any_lot(sets)
      for spare in staying_out(teams, sets) {
        for at, set in sets {
          for place, member in set {
            if member.site != spare.site { continue }
            var swapped = copy sets
            swapped[at][place] = spare
            expect spread(swapped[at]) >= spread(set) or not is_balanced_by_any_lot(swapped)
          }
        }
      }
    }
  }
}

test "no site's teams stay out of a full trial that has room for a set of them" (
  last_site: Site,
  largest: SmallHeadcount,
  groups: FewGroups,
  seed: Int,
) {
  for count in 0..=30 {
    teams = random_roster(count, last_site, largest, seed)
    sets = drawn(teams, groups, 100, seed)
    for _, at_site in staying_out(teams, sets).group_by(team => team.site) {
      by_size = at_site.sorted_by(team => team.size)
      for end in groups..=by_size.size {
        expect not is_balanced_by_any_lot(sets + [copy by_size[end - groups..end]])
      }
    }
  }
}

test "a lower percent gets its whole share of a full trial's sets" (
  count: FewTeams,
  last_site: Site,
  largest: SmallHeadcount,
  groups: FewGroups,
  percent: TrialPercent,
  seed: Int,
) {
  teams = random_roster(count, last_site, largest, seed)
  expect drawn(teams, groups, percent, seed).size
    == min(drawn(teams, groups, 100, seed).size, max(count * percent / (100 * groups), 1))
}

test "a poor match is used only if the trial's share needs it" (seed: Int) {
  teams = at_one_site([1, 5, 50, 50])
  expect sizes_in(drawn(teams, 2, 50, seed)) == "[[50, 50]]"
  expect sizes_in(drawn(teams, 2, 100, seed)) == "[[1, 5], [50, 50]]"
}

test "a match that could unbalance the groups is never used" (seed: Int) {
  expect sizes_in(drawn(at_one_site([1, 50, 50, 200]), 2, 100, seed)) == "[[50, 50]]"
}

test "a group may have a quarter more people than another, rounded up" {
  (smaller, most) = each((1, 2), (2, 3), (4, 5), (5, 7), (100, 125))
  expect drawn(at_one_site([smaller, most]), 2, 100, 0).size == 1
  expect drawn(at_one_site([smaller, most + 1]), 2, 100, 0).is_empty()
}

fn headcounts(sets: [List<Team>], groups: GroupCount) -> List<Int> {
  List.filled_by(groups, group => sets.sum(set => Int(set[group].size)))
}

test "one team of 600 is left out of a trial among 401 teams of about 7" {
  for seed in 0..20 {
    var rng = random.new(seed)
    var teams: List<Team> = [Team { name: "calls", site: "north", size: 600 }]
    for at in 0..401 {
      teams.push(Team { name: "t{at}", site: "north", size: rng.between(4, 10) })
    }

    sets = drawn(teams, 3, 100, seed)
    people = headcounts(sets, 3)
    expect sets.size == 133 and people.all(one => people.all(other => one - other <= 10))
  }
}

test "teams of one size fill the trial's whole share" (
  count: SmallHeadcount,
  size: SmallHeadcount,
  groups: FewGroups,
  percent: TrialPercent,
) {
  wanted = if count < groups { 0 } else { max(count * percent / (100 * groups), 1) }
  expect drawn(at_one_site(List.filled(count, size)), groups, percent, 0).size == wanted
}

test "sites with one team each are matched with each other" (seed: Int) {
  teams = named([(0, 5), (1, 40), (2, 5), (3, 41)])
  expect sizes_in(drawn(teams, 2, 100, seed)) == "[[5, 5], [40, 41]]"
}

test "the only set that could be used is found, however the lot falls" (seed: Int) {
  across_sites = named([(0, 20), (0, 2), (1, 20), (1, 5), (2, 20), (2, 9)])
  expect sizes_in(drawn(across_sites, 3, 100, seed)) == "[[20, 20, 20]]"
  expect sizes_in(drawn(at_one_site([3, 5, 7]), 2, 100, seed)) == "[[5, 7]]"
}

test "the smallest share still gets a set, if there are teams enough for one" {
  expect drawn(at_one_site([5, 5, 5]), 3, 1, 0).size == 1
  expect drawn(at_one_site([5, 5]), 3, 100, 0).is_empty()
}

test "in a company of 300 uneven teams, the groups' headcounts are within a tenth" {
  for seed in 0..20 {
    var rng = random.new(seed), teams = List<Team>()
    for at in 0..300 {
      teams.push(Team { name: "t{at}", site: "s{rng.below(6)}", size: rng.between(2, 40) })
    }

    sets = drawn(teams, 3, 30, seed)
    people = headcounts(sets, 3)
    expect sets.size == 30 and people.all(one => people.all(other => one * 10 <= other * 11))
  }
}

test "the larger team of a set is as likely to get either wording" {
  teams = at_one_site([9, 10])
  times_first =
    List.filled_by(1_000, seed => drawn(teams, 2, 100, seed)[0][0].size).count(size => size == 10)
  expect 450 <= times_first <= 550
}

test "close matches give a roster of uneven teams the six sets that it takes to win"
    with scenarios {
  with_server(() => {
    var teams = even_teams(13, 100)
    for at, size in [1, 1, 2, 2, 3, 3, 5, 5, 10, 20, 80] { teams[at].members.truncate(size) }
    Trial { desk, id, .. } = start_trial(teams, Draft { trial_percent: 100 })
    wait(1s)
    complete_group(desk, id, "urgent", server_time())
    wait(61m)

    report = desk.author.get("/notices/{id}")
    expect report.int_at("sets") == 6 and report.text_at("verdict.winner") == "urgent"
    expect report.json_at("verdict.groups.1.p_value") == "0.03125"
    expect deliveries(desk, id).count(row => row.team == "t10" and row.wording == "urgent") == 80
  })
}

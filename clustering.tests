// The caller's groups in each cluster.
fn members(groups: [List<Int>]) -> List<List<Int>> {
  clustering = Clustering.of(groups)
  everyone = List.filled_by(groups.size, group => Int(group))
  clustering.clusters.map(cluster => {
    everyone.filter(group => cluster.from <= clustering.sharing.positions[group] < cluster.to)
  })
}

expect members([]).is_empty()
expect members([[1, 2], [2, 4]]) == [[0, 1]]

expect members([[33, 67], [50, 50], [34, 66], [51, 49]])[..3] == [[0, 1, 2, 3], [0, 2], [1, 3]]

test "an odd group out doesn't part those that are nearly alike" {
  groups = List.filled_by(100, at => List.filled_by(3, member => 10_000 + at * member))
  expect members(groups + [[1, 1, 9]]).has(List.filled_by(100, group => Int(group)))
}

test "groups that are too close to tell apart are halved evenly" {
  groups = List.filled_by(8, at => List.filled_by(2, member => (1 << 61) + at + member))
  expect members(groups)[1].size == 4
}

test "groups that each stand out in a member of their own leave the rest together" {
  groups =
    List.filled_by(32, at => List.filled_by(32, member => if member == at { 101 } else { 100 }))
  expect members(groups)[1].size == 8
}

type Tiny = Int where 0 <= it <= 3
type Few = List<Tiny> where it.size <= 3

test "each pattern has a cluster, and so does each distinct group" (drafts: [Few]) {
  groups = drafts.map(few => few.map(weight => Int(weight)))
  reduced = groups.map(precise => Group(precise, 0))
  everyone = List.filled_by(groups.size, group => Int(group))
  found = members(groups)
  sharing = Clustering.of(groups).sharing
  for at, group in reduced {
    pattern = groups[at].map(weight => weight > 0)
    expect found.has(everyone.filter(other => groups[other].map(weight => weight > 0) == pattern))
    expect found.has(everyone.filter(other => reduced[other] == group))
    expect sharing.distinct[sharing.positions[at]] == group
  }
}

fn depth_of(clustering: Clustering) -> Int {
  var depths = List.filled(clustering.clusters.size, 0)
  for at in 1..depths.size { depths[at] = depths[clustering.clusters[at].parent] + 1 }
  depths.max() else 0
}

type Width = Int where 2 <= it <= 64
type Decay = Int where 0 <= it <= 60

// A search's time grows with this depth. After 16 splits of any kind, it takes 15 more to bring 64
// groups down to one, if each leaves no more than three quarters.
test "groups that each stand out from the rest don't make a deep tree" (
  members: Width,
  percent_less: Decay,
) {
  var groups = List<List<Int>>(), extra = 1 << 56
  for group in 0..64 {
    groups.push(List.filled(members, 1 << 55))
    groups[group][group % members] += extra + group
    extra -= extra * percent_less / 100
  }

  expect depth_of(Clustering.of(groups)) <= 16 + 15
}

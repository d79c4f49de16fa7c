import ./fairness { expect_fair }
import ./layout { CopyCount }
import ./samples { AnyMachine, FewShards, generated_layout, layout_of }

fn shares_of(shards: Int, copies: Int, machines: Str) -> List<Size> {
  cluster = Cluster(layout_of(shards, copies, machines))
  fair_shares(cluster, cluster.machines.map(_ => Size(0)))
}

test "shares follow capacity" {
  expect shares_of(100, 1, "a1*1 b1*3 b2*6") == [10, 30, 60]
  expect shares_of(90, 3, "a1 b1 c1 d1*2 e1*2 f1*2") == [30, 30, 30, 60, 60, 60]
  expect shares_of(16_384, 1, "a1*1000000000000 b1*1000000000000 c1") == [8_192, 8_192, 0]
}

test "a large rack gets one copy of each shard, and the others split the rest" {
  expect shares_of(100, 2, "a1*30 a2*10 b1*1 c1*3") == [75, 25, 25, 75]
}

test "with too few racks, a small rack still gets a copy of each shard" {
  expect shares_of(100, 3, "a1*100 a2*100 a3*200 b1 b2") == [50, 50, 100, 50, 50]
}

test "no machine gets more than one copy of each shard" {
  expect shares_of(100, 2, "a1*1000 a2 a3") == [100, 50, 50]
}

test "an odd copy stays where it is" {
  cluster = Cluster(layout_of(10, 1, "a1 b1 c1"))
  expect fair_shares(cluster, [3, 3, 4]) == [3, 3, 4]
  expect fair_shares(cluster, [3, 4, 3]) == [3, 4, 3]
}

test "no copy would be fairer on another machine, wherever the copies are now" (
  shards: FewShards,
  copies: CopyCount,
  machines: List<AnyMachine>,
  held: List<u8>,
) {
  layout = generated_layout(shards, copies, machines)
  loads = List.filled_by(layout.machines.size, at => Size((held.get(at) else 0) % (shards + 1)))
  expect_fair(layout, fair_shares(Cluster(layout), loads))
}

// Works out how many copies each machine should hold.
import ./cluster { Cluster }

// A machine that's waiting for its next copy, and how many it has been given so far.
data Bid { machine: Size, share: Size }

// Returns each machine's share of all the copies. Shares follow capacity, except that a machine
// can't hold a shard twice, and a rack gets only what an even spread gives it. Where rounding could
// go either way, it favors the machine that already has the copy, going by `loads`.
pub fn fair_shares(cluster: Cluster, loads: [Size]) -> List<Size> {
  var shares = List<Size>.filled(cluster.machines.size, 0)
  var rack_shares = List<Size>.filled(cluster.racks.size, 0)
  for layer, copies in cluster.layers {
    rack_limit = (layer + 1) * cluster.shards
    var bids = Heap.of(
      List.filled_by(shares.size, machine => Bid { machine, share: shares[machine] }),
      (a, b) => outbids(a, b, cluster, loads),
    )
    var left = copies * cluster.shards
    while left > 0 {
      Bid { machine, share } = bids.pop((a, b) => outbids(a, b, cluster, loads))
        else panic("a layer has a rack with room for each of its copies")
      rack = cluster.machines[machine].rack
      if share == cluster.shards or rack_shares[rack] == rack_limit { continue }

      shares[machine] += 1
      rack_shares[rack] += 1
      left -= 1
      bids.push(Bid { machine, share: share + 1 }, (a, b) => outbids(a, b, cluster, loads))
    }
  }

  shares
}

// The next copy goes to the machine with the lowest (share + 1/2) / capacity. That's the
// Sainte-Laguë method, which favors neither large machines nor small ones.
fn outbids(a: Bid, b: Bid, cluster: Cluster, loads: [Size]) -> Bool {
  a_fullness = (2 * a.share + 1) * cluster.machines[b.machine].capacity
  b_fullness = (2 * b.share + 1) * cluster.machines[a.machine].capacity
  (a_fullness, a.share >= loads[a.machine], a.machine)
    < (b_fullness, b.share >= loads[b.machine], b.machine)
}

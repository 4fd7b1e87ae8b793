// The cheapest offers that a search has made so far.
import ./hotel { Name }

pub type TopCount = Int where 1 <= it
pub data Entry { hotel: Name, price: Int }

// Each entry that was `added` is now either in `top` or `beaten`.
pub type Ranking {
  pub readonly wanted: TopCount,
  pub readonly top: List<Entry> = [],
  pub readonly added: ProofOnly<List<Entry>> = proof_only([]),
  pub readonly beaten: ProofOnly<List<Entry>> = proof_only([]),
}
  // **The top results are the cheapest,** in order of price, and as many as were asked for.
  claim is_permutation(@top + @beaten, @added)
  claim every winner in @top {
    every loser in @beaten { winner.price <= loser.price }
  }
  claim every j in 0..@top.size {
    every i in 0..j { @top[i].price <= @top[j].price }
  }
  claim @top.size == min(@wanted, @added.size)

pub fn Ranking.new(wanted: TopCount) -> Ranking {
  claim result.wanted == wanted and result.added == []

  Ranking { wanted }
}

// Returns whether the top results would stand against any offer of at least this price.
pub fn Ranking.stands_against(self, price: Int) -> Bool {
  claim result == (@top.size == @wanted and every entry in @top { entry.price <= price })

  @top.size == @wanted and @top[@top.size - 1].price <= price
}

// Of two entries at one price, the earlier stays ahead.
pub fn Ranking.add(edit self, take entry: Entry) {
  claim @added == old @added + [old entry] and @wanted == old @wanted
  claim if (old self).stands_against(old entry.price) { @top == old @top }

  @added = proof_only(@added + [entry])
  if @top.size == @wanted {
    if @top[@top.size - 1].price <= entry.price {
      @beaten = proof_only(@beaten + [entry])
      return
    }

    @beaten = proof_only(@beaten + [@top[@top.size - 1]])
    @top.truncate(@top.size - 1)
  }

  @top.insert(@top.partition_point(other => other.price <= entry.price), entry)
}

// Picks a keeper for a player who hasn't asked for one.
import ./guide
import ./life
import ./talk { Talk }
import ./visit { Minutes }

// A fresh seed is below this, so that it's easy to type again.
const fresh_seeds = 100_000

// For an early bus, this many fresh keepers are tried, and then the quickest of them all, who can
// be won in 30 minutes.
const keepers_tried = 1000
const quickest_keeper = 22717

// Picks a keeper who can be won before the player's bus, if there is one.
pub fn fresh(first_bus: Minutes?) -> Int {
  limit = first_bus else return Random.below(fresh_seeds)
  for _ in 0..keepers_tried {
    seed = Random.below(fresh_seeds)
    if guide.winning_moves(Talk.new(life.generate(seed))).size <= limit { return seed }
  }

  quickest_keeper
}

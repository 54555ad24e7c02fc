import ./helpers { Play, goose, mabel, move_for, quarry, quarry_life, small_life, tuba }
import ./life

test "a route counts the passages that have to be heard" {
  var state = Talk.new(small_life())
  _ = state.hear(:murmur)
  expect find(state, goose) == Route { tales: [goose], turns: 0 }
  expect find(state, mabel) == Route { tales: [mabel], turns: 0 }
  expect find(state, tuba) == Route { tales: [goose, quarry, tuba], turns: 2 }
}

test "no route leads to or through a tale that waits" {
  var state = Talk.new(quarry_life())
  _ = state.hear(:murmur)
  expect find(state, each(quarry, tuba)) is none
}

test "there's always a route, of real associations, to a tale that doesn't wait" (
  seed: Int,
  plays: List<Play>,
) {
  var state = Talk.new(life.generate(seed))
  for play in [Play.murmur] + plays { _ = state.hear(move_for(play, state)) }
  for goal in state.tales_where(tale => state.in_the_way(tale) is none) {
    tales = (find(state, goal) else panic("no route")).tales
    expect (tales[0] == state.current or state.is_open(tales[0])) and tales.last() == goal
    for at in 1..tales.size { expect state.life.guests(tales[at - 1]).has(tales[at]) }
  }
}

import random

test "a tuple is found just if trying every pair would find it" {
  var rng = random.new(each(0..300))
  key_count = rng.below(6)
  members: List<Int> = [0, 1, 2, 3, 4]
  drawn = List.filled_by(rng.below(12), _ => {
    List.filled_by(key_count, _ => members.filter(_ => rng.below(2) == 0))
  })

  tuples = List.filled_by(40, _ => List.filled_by(key_count, _ => members[rng.below(5)]))
  outside = tuples.filter(tuple => not drawn.any(region => is_combination(region, tuple)))
  for tuple in tuples {
    expect have_any(drawn, outside + [tuple]) == not outside.has(tuple)
  }
}

import ../rules/drawings { flock }

test "working backward from any cast of a mirrored flock finds a flock that casts to the same" (
  seed: u32,
) {
  var rng = random.new(seed)
  var pond = Pond(7)
  for rock in some_pairs(edit rng, pond, 2).list() { pond.toggle_rock(rock.x, rock.y) }
  charm = random_charms(edit rng, rng.between(3, 5), 0)[0]
  after = pond.cast(some_pairs(edit rng, pond, 12), charm)
  before = flock_before(edit rng, pond, charm, after) else panic("there is such a flock")
  expect pond.cast(before, charm) == after
}

test "no flock comes before one that the charm can't leave" {
  var rng = random.new(1)

  // The middle square always gets a copy from both sides, or from neither.
  expect flock_before(edit rng, Pond(5), [:wad, :eek], flock("..D..")) is none
}

test "a flock has the same shape however it's turned, flipped or moved" {
  corner = shape_of(flock("DDD D.."))
  expect shape_of(flock(each("DDD ..D", "D.. DDD", "DD .D .D", "D. D. DD", ". .DDD .D"))) == corner
  expect shape_of(flock("DDD .D.")) != corner
}

// If one of these fails on one machine alone, that machine gives other digits. If it fails after a
// change to the package, some answer that's all but halfway between two whole numbers now rounds
// the other way, and users who have different versions will disagree about it.
import globe { Globe, Point, degree }
import random
import ./voyages { Voyage }

fn mix(edit digest: Int, numbers: [Int]) {
  for n in numbers { digest = digest *% 1_000_003 +% n }
}

test "every machine gives the same digits on Earth" {
  var rng = random.new(1), digest = 0
  for i in 0..2_000 {
    from = voyages.draw_point(edit rng)
    other = voyages.draw_point(edit rng)
    nearly_opposite = Point(
      -from.latitude + from.latitude.sign() * rng.below(2),
      from.longitude + 179 * degree + rng.below(degree),
    )
    to = if i % 4 == 0 { nearly_opposite } else { other }
    leg = globe.earth.leg(from, to)
    third = globe.earth.waypoints(from, to, 3)[1]
    mix(edit digest, [leg.length_mm, leg.start_heading, leg.final_heading])
    mix(edit digest, [third.latitude, third.longitude])
  }

  expect digest == 1_222_220_372_855_501_199
}

// Every machine has to draw the same legs, and `voyages.draw_hard` may not, since it uses floats.
fn draw_without_floats(edit rng: random.Rng, planet: Globe) -> Voyage {
  from = voyages.draw_point(edit rng)
  nudge = voyages.draw_small(edit rng)
  (latitude, gap) = match rng.below(5) {
    0 => return voyages.draw_level(edit rng, planet)
    1 => (from.latitude + nudge, voyages.draw_small(edit rng))
    2 => (nudge - from.latitude, 180 * degree + voyages.draw_small(edit rng))
    3 => (-from.latitude, 180 * degree + 3 * nudge)
    else => (voyages.draw_point(edit rng).latitude, rng.below(360 * degree))
  }

  to = Point(latitude.clamp(-90 * degree, 90 * degree), from.longitude + gap)
  Voyage { planet, from, to }
}

// Returns every number that the package gives for a leg.
fn answers(voyage: Voyage, parts: Int) -> List<Int> {
  Voyage { planet, from, to } = voyage
  leg = planet.leg(from, to)
  var numbers: List<Int> = [
    planet.distance_mm(from, to),
    leg.length_mm,
    leg.start_heading,
    leg.final_heading,
  ]
  for point in planet.waypoints(from, to, parts) {
    numbers.extend([point.latitude, point.longitude])
  }

  numbers
}

// Sums up the answers for 300 legs. Most are cut into 1 to 12 parts, and two into about 1,000.
fn digest_of(equatorial_radius_mm: Int, polar_radius_mm: Int) -> Int {
  planet = Globe(equatorial_radius_mm, polar_radius_mm)
  var rng = random.new(2), digest = 0
  for i in 0..300 {
    parts = if i < 2 { 1_000 + i } else { 1 + i % 12 }
    mix(edit digest, answers(draw_without_floats(edit rng, planet), parts))
  }

  digest
}

// On the largest globes, a length shows 61 bits of the arithmetic, where Earth's shows 33.
test digest_of {
  6_378_137_000, 6_356_752_314        => 4_898_089_760_684_878_579   // Earth
  60_268_000_000, 54_364_000_000      => -2_290_573_545_783_859_901  // Saturn
  6_371_000_000, 6_371_000_000        => 1_705_964_595_624_464_792
  6_371_000_000, 6_370_999_999        => -1_568_972_869_704_017_132
  1, 1                                => -4_585_097_920_008_745_916
  10, 9                               => -4_859_217_097_068_326_748
  1 << 61, 1 << 61                    => 6_669_533_826_028_903_220
  1 << 61, (1 << 61) - 1              => -2_784_627_079_508_134_706
  1 << 61, (1 << 61) - (1 << 52)      => 2_343_979_083_100_648_660
  1 << 61, (1 << 61) - (1 << 61) / 10 => -685_149_561_100_731_700
}

// Sums up the reaches and passages of 300 legs, each cut into 1 to 12 parts.
fn passage_digest_of(equatorial_radius_mm: Int, polar_radius_mm: Int) -> Int {
  planet = Globe(equatorial_radius_mm, polar_radius_mm)
  var rng = random.new(3), digest = 0
  for i in 0..300 {
    voyage = draw_without_floats(edit rng, planet)
    limit = voyages.draw_limit(edit rng, voyage)
    reach = planet.reach(voyage.from, voyage.to)
    passage = planet.passage(voyage.from, voyage.to, limit)
    var numbers: List<Int> = [reach.southernmost, reach.northernmost, passage.length_mm]
    numbers.extend([passage.start_heading, passage.final_heading])
    var points = planet.passage_waypoints(voyage.from, voyage.to, limit, 1 + i % 12)
    if passage.stretches is some(stretches) {
      numbers.extend([stretches.first_mm, stretches.run_mm, stretches.last_mm])
      points.extend([stretches.joins, stretches.leaves])
    }

    for point in points { numbers.extend([point.latitude, point.longitude]) }
    mix(edit digest, numbers)
  }

  digest
}

test passage_digest_of {
  6_378_137_000, 6_356_752_314        => -7_326_996_759_882_036_983
  6_371_000_000, 6_371_000_000        => -4_554_204_406_360_806_483
  10, 9                               => 3_825_845_016_053_822_935
  1 << 61, (1 << 61) - 1              => 7_178_152_760_566_046_227
  1 << 61, (1 << 61) - (1 << 61) / 10 => 5_591_687_844_514_464_342
}

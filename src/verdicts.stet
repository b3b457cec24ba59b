// Decides from a survey's readings whether a recipe mixes, and if not, where it fails to.
import ./mixing { Reading }

pub type Verdict =
  // The start already passes, so the measure says nothing about the recipe.
  | even_from_the_start
  | mixed(first_round: Int)
  // No round mixes every region, and this is the earliest to leave the fewest unmixed.
  | unmixed(best_round: Int)

pub spec fn has_unmixed_region(reading: Reading) -> Bool { reading.is_mixed.has(false) }

// `readings` has the start, and then each round.
pub fn judge(readings: [Reading]) -> Verdict {
  require readings.size >= 2

  claim (result is :even_from_the_start) == not has_unmixed_region(readings[0])
  claim (result is :unmixed(_)) == every reading in readings { has_unmixed_region(reading) }

  // A recipe gets no credit for a round that leaves a region unmixed, or for a mixed start.
  claim if result is :mixed(round) {
    1 <= round < readings.size
      and not has_unmixed_region(readings[round])
      and every earlier in 0..round { has_unmixed_region(readings[earlier]) }
  }

  // A recipe that fails is shown at its best.
  claim if result is :unmixed(round) {
    1 <= round < readings.size and every other in 1..readings.size {
      readings[round].unmixed_count() <= readings[other].unmixed_count()
    }
  }

  if readings.find_where(reading => reading.unmixed_count() == 0) is some(round) {
    return if round == 0 { :even_from_the_start } else { :mixed(round) }
  }

  var best = 1
  for round in 2..readings.size {
    if readings[round].unmixed_count() < readings[best].unmixed_count() { best = round }
  }

  :unmixed(best)
}

pub type RegionState = mixed | unmixed | never_mixed

// Returns the state of each region after `round`. One that no round of kneading left mixed is told
// apart from one that was mixed at some other time.
pub fn region_states(readings: [Reading], round: Int) -> List<RegionState> {
  require every reading in readings { reading.is_mixed.size == readings[0].is_mixed.size }

  claim result.size == readings[round].is_mixed.size
  claim every region, state in result { (state is :mixed) == readings[round].is_mixed[region] }

  // The start doesn't count, since no kneading mixed it.
  claim if round >= 1 {
    every region, state in result {
      (state is :never_mixed)
        == every later in 1..readings.size { not readings[later].is_mixed[region] }
    }
  }

  var states = List<RegionState>()
  for region, is_mixed in readings[round].is_mixed {
    was_ever_mixed = readings[1..].any(reading => reading.is_mixed[region])
    states.push(if is_mixed { :mixed } else if was_ever_mixed { :unmixed } else { :never_mixed })
  }

  states
}

// Surveys a layout's starts one after another, for a deck of either kind, and decides when to stop.
import random
import ./layout { Layout }
import ./parking { CarCount, has_more_starts, is_every_start, is_start }
import ./pool { Pool }
import ./survey { Limits, Survey }
import ./yard { Yard }

// How widely to look. More would find slightly harder puzzles, more slowly.
const starts_to_try = 10

// If those starts have too few puzzles, further ones are drawn at random. A large layout has
// billions, so there has to be an end.
const max_further_starts = 1000
const max_further_positions = 10_000_000

pub type Search {
  pub readonly layout: Layout,
  pub readonly cars: CarCount,
  // The starts that are tried however many puzzles have been found. One may be here twice.
  first: List<Yard>,
  untried: Pool,
  // This draws the further starts, so their order depends on the seed and not on what's found.
  rng: random.Rng,
  further_starts: Int = 0,
  further_positions: Int = 0,
  pub readonly tried: Set<Yard> = Set(),
  // Whether the limit on positions ended any survey.
  pub readonly was_cut_short: Bool = false,
}
  claim every start in @first { is_start(@layout, @cars, start) }
  claim has_more_starts(@layout, @cars, 10) or is_every_start(@layout, @cars, @first)
  claim @untried.layout == @layout and @untried.cars == @cars
  claim every start in @tried { @untried.has_removed(start) }

// With `trades_tracks`, a further start counts as tried if it's the same as a tried one once like
// tracks trade places.
pub fn Search.new(
  layout: Layout,
  cars: CarCount,
  trades_tracks: Bool,
  edit rng: random.Rng,
) -> Search {
  proved require cars <= layout.parking_room()
  claim result.layout == layout and result.cars == cars

  var first = parking.random_starts(layout, cars, starts_to_try, edit rng)

  // Chance can miss an unlikely start, even where there are few enough to try them all.
  listed = parking.first_starts(layout, cars, starts_to_try + 1)
  if listed.size <= starts_to_try { first.append(listed) }

  Search { layout, cars, first, untried: Pool(layout, cars, trades_tracks), rng }
}

pub fn Search.has_tried_all(self) -> Bool { @untried.size() == 0 }

fn Search.is_spent(self) -> Bool {
  @further_starts >= max_further_starts or @further_positions >= max_further_positions
}

fn Search.next_start(edit self, has_enough: Bool) -> Yard? {
  claim if result is some(start) { is_start(@layout, @cars, start) and not @tried.has(start) }

  if @first.first_where(start => not @tried.has(start)) is some(start) { return start }
  if has_enough or @has_tried_all() or @is_spent() { return none }

  index = @rng.below(@untried.size())
  @untried.start_at(index)
}

// Surveys another start, unless the search is over. `has_enough` says whether the earlier surveys
// had enough puzzles.
pub fn Search.next(edit self, limits: Limits, has_enough: Bool) -> Survey? {
  claim @layout == old @layout and @cars == old @cars
  claim every start in old @tried { @tried.has(start) }
  claim if result is some(survey) {
    survey.layout == @layout
      and is_start(@layout, @cars, survey.start)
      and @tried.has(survey.start)
      and not (old @tried).has(survey.start)
      and every _, distance in survey.distances { distance <= limits.max_moves }
  }

  // With ten starts or fewer, the search isn't over until every one has been tried.
  claim if result is none and not has_more_starts(@layout, @cars, 10) {
    is_every_start(@layout, @cars, @tried.keys())
  }

  // No further start is begun once there have been 1,000, or they've explored ten million
  // positions. The first starts don't count, and nothing else makes the search give up.
  spec was_spent = old @further_starts >= 1000 or old @further_positions >= 10_000_000
  claim if result is some(survey) and not @first.has(survey.start) {
    not was_spent
      and @further_starts == old @further_starts + 1
      and @further_positions == old @further_positions + survey.distances.size
  } else {
    @further_starts == old @further_starts and @further_positions == old @further_positions
  }

  claim if result is none { has_enough or was_spent or @has_tried_all() }

  start = try @next_start(has_enough)
  survey = Survey.explore(@layout, start, limits)
  @tried.add(start)
  @untried.remove(start)
  @was_cut_short = @was_cut_short or survey.was_cut_short
  if not @first.has(start) {
    @further_starts += 1
    @further_positions += survey.distances.size
  }

  survey
}

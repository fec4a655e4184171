// Surveys a layout's starts one after another, for a deck of either kind, and decides when to stop.
import ./parking { is_start }
import ./starts { Starts, has_more_starts, is_every_start }
import ./survey { Limits, Survey }

// If the first starts have too few puzzles, further ones are tried. A large layout has billions, so
// there has to be an end.
const max_further_starts = 1000
const max_further_positions = 10_000_000

pub type Search {
  pub readonly starts: Starts,
  further_starts: Int = 0,
  further_positions: Int = 0,
  // Whether the limit on positions ended any survey.
  pub readonly was_cut_short: Bool = false,
}

pub fn Search.new(take starts: Starts) -> Search { Search { starts } }

fn Search.is_spent(self) -> Bool {
  @further_starts >= max_further_starts or @further_positions >= max_further_positions
}

// Surveys another start, unless the search is over. `has_enough` says whether the earlier surveys
// had enough puzzles.
pub fn Search.next(edit self, limits: Limits, has_enough: Bool) -> Survey? {
  claim @starts.layout == old @starts.layout and @starts.cars == old @starts.cars
  claim every start in old @starts.tried { @starts.tried.has(start) }
  claim if result is some(survey) {
    survey.layout == @starts.layout
      and is_start(@starts.layout, @starts.cars, survey.start)
      and @starts.tried.has(survey.start)
      and not (old @starts.tried).has(survey.start)
      and every _, distance in survey.distances { distance <= limits.max_moves }
  }

  // With ten starts or fewer, the search isn't over until every one has been tried.
  claim if result is none and not has_more_starts(@starts.layout, @starts.cars, 10) {
    is_every_start(@starts.layout, @starts.cars, @starts.tried.keys())
  }

  // No further start is begun once there have been 1,000, or they've explored ten million
  // positions. The first starts don't count, and nothing else makes the search give up.
  spec was_spent = old @further_starts >= 1000 or old @further_positions >= 10_000_000
  claim if result is some(survey) and not @starts.first.has(survey.start) {
    not was_spent
      and @further_starts == old @further_starts + 1
      and @further_positions == old @further_positions + survey.distances.size
  } else {
    @further_starts == old @further_starts and @further_positions == old @further_positions
  }

  claim if result is none { has_enough or was_spent or @starts.are_all_tried() }

  wants_further = not has_enough and not @is_spent()
  start = try @starts.next(wants_further)
  survey = Survey.explore(@starts.layout, start, limits)
  @was_cut_short = @was_cut_short or survey.was_cut_short
  if not @starts.first.has(start) {
    @further_starts += 1
    @further_positions += survey.distances.size
  }

  survey
}

// Finds the ways to keep some ties, or shows that there are none. It strikes out all that it can,
// and then tries each half of some list in turn.
import ./grid { Entry }
import ./numbers { Number }
import ./ties { Answers, Budget, Lists, Tie }

// Gives each entry every number that has as many digits as it has squares.
pub fn full_lists(entries: [Entry]) -> Lists {
  claim every answers: Answers {
    if every entry in entries { entry.lowest() <= answers.to(entry) <= entry.highest() } {
      answers.are_in(result)
    }
  }

  Map.of(entries, entry => (entry, numbers.span(entry.lowest(), entry.highest())))
}

pub spec fn solve(answers: Answers, ties: [Tie], lists: Lists) -> Bool {
  answers.are_in(lists) and every tie in ties { answers.keep(tie) }
}

// Returns up to `wanted` different solutions, each with one number in every list.
pub fn solutions(ties: [Tie], take lists: Lists, wanted: Int, edit budget: Budget) -> List<Lists> {
  // If it returns fewer, then there are no others.
  claim every answers: Answers {
    if succeeds and result.size < wanted and solve(answers, ties, old lists) {
      any solved in result { answers.are_in(solved) }
    }
  }

  // A clue that stands alone only has to be used once.
  for tie in ties {
    invariant every answers: Answers {
      if solve(answers, ties, old lists) { answers.are_in(lists) }
    }

    if tie.entries() is [entry] { lists[entry] = tie.sift(entry, lists, edit budget) }
  }

  var search = Search { ties, wanted }
  search.extend(lists, lists.keys(), edit budget)
  search.found
}

type Search {
  ties: [Tie],
  wanted: Int,
  found: List<Lists> = [],
  dead_ends: Map<Entry, Int> = Map(),  // How often each entry's ties have emptied a list.
}

// Adds the solutions that are within `lists`, until there are enough.
fn Search.extend(edit self, take lists: Lists, take changed: List<Entry>, edit budget: Budget) {
  claim @ties == old @ties and @wanted == old @wanted
  claim @found.size >= (old @found).size
  claim every answers: Answers {
    if any solved in old @found { answers.are_in(solved) } {
      any solved in @found { answers.are_in(solved) }
    }
  }

  claim every answers: Answers {
    if succeeds and @found.size < @wanted and solve(answers, @ties, old lists) {
      any solved in @found { answers.are_in(solved) }
    }
  }

  if @found.size >= @wanted { return }
  if narrow(@ties, edit lists, changed, edit budget) is some(broken) {
    for entry in broken { @dead_ends.increment(entry) }
    return
  }

  entry = @most_pressing(lists) else {
    @found.push(lists)
    return
  }

  middle = lists[entry].size / 2
  @extend(guess(lists, entry, lists[entry][..middle], edit budget), [entry], edit budget)
  @extend(guess(lists, entry, lists[entry][middle..], edit budget), [entry], edit budget)
}

fn guess(lists: Lists, entry: Entry, half: [Number], edit budget: Budget) -> Lists {
  budget.spend(lists.keys().sum(listed => lists[listed].size))
  var guessed = copy lists
  guessed[entry] = copy half
  guessed
}

// Prefers a short list that has led to many dead ends. Otherwise a fault in one corner of the grid
// would be found again for every way to fill the others.
fn Search.most_pressing(self, lists: Lists) -> Entry? {
  open = lists.keys().filter(entry => lists[entry].size > 1)
  open.min_by(entry => F64(lists[entry].size) / F64(1 + (@dead_ends.get(entry) else 0)))
}

// Strikes out numbers until every tie allows all that are left. If a list runs out, this stops, and
// returns the entries to blame.
fn narrow(
  ties: [Tie],
  edit lists: Lists,
  take changed: List<Entry>,
  edit budget: Budget,
) -> List<Entry>? {
  claim every answers: Answers {
    if succeeds and solve(answers, ties, old lists) { result is none and answers.are_in(lists) }
  }

  // Short lists go first, since they strike out the most for the least work.
  while changed.find_min_by(entry => lists[entry].size) is some(at) {
    cause = changed.swap_remove(at)
    if lists[cause].is_empty() { return [cause] }
    budget.spend(ties.size)
    for tie in ties {
      tied = tie.entries()
      if not tied.has(cause) { continue }
      for entry in tied.filter(other => other != cause) {
        kept = tie.sift(entry, lists, edit budget)
        if kept.is_empty() { return tied }
        if kept.size < lists[entry].size {
          lists[entry] = kept
          changed.push_unique(entry)
        }
      }
    }
  }

  none
}

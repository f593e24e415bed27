// Compares two scopes, to say how far a moved folder has to be looked into.
//
// It goes by what's left of each pattern, and not by all that those could match, since deciding
// whether two lists of patterns mean the same can take exponential time.

part of patterns

// A step and the rest of its pattern. Tails that are alike all go by the id of one of their steps,
// so `src/*.map` inside src has the same tail as `lib/*.map` has inside lib.
type Tail = StepId

fn tails_of(steps: [Step]) -> List<Tail> {
  var tails = List<Tail>.filled(steps.size, 0), known = Map<(Step, Tail?), Tail>()
  for id, step in reverse steps {
    rest: Tail? = if step.target == :on_the_way { tails[id + 1] } else { none }
    tails[id] = known.get_or_insert((step, rest), id)
  }

  tails
}

pub type Disputed = only(Set<Str>) | any_name

// Returns the names in a folder that two scopes may not agree on. For any other name, they agree on
// whether it's ignored, and on all that's beneath it.
internal fn Patterns.disputed(self, first: Scope, second: Scope) -> Disputed {
  from self

  claim terminates

  var names = Set<Str>()
  if first == second { return :only(names) }

  (left, right) = (@in_force(first), @in_force(second))
  if @ranks(left.intersection(right)) != @ranks(right.intersection(left)) { return :any_name }

  // What they share decides alike, so a disputed path has to match a tail that only one has.
  for tail in left.difference(right).union(right.difference(left)) {
    if @steps[tail].is_deep { return :any_name }
    names.add(@steps[tail].wildcard.only_name() else return :any_name)
  }

  :only(names)
}

// The tails that can decide a path in a scope, from the last pattern's to the first's.
fn Patterns.in_force(self, scope: Scope) -> Set<Tail> {
  ids = (@everywhere + scope.next).sorted()

  // Until a pattern has ignored something, there's nothing to bring back.
  start = ids.find_where(id => not @steps[id].brings_back) else ids.size
  Set.of(ids[start..].reversed().map(id => @tails[id]))
}

// Groups neighbors that all ignore, or all bring back, since their order makes no difference.
fn Patterns.ranks(self, tails: Set<Tail>) -> List<List<Tail>> {
  tails.keys().chunks_by(tail => @steps[tail].brings_back).map(rank => rank.sorted())
}

// Finds every comparison that has a given number of weights and equal nominal totals. It goes a
// step at a time, since there can be too many to hold, or to wait for.
part search_proofs

import ./session { Comparison, Weight, is_fair, is_heaviest_first, mass_on }

pub type Step = found(Comparison) | searching | finished

// A depth-first search, which places weights in their order and tries the left side first.
pub type Search {
  pub readonly weights: [Weight],
  pub readonly pieces: Size,
  // `totals_before[n]` is the nominal total of the first n weights.
  totals_before: List<i128>,
  left: List<Size> = [],
  right: List<Size> = [],
  // The left side's nominal total, minus the right side's.
  excess: i128 = 0,
  // The placement to try next.
  next_weight: Size = 0,
  next_is_left: Bool = true,
}
  claim @pieces > 0 and @next_weight <= @weights.size
  claim rises_below(@left, @next_weight) and rises_below(@right, @next_weight)
  claim every on_left in @left {
    every on_right in @right { on_left != on_right }
  }
  claim @excess == mass_on(@left, @weights) - mass_on(@right, @weights)
  claim is_heaviest_first(@weights) and @totals_before.size == @weights.size + 1
  claim every end, total in @totals_before { total == total_before(@weights, end) }

pub spec fn rises_below(side: [Size], end: Int) -> Bool {
  every i in 0..side.size {
    side[i] < end and (every j in 0..i { side[j] < side[i] })
  }
}

// A fair comparison, with each side listed in the weights' order.
pub spec fn is_candidate(comparison: Comparison, weights: [Weight]) -> Bool {
  is_fair(comparison, weights)
    and rises_below(comparison.left, weights.size)
    and rises_below(comparison.right, weights.size)
}

pub spec fn pieces_in(comparison: Comparison) -> Int {
  comparison.left.size + comparison.right.size
}

// The search still has to come to this comparison.
pub spec fn Search.owes(self, wanted: Comparison) -> Bool {
  is_candidate(wanted, @weights)
    and pieces_in(wanted) == @pieces
    and is_pending(wanted, @left, @right, @next_weight, @next_is_left)
}

pub fn Search.new(weights: [Weight], pieces: Size) -> Search {
  require pieces > 0
  proved require is_heaviest_first(weights)
  claim result.weights == weights and result.pieces == pieces
  claim every wanted: Comparison {
    if is_candidate(wanted, weights) and pieces_in(wanted) == pieces { result.owes(wanted) }
  }

  var totals_before: List<i128> = [0]
  for at, weight in weights { totals_before.push(totals_before[at] + weight.nominal) }
  Search { weights, pieces, totals_before }
}

// Returns false if enough weights are placed, too few remain, or even the heaviest that remain
// couldn't make up the difference.
fn Search.may_balance(self) -> Bool {
  claim every sought: Comparison {
    if @owes(sought) and is_deeper(sought, @left, @right, @next_weight) { result }
  } by {
    stays_in_reach(sought, @weights, @left, @right, @next_weight)
  }

  wanted = @pieces - @left.size - @right.size
  end = @next_weight + wanted
  wanted > 0
    and end <= @weights.size
    and @excess.abs() <= @totals_before[end] - @totals_before[@next_weight]
}

fn Search.place_next(edit self) {
  require @next_weight < @weights.size
  claim every wanted: Comparison {
    if (old self).owes(wanted) {
      @owes(wanted) or (wanted.left == @left and wanted.right == @right)
    }
  } by {
    placing_loses_nothing(
      wanted,
      @weights,
      old @left,
      old @right,
      old @next_weight,
      old @next_is_left,
    )
  }

  if @next_is_left {
    @left.push(@next_weight)
    @excess += @weights[@next_weight].nominal
  } else {
    @right.push(@next_weight)
    @excess -= @weights[@next_weight].nominal
  }

  @next_weight += 1
  @next_is_left = true
}

// Takes off the weight that was placed last, and moves on to the placement after that one. Returns
// false if there was nothing to take off.
fn Search.back_up(edit self) -> Bool {
  claim every wanted: Comparison {
    if (old self).owes(wanted) and not is_deeper(wanted, old @left, old @right, old @next_weight) {
      result and @owes(wanted)
    }
  }

  if @left.last() is some(last) and not (@right.last() is some(other) and other > last) {
    _ = @left.pop()
    @excess -= @weights[last].nominal
    @next_weight = last
    @next_is_left = false
  } else {
    last = @right.pop() else return false
    @excess += @weights[last].nominal
    @next_weight = last + 1
    @next_is_left = true
  }

  true
}

pub fn Search.step(edit self) -> Step {
  claim @weights == old @weights and @pieces == old @pieces
  claim if result is :found(comparison) {
    is_fair(comparison, @weights) and pieces_in(comparison) == @pieces
  }

  // It passes over no comparison, and doesn't finish while it owes one.
  claim every wanted: Comparison {
    if (old self).owes(wanted) {
      match result {
        :found(comparison) => comparison == wanted or @owes(wanted)
        :searching => @owes(wanted)
        :finished => false
      }
    }
  }

  if not @may_balance() {
    return if @back_up() { :searching } else { :finished }
  }

  @place_next()
  if @excess != 0 or @left.size + @right.size != @pieces { return :searching }
  :found(Comparison { left: @left, right: @right })
}

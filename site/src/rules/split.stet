// Chooses the best split of a group of sales.
import ./axis { Axis, Question }
import ./sale { Feature, Sale }
import ./sweep { Trial, error_removed, left_of, right_of }

// The fewest sales that a leaf may hold.
pub type MinLeaf = Int where it >= 1

pub data Split { question: Question, gain: i128 }

pub spec fn is_permitted(sales: [Sale], axis: Axis, threshold: Int, min_leaf: MinLeaf) -> Bool {
  left_of(sales, axis, threshold).size >= min_leaf
    and right_of(sales, axis, threshold).size >= min_leaf
}

// No permitted threshold on this axis removes more error than `gain`.
pub spec fn is_unbeaten(gain: i128, sales: [Sale], axis: Axis, min_leaf: MinLeaf) -> Bool {
  every threshold: Int {
    if is_permitted(sales, axis, threshold, min_leaf) {
      error_removed(sales, axis, threshold) <= gain
    }
  }
}

// The split is permitted, it helps, and no permitted threshold on any feature helps more.
pub spec fn is_best(split: Split, sales: [Sale], min_leaf: MinLeaf) -> Bool {
  (line, threshold) = (split.question.axis, split.question.threshold)
  line == Axis(line.feature, sales)
    and is_permitted(sales, line, threshold, min_leaf)
    and split.gain == error_removed(sales, line, threshold)
    and split.gain > 0
    and every feature: Feature {
      is_unbeaten(split.gain, sales, Axis(feature, sales), min_leaf)
    }
}

// No permitted threshold on any feature helps at all.
pub spec fn is_settled(sales: [Sale], min_leaf: MinLeaf) -> Bool {
  every feature: Feature { is_unbeaten(0, sales, Axis(feature, sales), min_leaf) }
}

pub fn permits(trial: Trial, min_leaf: MinLeaf) -> Bool {
  trial.left.count >= min_leaf and trial.right.count >= min_leaf
}

// The permitted trial that helps most, if any helps. A tie goes to the lowest threshold.
pub fn best_trial(trials: [Trial], min_leaf: MinLeaf) -> Trial? {
  claim if result is some(best) {
    trials.has(best) and permits(best, min_leaf) and best.gain > 0
  }

  claim every trial in trials {
    if permits(trial, min_leaf) { trial.gain <= (result?.gain else 0) }
  }

  var best: Trial? = none
  for trial in trials {
    if permits(trial, min_leaf) and trial.gain > (best?.gain else 0) { best = trial }
  }

  best
}

// A tie goes to the earlier feature.
pub fn best_split(sales: [Sale], min_leaf: MinLeaf) -> Split? {
  claim match result {
    some(split) => is_best(split, sales, min_leaf)
    none => is_settled(sales, min_leaf)
  }

  var best: Split? = none
  for feature in Feature.all {
    split = best_along(sales, Axis(feature, sales), min_leaf) else continue
    if split.gain > (best?.gain else 0) { best = split }
  }

  best
}

fn best_along(sales: [Sale], line: Axis, min_leaf: MinLeaf) -> Split? {
  claim is_unbeaten(result?.gain else 0, sales, line, min_leaf)
  claim if result is some(split) {
    split.question.axis == line
      and is_permitted(sales, line, split.question.threshold, min_leaf)
      and split.gain == error_removed(sales, line, split.question.threshold)
      and split.gain > 0
  }

  trial = try best_trial(sweep.sweep(sales, line), min_leaf)
  Split { question: Question { axis: line, threshold: trial.threshold }, gain: trial.gain }
}

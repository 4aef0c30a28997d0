// What the search for one group's split has to show, for each feature.
import ../rules/axis { Axis, Question }
import ../rules/sale { Feature, Sale }
import ../rules/split { MinLeaf }
import ../rules/sweep { Trial }

// `cut` is how many dollars the trial would take off the group's typical error.
pub data Mark { trial: Trial, cut: F64, is_permitted: Bool }

// `best` is a position in `marks`. `lowest` and `highest` are the sales' positions on the axis.
pub data Plot { axis: Axis, marks: List<Mark>, best: Size?, lowest: Int, highest: Int }

pub fn plots(sales: [Sale], min_leaf: MinLeaf) -> List<Plot> {
  Feature.all.map(feature => plot_along(sales, Axis(feature, sales), min_leaf))
}

fn plot_along(sales: [Sale], line: Axis, min_leaf: MinLeaf) -> Plot {
  trials = sweep.sweep(sales, line)
  (error, count) = (squared_error(sales), F64(sales.size))
  marks = trials.map(trial => Mark {
    trial,
    cut: (error / count).sqrt() - (max(0.0, error - F64(trial.gain)) / count).sqrt(),
    is_permitted: split.permits(trial, min_leaf),
  })

  positions = sales.map(sold => line.position(sold.home))
  best = if split.best_trial(trials, min_leaf) is some(trial) { trials.find(trial) } else { none }
  Plot { axis: line, marks, best, lowest: positions.min() else 0, highest: positions.max() else 0 }
}

fn squared_error(sales: [Sale]) -> F64 {
  average = F64(sale.total_price(sales)) / F64(sales.size)
  sales.sum(sold => (F64(sold.price) - average) * (F64(sold.price) - average))
}

pub fn typical_error(sales: [Sale]) -> F64 { (squared_error(sales) / F64(sales.size)).sqrt() }

pub fn Plot.question(self, mark: Mark) -> Question {
  Question { axis: @axis, threshold: mark.trial.threshold }
}

// Positions are whole numbers, so a threshold is drawn halfway to the next one.
pub fn Mark.place(self) -> F64 { F64(@trial.threshold) + 0.5 }

pub fn Plot.nearest_mark(self, place: F64) -> Size? {
  @marks.find(try @marks.min_by(mark => (mark.place() - place).abs()))
}

// Says in words what each step did.
import ./rules/study { Study }
import ./rules/tree { Group, Node }
import ./words

pub data Caption { title: Text, detail: Text }

pub fn caption(study: Study, step: Size) -> Caption {
  splits = study.steps.count(taken => taken.move is :split(_))
  cuts = study.steps.size - 1 - splits
  match study.steps[step].move {
    :plant => planted(study.tree.root.group, splits)
    :split(id) => Caption {
      title: if step == splits { "Fully grown" } else { "Split {step} of {splits}" },
      detail: split_detail(study.tree.node(id)),
    }
    :prune(id) => Caption {
      title: "Cut {step - splits} of {cuts}",
      detail: cut_detail(
        study.tree.node(id),
        study.steps[step - 1].open.size - study.steps[step].open.size + 1,
      ),
    }
  }
}

pub fn searching(leaf: Group) -> Caption {
  Caption {
    title: "Searching",
    detail: "Trying every threshold on every feature, for the leaf of {priced(leaf)}.",
  }
}

fn planted(root: Group, splits: Int) -> Caption {
  advice = if splits > 0 {
    "Grow a split to do better."
  } else {
    "No permitted split that was tried would do better."
  }

  Caption {
    title: "One leaf",
    detail: "Every listing gets {words.dollars(root.price)}, the average of {words.sales(root.sales.size)}. {advice}",
  }
}

fn split_detail(node: Node) -> Text {
  :fork(split, left, right) = node.end else panic("only a fork is split")
  "Is it {words.condition(split.question)}? Yes for {priced(left.group)}, and no for {priced(right.group)}."
}

fn cut_detail(node: Node, merged_leaves: Int) -> Text {
  :fork(split, _, _) = node.end else panic("only a fork is cut")
  "The weakest branch asked “Is it {words.condition(split.question)}?” Its {merged_leaves} leaves are now one, with {priced(node.group)}."
}

fn priced(group: Group) -> Text {
  "{words.sales(group.sales.size)} at {words.dollars(group.price)}"
}

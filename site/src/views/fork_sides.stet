// Every neighborhood on each side of a fork, since its question has room for only a few.
import ../rules/axis { Question }

pub view ForkSides(question: Question, is_open: Bool = false) {
  if question.axis.feature is not :neighborhood { return }

  (ranked, cut) = (question.axis.neighborhoods, question.threshold + 1)

  <details class="sides" open={is_open}>
    <summary>"The neighborhoods on each side"</summary>
    <Side class="yes" answer="Yes" names={ranked[..cut]}/>
    <Side class="no" answer="No" names={ranked[cut..]}/>
  </details>
}

view Side(answer: Str, names: [Text], ...div) {
  title = "{answer}, for {names.size.with_noun("neighborhood", "neighborhoods")}"

  <div ...>
    <b>{title}</b>
    <ul tabindex="0" aria-label={title}>
      for name in names.sorted() { <li>{name}</li> }
    </ul>
  </div>
}

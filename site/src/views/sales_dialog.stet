// Where the analyst pastes her own sales, or asks for made-up ones.
import icons { Icon }
import uploads
import widgets/dialog
import ../rules/paste/header { Header }
import ../rules/pasted { Reading }
import ../rules/typed_date
import ../state/saved_sales
import ../words

const example =
  "area,age,rooms,neighborhood,price\n1450,32,5,Old Town,412000\n2100,8,7,Lakeside,789500"

type Outcome = read(Reading) | unreadable(reason: Text)

// Text that she hasn't used yet. It outlasts the dialog, so that a stray click outside it doesn't
// lose a long paste.
var unused_text: Text? = none

live draft: Text = @unused_text else saved_sales.last_paste else ""

fn outcome_of(text: Str) -> Outcome {
  :read(pasted.read(text) catch problem { return :unreadable(problem.reason) })
}

pub view SalesDialog(on.close) {
  var file_problem = ""
  var has_copies = not saved_sales.keys_of_copies().is_empty()
  live outcome = outcome_of(@draft)
  live usable = if @outcome is :read(reading) { reading.sales.size } else { 0 }

  // Each time there's a new text box, since undo could bring her sales back into the old one.
  var times_forgotten = 0

  action open_file(file: File) {
    restart if running

    text = await Files.read_text(file)
    @file_problem = if text is none {
      "That file isn't plain text. Save it as CSV (UTF-8), or paste its cells."
    } else {
      ""
    }

    if text is some(contents) { @unused_text = contents }
  }

  fn use_draft() {
    saved_sales.use_pasted(@draft)
    @unused_text = none
    on.close()
  }

  fn make_up_town() {
    saved_sales.make_up_town()
    on.close()
  }

  action ask_to_forget() {
    skip if running

    is_sure = await dialog.confirm(
      "Forget your sales?",
      detail: "They'll be removed from this browser, and the text box will be emptied. This can't be undone.",
      accept: "Forget them",
      decline: "Keep them",
      is_destructive: true,
    )
    if not is_sure { return }

    saved_sales.forget()
    @has_copies = false
    @unused_text = none
    @file_problem = ""
    @times_forgotten += 1
  }

  <dialog.Dialog class="sales-dialog" aria-label="Past sales" on.close={on.close()}>
    <div class="body">
      <h2>"Past sales"</h2>
      <p class="muted">
        "Paste cells from a spreadsheet, or CSV. Each sale needs a floor area in square feet, an age in years, a number of rooms, a neighborhood and a price in dollars. "
        "With a header row, they can be in any order, and a sale may have a date and an address too. With a date, the year built will do for the age. Your sales stay in this browser."
      </p>
      <uploads.DropZone
        class="text-box"
        on.files={if value.first() is some(file) { open_file(file) }}
      >
        <textarea
          key={@times_forgotten}
          aria-label="Your sales"
          autofocus
          spellcheck="false"
          placeholder={example}
          value={@draft}
          on.input={
            @unused_text = value
            @file_problem = ""
          }
        ></textarea>
      </uploads.DropZone>
      <div class="report" role="status">
        if not @file_problem.is_empty() { <p class="danger">{@file_problem}</p> }
        match @outcome {
          :read(reading) => if not @draft.is_blank() { <Report reading={reading}/> }
          :unreadable(reason) => <p class="danger">{reason}</p>
        }
      </div>
    </div>
    <footer>
      <uploads.FileButton
        accept=".csv,.tsv,.txt"
        multiple={false}
        on.files={if value.first() is some(file) { open_file(file) }}
      >
        <Icon name={icons.file_up}/>"Open a file"
      </uploads.FileButton>
      <button on.click={make_up_town()}><Icon name={icons.dices}/>"Make up a town"</button>
      if saved_sales.has_any or @has_copies {
        <button on.click={ask_to_forget()}><Icon name={icons.eraser}/>"Forget my sales"</button>
      }
      <button class="ghost cancel" on.click={on.close()}>"Cancel"</button>
      <button class="primary" disabled={@usable == 0} on.click={use_draft()}>
        if @usable == 0 { "Use these sales" } else { "Use {words.sales(@usable)}" }
      </button>
    </footer>
  </dialog.Dialog>
}

view Report(reading: Reading) {
  (skipped, repeats, undated) = (reading.skipped, reading.repeats, reading.undated)

  if not reading.assumed.is_empty() or not reading.headers.is_empty() {
    <Headers reading={reading}/>
  }
  <p>
    "Found {words.sales(reading.sales.size)}."
    for choice in reading.choices { " {choice}" }
    if reading.rounded > 0 {
      " In {reading.rounded.with_commas()}, a fraction is rounded to a whole number."
    }
    if not skipped.is_empty() { " {skipped.size.with_noun("row", "rows")} will be left out:" }
  </p>
  if not skipped.is_empty() {
    <LongList
      class="danger"
      aria-label="Rows that will be left out"
      items={skipped.map(problem => "Line {problem.line}: {problem.reason}")}
    />
  }
  if not undated.is_empty() {
    <p>
      if undated.size == 1 {
        "1 sale is undated, and will keep its price."
      } else {
        "{words.sales(undated.size)} are undated, and will keep their prices."
      }
      " A date should be a real day {typed_date.years}, such as 2026-03-04, 3/4/2026 or 3/4/26:"
    </p>
    <LongList
      class="undated warning"
      aria-label="Sales that are undated"
      items={undated.map(line => "Line {line} is undated.")}
    />
  }
  if not repeats.is_empty() {
    <p>
      if repeats.size == 1 {
        "1 row is a repeat. It will count as a sale"
      } else {
        "{repeats.size.with_commas()} rows are repeats. They'll count as sales"
      }
      ", and can make the held-aside error look too low:"
    </p>
    <LongList
      class="repeats warning"
      aria-label="Rows that are repeats"
      items={repeats.map(repeat => "Line {repeat.line} repeats line {repeat.first_line}.")}
    />
  }
}

// A paste may have any number of tables, so only those near the view are drawn.
view Headers(reading: Reading) {
  assumed = reading.assumed.map(column => column.label)

  <div class="headers" role="group" aria-label="Columns" tabindex="0" aria-live="off">
    if assumed.last() is some(last) {
      <div>
        "The first row isn't a header, so the order is taken to be {assumed[..assumed.size - 1].join(", ")} and {last}."
      </div>
    }
    for header in reading.headers key header.line row_height 70 { <Columns header={header}/> }
  </div>
}

view Columns(header: Header) {
  unused = header.unused()

  <div class="header">
    <div class="line">"Columns, by the header on line {header.line}"</div>
    <dl>
      for named in header.used() key named.column {
        <div><dt>{words.capitalized(named.column.label)}</dt><dd>"“{named.name}”"</dd></div>
      }
      if not unused.is_empty() {
        <div class="unused">
          <dt>"Not used"</dt><dd>{unused.map(name => "“{name}”").join(", ")}</dd>
        </div>
      }
    </dl>
  </div>
}

// Only the items near those in view are drawn, so scrolling mustn't count as news in the report.
view LongList(items: List<Text>, ...ul) {
  <ul tabindex="0" aria-live="off" ...>
    for i, item in items key i row_height 20 { <li>{item}</li> }
  </ul>
}

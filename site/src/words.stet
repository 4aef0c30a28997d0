// How numbers and questions are written on the page.
import time { Date }
import ./rules/axis { Axis, Question }
import ./rules/market { Change, Market }
import ./rules/sale { Feature, Home }
import ./rules/tree { Turn }
import ./rules/trend { Trend }

// What the page calls a neighborhood that has had no sales. A listing there has "" for its name.
pub const elsewhere = "Somewhere else"

fn whole(amount: F64) -> Int { amount.round().to_int() else panic("an amount is finite") }

pub fn dollars(amount: Int) -> Text {
  if amount < 0 { "−${(-amount).with_commas()}" } else { "${amount.with_commas()}" }
}

pub fn about_dollars(amount: F64) -> Text { dollars(whole(amount)) }

// The amounts are rounded first, so that the change agrees with the figures that were shown.
pub fn error_change(before: F64, after: F64) -> Text {
  rise = after.round() - before.round()
  if rise == 0.0 { return "no change" }
  "{if rise > 0.0 { "up" } else { "down" }} {about_dollars(rise.abs())}"
}

// A few digits, for a label that has little room.
pub fn short_dollars(amount: F64) -> Text {
  if amount >= 999_500.0 { return "${without_zeros(amount / 1_000_000.0, 2)}M" }
  if amount >= 1_000.0 {
    return "${without_zeros(amount / 1_000.0, if amount < 10_000.0 { 1 } else { 0 })}k"
  }

  about_dollars(amount)
}

// What the last digit of `short_dollars` is worth, for an amount of this size.
pub fn short_dollars_step(amount: F64) -> F64 {
  if amount >= 1_000_000.0 { return 10_000.0 }
  if amount >= 10_000.0 { return 1_000.0 }
  if amount >= 1_000.0 { 100.0 } else { 1.0 }
}

fn without_zeros(number: F64, places: u8) -> Text {
  digits = number.to_fixed(places)
  if places > 0 and digits.ends_with("0") { without_zeros(number, places - 1) } else { digits }
}

expect short_dollars(412_499.0) == "$412k" and short_dollars(999_700.0) == "$1M"
expect short_dollars(1_250_000.0) == "$1.25M" and short_dollars(20_000_000.0) == "$20M"
expect short_dollars(2_500.0) == "$2.5k" and short_dollars(350.0) == "$350"

pub fn percent(tenths: Int) -> Text { "{(tenths / 10).with_commas()}.{tenths % 10}%" }

pub fn lean(tenths: Int) -> Text {
  if tenths == 0 { return percent(0) }
  "{percent(tenths.abs())} {if tenths < 0 { "low" } else { "high" }}"
}

expect lean(-5) == "0.5% low" and lean(0) == "0.0%" and lean(12_340) == "1,234.0% high"

fn month_name(month: time.Month) -> Str { time.month_names[month - 1] }

pub fn day(date: Date) -> Text { "{month_name(date.month)[..3]} {date.day}, {date.year}" }

fn yearly(change: Change) -> Text {
  "{change.text().without_trailing_zeros().replace("-", "−")}% a year"
}

// As in "as of January 2027, at 6% a year".
pub fn terms(market: Market) -> Text {
  "as of {month_name(market.as_of.month)} {market.as_of.year}, at {yearly(market.change)}"
}

pub fn finding(found: Trend) -> Text {
  (change, pooled) = (yearly(found.change), sales(found.pooled))
  match found.finding {
    :shown => "The change is {change}, from {pooled}."
    :limited => "The change was limited to {change}, from {pooled}."
    :unclear => {
      reason = if found.pooled == 0 {
        "no neighborhood has two dated sales that are used for growing"
      } else {
        "their older and newer halves are under {trend.least_gap_months} months apart"
      }

      "The sales can't show a change, so 0% is used. {pooled} were pooled: {reason}."
    }
  }
}

pub fn sales(count: Int) -> Text { count.with_noun("sale", "sales") }

pub fn capitalized(label: Str) -> Text { label[..1].upper_ascii() + label[1..] }

pub fn leaves(count: Int) -> Text { count.with_noun("leaf", "leaves") }

fn measure(feature: Feature, amount: Int) -> Text {
  match feature {
    :area => "{amount.with_commas()} sq ft"
    :age => amount.with_noun("year", "years")
    else => amount.with_noun("room", "rooms")
  }
}

// What a home has for one feature, as in "1,650 sq ft".
pub fn trait_of(home: Home, feature: Feature) -> Text {
  if feature is not :neighborhood { return measure(feature, Axis { feature }.position(home)) }
  if home.neighborhood.is_empty() { elsewhere } else { home.neighborhood }
}

fn cheaper_side(question: Question) -> [Text] {
  question.axis.neighborhoods[..question.threshold + 1]
}

// A question in full, without its question mark.
pub fn condition(question: Question) -> Text {
  amount = measure(question.axis.feature, question.threshold)
  match question.axis.feature {
    :area => "{amount} or less"
    :age => "{amount} old or newer"
    :rooms => "{amount} or fewer"
    :neighborhood => "in {any_of(cheaper_side(question))}"
  }
}

fn any_of(names: [Text]) -> Text {
  match names.size {
    1 => names[0]
    2..=4 => "{names[..names.size - 1].join(", ")} or {names[names.size - 1]}"
    else => "{names[..3].join(", ")} or {names.size - 3} others"
  }
}

expect any_of(["A"]) == "A" and any_of(["A", "B", "C"]) == "A, B or C"
expect any_of(["A", "B", "C", "D", "E"]) == "A, B, C or 2 others"

// A question that's short enough to hang on a branch.
pub fn short_condition(question: Question) -> Text {
  if question.axis.feature is not :neighborhood {
    return "≤ {measure(question.axis.feature, question.threshold)}"
  }

  names = cheaper_side(question)
  first = shortened(names[0], 12)
  if names.size == 1 { first } else { "{first} +{names.size - 1}" }
}

pub fn short_answer(turn: Turn) -> Text {
  asked = short_condition(turn.question)
  if turn.is_yes { return asked }
  if asked.strip_prefix("≤") is some(amount) { ">{amount}" } else { "not {asked}" }
}

pub fn shortened(name: Str, most: Size) -> Text {
  if name.char_count() <= most { return name }

  var start = ""
  for letter in name.chars {
    if start.char_count() + 1 < most { start.push_char(letter) }
  }

  "{start.trim()}…"
}

expect shortened("Côte-des-Neiges", 6) == "Côte-…" and shortened("Côte", 4) == "Côte"

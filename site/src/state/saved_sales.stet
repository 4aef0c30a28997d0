// Where the sales come from, which this browser remembers until the analyst has them forgotten.
import json { Json }
import storage

// What's showing. A town is the same town whether or not there are sales behind it.
pub type Source = town(seed: Int) | paste(text: Text)

// The analyst's own sales stay saved behind a made-up town, so that she can go back to them.
type Saved = town(seed: Int) | paste(text: Text) | town_over_paste(seed: Int, text: Text)
Saved is Json

// This town was chosen because its tree shows plainly why pruning helps.
const first_town = 18

const sales_key = "price-tree-sales"

live saved = storage.slot(sales_key, Saved.town(first_town))

pub live source: Source = match @saved.value {
  :town(seed) | :town_over_paste(seed, _) => :town(seed)
  :paste(text) => :paste(text)
}

pub live last_paste: Text? = match @saved.value {
  :town(_) => none
  :paste(text) | :town_over_paste(_, text) => text
}

// A saved text that can't be read may have sales in it too.
pub live has_any = @last_paste is not none or @saved.is_unreadable

pub fn use_pasted(text: Str) { @saved.set(:paste(text)) }

pub fn make_up_town() {
  seed = Random.below(1_000_000_000)
  @saved.set(if @last_paste is some(text) { :town_over_paste(seed, text) } else { :town(seed) })
}

// Before a slot saves over a text from another build of the page, it copies that to a longer key.
pub fn keys_of_copies() -> List<Text> {
  Storage.keys(:local).filter(key => key.starts_with("{sales_key}."))
}

pub fn forget() {
  town = Saved.town(if @source is :town(seed) { seed } else { first_town })
  @saved.set(town)

  // The old text is still there if storage is full, or if it couldn't be read and so the slot saw
  // no change.
  if @saved.has_failed or @saved.is_unreadable {
    _ = Storage.set(:local, sales_key, none)
    @saved.set(town)
  }

  for key in keys_of_copies() { _ = Storage.set(:local, key, none) }
}

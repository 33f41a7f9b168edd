// How a host searches the orders, by their sets and by the words in their rows.
import text_search
import unicode
import extra/data_table { Query }
import server/backend { Staff, User }
import ./access
import ./orders
import ./packing { OrderRow }
import ./state { OrderKey, Stage, State }

// The orders at this stage that match what she typed.
pub fn find(db: State, host: Staff, stage: Stage, typed: Str) -> List<OrderRow> {
  OrderSearch { set, words } = OrderSearch(typed)
  var keys = access.orders_at(db, host, stage)

  // The set is tested first, since making a row is slow.
  if set is some(number) { keys.retain(key => has_figure_from(db, host, key, number)) }
  var rows = keys.map(key => OrderRow(db, host, key))
  rows.retain(row => has_words(row, words))
  rows
}

// ## What was typed

// `set` is the number after the last "set", and `words` has all but the phrases of that form.
data OrderSearch { set: Int?, words: List<Text> }

fn OrderSearch.new(typed: Str) -> OrderSearch {
  // `search_words` leaves out a word that's repeated, so the phrases have to be found first.
  folded = text_search.fold(typed)
  var set: Int? = none, others = List<Str>()
  for word in unicode.words(folded) {
    if others.last() is some(previous) and set_named(previous, word) is some(number) {
      set = number

      // This blanks the "set", since removing it would join the words around the phrase. In
      // "set set 1 2", they'd make "set 2".
      others[others.size - 1] = ""
    } else {
      others.push(word)
    }
  }

  OrderSearch { set, words: Query { search: others.join(" ") }.search_words() }
}

// Returns none unless these are "set" and a number, which may have punctuation around them.
fn set_named(first: Str, second: Str) -> Int? {
  (_, name) = unicode.split_prefix_where(first, unicode.is_punctuation_or_symbol)
  (digits, _) = unicode.split_suffix_where(second, unicode.is_punctuation_or_symbol)
  if name != "set" or digits.is_empty() or not digits.bytes.all(it => it.is_digit()) { return none }

  // A number that's too large to read finds nothing, as 0 does.
  digits.to_int() else 0
}

expect OrderSearch("Gift Set 2, set 10 Bo") == OrderSearch { set: 10, words: ["gift", "bo"] }
expect OrderSearch("set set 1 2") == OrderSearch { set: 1, words: ["set", "2"] }
expect OrderSearch("Set, 1 set1 set 1a").set is none

// ## What it matches

// Every order has a figure from its own set, and one with a held partner has that from another.
fn has_figure_from(db: State, host: Staff, key: OrderKey, number: Int) -> Bool {
  set = access.confirmed_set(db, User.of_staff(host), key.0, key.1)
  orders.share_of(key.2, key.1, set).any(placed => placed.set == number)
}

fn has_words(row: OrderRow, words: [Text]) -> Bool {
  // The screen shows a comma after the recipient, and another in "Forest Friends, set 1". A word
  // that's copied from there keeps its comma, so those have to be here too.
  address = row.address.map(it => "{it.recipient}, {it.phone} {it.street}") else ""
  shops_text = "{row.buyer_code} {row.title},"
  text = "{row.buyer} {shops_text} {row.figures} {address}"

  // Anyone can put a buyer's code in their own name or address, to be marked paid with them.
  words.all(word => text_search.contains(if is_buyer_code(word) { shops_text } else { text }, word))
}

// Whether this has the form that `orders.buyer_code` gives, in either case.
fn is_buyer_code(word: Str) -> Bool {
  word.size == 13 and every i, byte in word.bytes {
    if i == 6 { byte == '-' } else { byte.to_digit(16) is not none }
  }
}

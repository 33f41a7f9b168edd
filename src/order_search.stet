// What a host has typed to search the orders.
import text_search
import unicode
import extra/data_table { Query }

// `set` is the number after the last "set", and `words` has all but the phrases of that form.
pub data OrderSearch { set: Int?, words: List<Text> }

pub fn OrderSearch.new(typed: Str) -> OrderSearch {
  // `search_words` leaves out a word that's repeated, so the phrases have to be found first.
  folded = text_search.fold(typed)
  var set: Int? = none, others = List<Str>()
  for word in unicode.words(folded) {
    if others.last() is some(previous) and set_named(previous, word) is some(number) {
      set = number
      others[others.size - 1] = ""
    } else {
      others.push(word)
    }
  }

  OrderSearch { set, words: Query { search: others.join(" ") }.search_words() }
}

// Returns none unless these are "set" and a number, which may have punctuation around them.
fn set_named(first: Str, second: Str) -> Int? {
  (_, name) = unicode.split_prefix_where(first, unicode.is_punctuation_or_symbol)
  (digits, _) = unicode.split_suffix_where(second, unicode.is_punctuation_or_symbol)
  if name != "set" or digits.is_empty() or not digits.bytes.all(it => it.is_digit()) { return none }

  // A number that's too large to read finds nothing, as 0 does.
  digits.to_int() else 0
}

expect OrderSearch("Gift Set 2, set 10 Bo") == OrderSearch { set: 10, words: ["gift", "bo"] }
expect OrderSearch("set set 1 2") == OrderSearch { set: 1, words: ["set", "2"] }
expect OrderSearch("Set, 1 set1 set 1a").set is none

// Notices an amount among the cook's words, where it would be neither counted nor scaled.
import text_search
import unicode
import ./unit_words

// Whether the cook's words have an amount of their own, as "dozen eggs" and "(28 oz) tomatoes" do.
pub fn has_second_amount(words: Str) -> Bool {
  after_numerals = unicode.split_where(unicode.words(words).join(" "), is_numeral)[1..]
  text_search.fold(words).contains("dozen") or after_numerals.any(it => starts_with_unit(it))
}

fn is_numeral(char: Char) -> Bool { char is '0'..='9' | '¼'..='¾' | '⅐'..='⅞' }

// A space or a hyphen may come first. U+2010 and U+2011 are the typeset hyphens.
fn starts_with_unit(text: Str) -> Bool {
  rest =
    [" ", "-", "\u{2010}", "\u{2011}"].filter_map(it => text.strip_prefix(it)).first() else text
  unit_words.is_weight_or_volume(unicode.split_prefix_where(rest, unicode.is_letter).0)
}

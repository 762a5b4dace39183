// Which spellings count as one name. Names with the same key are the same name.
import unicode

// A crossing that misspells a route is refused, so this can be strict. The search takes the routes
// in order of this key, so changing it would change the palettes of saved seeds.
pub fn route_key(name: Str) -> Text { unicode.words(unicode.name_key(name)).join(" ") }

// Two spellings of a stop would hide a meeting with no warning, so this keeps only what's read out.
pub fn stop_key(name: Str) -> Text {
  // NFKD turns wide and joined characters into plain ones, and sets each accent after its letter.
  // It would take the ´ that's typed for an apostrophe for an accent.
  plain = unicode.fold_full(unicode.nfkd(unicode.name_key(name).replace("´", "'")))
  var key = "", last = ' ', is_after_space = false
  for typed in plain.chars {
    if typed.is_space() {
      is_after_space = true
    } else if not (unicode.is_default_ignorable(typed) or comes_with_case(typed, last)) {
      // Spacing counts only between numbers, since "Bay 1 12" isn't "Bay 11 2".
      if is_after_space and unicode.is_digit(last) and unicode.is_digit(typed) { key.push(' ') }
      (last, is_after_space) = (usual_form(typed), false)
      key.push_char(last)
    }
  }

  key
}

pub spec fn are_nearly_alike(one: Str, other: Str) -> Bool {
  stop_key(one) != stop_key(other)
    and loose_key(one) == loose_key(other)
    and not loose_key(one).is_empty()
}

// What a stop's key would be if accents, punctuation and all spaces were ignored too.
pub fn loose_key(name: Str) -> Text {
  // The accents have to go before the case does, which would turn an iota subscript into a letter.
  var bare = ""
  for typed in unicode.nfkd(name).chars {
    if not (typed.is_space() or is_accent(typed) or is_punctuation(usual_form(typed))) {
      bare.push_char(typed)
    }
  }

  stop_key(bare)
}

fn is_accent(typed: Char) -> Bool { typed is '\u{300}'..='\u{36f}' }

// Unicode calls the ʻokina and the six around it letters, but they look like apostrophes or quotes.
fn is_punctuation(typed: Char) -> Bool {
  typed is '\u{2b9}'..='\u{2bf}' or unicode.category(typed).label.starts_with("P")
}

// Whether a letter gains or loses this mark in capitals, as Turkish i does its dot, and Greek
// letters their accents.
fn comes_with_case(mark: Char, letter: Char) -> Bool {
  (letter == 'i' and mark == '\u{307}')
    or (unicode.script(letter) == :greek and unicode.category(mark) == :nonspacing_mark)
}

fn usual_form(typed: Char) -> Char {
  match typed {
    'ı' => 'i'  // Its capital is I.
    '‘' | '’' | 'ʼ' | '`' => '\''
    '−' => '-'
    else => if unicode.category(typed) == :dash_punctuation { '-' } else { typed }
  }
}

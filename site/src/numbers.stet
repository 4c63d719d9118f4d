// Among Arabic or Hebrew words, a browser lays out a number's groups from right to left, as if they
// were words. This finds the numbers that have to be held in the order in which they were typed.
import unicode

pub data Piece { text: Text, is_held: Bool = false }

pub fn pieces(line: Str) -> List<Piece> {
  chars = line.chars.list()
  var found = List<Piece>(), done = 0, at = 0
  while at < chars.size {
    if not unicode.is_digit(chars[at]) {
      at += 1
      continue
    }

    (start, end) = with_signs(chars, at, end_of_digits(chars, at))
    if not is_one_group(chars[start..end]) and not follows_english(chars[..end]) {
      found.push(Piece { text: text_of(chars[done..start]) })
      found.push(Piece { text: text_of(chars[start..end]), is_held: true })
      done = end
    }

    at = end
  }

  found.push(Piece { text: text_of(chars[done..]) })
  found
}

fn end_of_digits(chars: [Char], first: Int) -> Int {
  var end = first + 1
  for at in first + 1..chars.size {
    if unicode.is_digit(chars[at]) {
      end = at + 1
    } else if not is_spacer(chars[at]) and not joins_digits(chars, at) {
      break
    }
  }

  end
}

// Takes in any leading + or bracket. A bracket stays with its partner, so one that's closed only
// after some words belongs to those.
fn with_signs(chars: [Char], first: Int, after_last: Int) -> (Int, Int) {
  var start = first, end = after_last
  var open = chars[start..end].count(is_opening) - chars[start..end].count(is_closing)
  loop {
    if open > 0 and chars.get(end) is some(next) and is_closing(next) {
      (end, open) = (end + 1, open - 1)
    } else if start > 0 and chars[start - 1] == '+' {
      start -= 1
    } else if start > 0 and is_opening(chars[start - 1]) {
      encloses_words = open >= 0 and chars[end..].find_where(is_closing) is some(gap) and gap > 0
      if encloses_words { break }
      (start, open) = (start - 1, open + 1)
    } else {
      break
    }
  }

  (start, end)
}

// A browser gets the next two right by itself, and holding them would part them from their letters,
// as in 1.5kg or E1 6AN.
fn is_one_group(run: [Char]) -> Bool {
  for at, c in run {
    if not unicode.is_digit(c) and not joins_digits(run, at) { return false }
  }

  true
}

fn follows_english(chars: [Char]) -> Bool {
  // Hebrew is the first script that reads from the right, and a closing bracket may face either
  // way.
  for c in reverse chars {
    if c is 'a'..='z' | 'A'..='Z' { return true }
    if c >= '\u{590}' or is_closing(c) { return false }
  }

  false
}

// A time, a date or an amount, such as 10:30 or 1,250, mustn't be cut in two.
fn joins_digits(chars: [Char], at: Int) -> Bool {
  chars[at] is '.' | ',' | ':' | '/' | '٫' | '٬'
    and 0 < at < chars.size - 1
    and unicode.is_digit(chars[at - 1])
    and unicode.is_digit(chars[at + 1])
}

// A number that's pasted may have a typesetter's spaces and hyphens.
fn is_spacer(c: Char) -> Bool {
  c is ' ' | '\u{a0}' | '\u{2000}'..='\u{200a}' | '\u{202f}'
    or c is '-' | '\u{2010}'..='\u{2013}' | '\u{2212}' | '.'
    or is_opening(c)
    or is_closing(c)
}

fn is_opening(c: Char) -> Bool { c is '(' | '[' }

fn is_closing(c: Char) -> Bool { c is ')' | ']' }

fn text_of(chars: [Char]) -> Text {
  var text = ""
  for c in chars { text.push_char(c) }
  text
}

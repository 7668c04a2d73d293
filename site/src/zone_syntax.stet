// Splits the text of a zone file into entries and their words (RFC 1035, section 5.1).
import ./entries { Mistake }

// One entry, which parentheses may spread over several lines. Its words are as they were written.
pub data Statement {
  line_number: Int,
  is_indented: Bool,
  words: List<Text>,
  is_cut_short: Bool,
  // How many of its words come before its last comment, which is 0 if it has none.
  commented_words: Size,
}

// A line's words and parentheses, up to its comment. Quoted text stays in one word, and may hold a
// semicolon or a parenthesis. It's cut short if the comment begins right after text with no quotes.
data Scanned { words: List<Text>, has_comment: Bool, is_cut_short: Bool }

fn scan(line: Str) -> Scanned {
  var words = List<Text>(), word = "", is_quoted = false, is_escaped = false, has_comment = false
  for letter in line.chars {
    if is_quoted or is_escaped or not (letter.is_space() or letter is ';' | '(' | ')') {
      word.push_char(letter)
    } else if letter == ';' {
      has_comment = true
      break
    } else {
      words.extend([replace(edit word, ""), if letter.is_space() { "" } else { "{letter}" }])
    }

    if letter == '"' and not is_escaped { is_quoted = not is_quoted }
    is_escaped = letter == '\\' and not is_escaped
  }

  if is_quoted { fail Mistake { message: "A quote is never closed." } }
  is_cut_short = has_comment and not word.is_empty() and not word.ends_with(`"`)
  Scanned { words: (words + [word]).filter(it => not it.is_empty()), has_comment, is_cut_short }
}

pub fn on_line(number: Int, mistake: Mistake) -> Mistake {
  Mistake { message: "Line {number}: {mistake.message}" }
}

pub fn statements(text: Str) -> List<Statement> {
  var found = List<Statement>(), is_open = false
  for index, line in text.lines() {
    scanned = scan(line) catch mistake { fail on_line(index + 1, mistake) }

    // Parentheses don't nest, so the one that's open was never closed.
    if is_open and scanned.words.has("(") { break }
    words = scanned.words.filter(word => word != "(" and word != ")")
    if is_open and not found.is_empty() {
      edit latest = found[found.size - 1]
      latest.words.extend(words)
      latest.is_cut_short = latest.is_cut_short or scanned.is_cut_short
      if scanned.has_comment { latest.commented_words = latest.words.size }
    } else if not words.is_empty() {
      found.push(Statement {
        line_number: index + 1,
        is_indented: line.chars.first()?.is_space() == true,
        words,
        is_cut_short: scanned.is_cut_short,
        commented_words: if scanned.has_comment { words.size } else { 0 },
      })
    }

    is_open = (is_open or scanned.words.has("(")) and not scanned.words.has(")")
  }

  if is_open { fail Mistake { message: "A parenthesis is never closed." } }
  found
}

// Splits the text of a zone file into entries and their words (RFC 1035, section 5.1).
import ./entries { Mistake }

// A comment is `touching` if its semicolon comes right after text that isn't quoted.
pub type Comment = absent | apart | touching

// A word as it was written, and whether a comment comes between it and the next.
pub data Word { text: Text, comment: Comment = :absent }

// One entry, which parentheses may spread over several lines.
pub data Statement { line_number: Int, is_indented: Bool, words: List<Word> }

fn Statement.add(edit self, texts: [Text], comment: Comment) {
  @words.extend(texts.map(text => Word { text }))
  edit last = @words[@words.size - 1]
  if last.comment == :absent { last.comment = comment }
}

// A line's words and parentheses, up to its comment. Quoted text stays in one word, and may hold a
// semicolon or a parenthesis.
data Scanned { words: List<Text>, comment: Comment }

fn scan(line: Str) -> Scanned {
  var words = List<Text>(), word = "", is_quoted = false, is_escaped = false
  var comment = Comment.absent
  for letter in line.chars {
    if is_quoted or is_escaped or not (letter.is_space() or letter is ';' | '(' | ')') {
      word.push_char(letter)
    } else if letter == ';' {
      comment = if word.is_empty() or word.ends_with(`"`) { :apart } else { :touching }
      break
    } else {
      words.extend([replace(edit word, ""), if letter.is_space() { "" } else { "{letter}" }])
    }

    if letter == '"' and not is_escaped { is_quoted = not is_quoted }
    is_escaped = letter == '\\' and not is_escaped
  }

  if is_quoted { fail Mistake { message: "A quote is never closed." } }
  Scanned { words: (words + [word]).filter(it => not it.is_empty()), comment }
}

pub fn on_line(number: Int, mistake: Mistake) -> Mistake {
  Mistake { message: "Line {number}: {mistake.message}" }
}

pub fn statements(text: Str) -> List<Statement> {
  var found = List<Statement>(), is_open = false
  for index, line in text.lines() {
    scanned = scan(line) catch mistake { fail on_line(index + 1, mistake) }

    // Parentheses don't nest, so the one that's open was never closed.
    if is_open and scanned.words.has("(") { break }
    words = scanned.words.filter(word => word != "(" and word != ")")
    if is_open and not found.is_empty() {
      found[found.size - 1].add(words, scanned.comment)
    } else if not words.is_empty() {
      is_indented = line.chars.first()?.is_space() == true
      found.push(Statement { line_number: index + 1, is_indented, words: [] })
      found[found.size - 1].add(words, scanned.comment)
    }

    is_open = (is_open or scanned.words.has("(")) and not scanned.words.has(")")
  }

  if is_open { fail Mistake { message: "A parenthesis is never closed." } }
  found
}

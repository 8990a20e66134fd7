// Reads a planner's list, which has a line such as `crew AI101 AI102 165 1` for each dependency.
// It may also say which flights there are, in lines such as `declare AI101 AI102`.
import unicode
import ./names { key_of }
import ./network { Appearance, Count, Kind, Network, is_numbered_in_order, max_total }
import ./numbering { Draft, is_numbered_from, numbered, uses_known_names }

pub table Mistake | message: Str {
  not_text        | "the line isn't UTF-8 text"
  odd_line_break  | "each line must end with LF or CR LF"
  wrong_columns   | "expected five columns: KIND FROM TO MINUTES BACK"
  no_names        | "expected at least one flight's name after declare"
  unknown_kind    | "KIND must be aircraft, crew or passengers"
  hidden_in_name  | "a flight's name has a control character or an invisible one"
  bad_minutes     | "MINUTES must be a whole number from 0 to 10^18"
  bad_back        | "BACK must be a whole number from 0 to 10^18"
  total_too_large | "the MINUTES or BACK column adds up to more than 10^18"
}

pub type Error = empty | on_line(line: Size, mistake: Mistake) | undeclared(line: Size, name: Text)

pub fn parse(input: [u8]) -> Network {
  claim if succeeds { result.is_valid(added_aircraft: 0) }
  claim if succeeds { is_numbered_in_order(result.dependencies) }
  claim if succeeds { Reader.finish returned result }

  var reader = Reader {}
  without_mark = input.strip_prefix("\u{feff}") else input
  for index, line in without_mark.split('\n').list() {
    invariant reader.is_valid(lines_read: index)

    reader.add_line(index + 1, line) catch mistake { fail Error.on_line(index + 1, mistake) }
  }

  reader.finish()
}

// Until it finishes, flights have no numbers, and it knows each one by its appearance.
type Reader {
  names: List<Text> = [],  // Each flight's first spelling, in order of appearance.
  appearances_by_key: Map<Text, Appearance> = Map(),
  declared: Set<Appearance> = Set(),
  drafts: List<Draft> = [],
  total_minutes: Int = 0,
  total_back: Int = 0,
}

spec fn Reader.has_known_keys(self) -> Bool {
  every _, appearance in @appearances_by_key { Int(appearance) < @names.size }
}

spec fn Reader.is_valid(self, lines_read: Int) -> Bool {
  @has_known_keys()
    and uses_known_names(@drafts, @names.size)
    and @accounts_for_each_flight()
    and @is_in_line_order()
    and every d in @drafts { d.line <= lines_read }
    and @total_minutes == @drafts.sum(d => d.minutes)
    and @total_back == @drafts.sum(d => d.back)
    and max(@total_minutes, @total_back) <= max_total
}

spec fn Reader.is_in_line_order(self) -> Bool {
  every j in 0..@drafts.size {
    every i in 0..j { @drafts[i].line < @drafts[j].line }
  }
}

// Each declared flight is known, and each known one comes from a declaration or a dependency.
spec fn Reader.accounts_for_each_flight(self) -> Bool {
  every appearance in @declared { Int(appearance) < @names.size } and every i in 0..@names.size {
    @declared.has(Appearance(i)) or any d in @drafts { Int(d.from) == i or Int(d.to) == i }
  }
}

fn Reader.add_line(edit self, line: Size, bytes: [u8]) {
  claim if (old self).is_valid(line - 1) and succeeds { @is_valid(line) }

  (before_comment, _) = bytes.cut('#')
  text = before_comment.utf8() else fail Mistake.not_text
  if looks_like_several_lines(bytes) { fail Mistake.odd_line_break }
  words = unicode.words(text)
  if words.is_empty() { return }
  if words[0].equals_no_case_ascii("declare") { return @declare(words[1..]) }

  [kind_word, from_name, to_name, minutes_word, back_word] = words else fail Mistake.wrong_columns
  kind = Kind.from_name(kind_word.lower_ascii()) else fail Mistake.unknown_kind
  from = @appearance_of(from_name)
  to = @appearance_of(to_name)
  minutes = parse_count(minutes_word) else fail Mistake.bad_minutes
  back = parse_count(back_word) else fail Mistake.bad_back

  @total_minutes += minutes
  @total_back += back
  if @total_minutes > max_total or @total_back > max_total { fail Mistake.total_too_large }
  @drafts.push(Draft { line, kind, from, to, minutes, back })
}

fn Reader.declare(edit self, names: [Str]) {
  spec was_valid = (old self).has_known_keys() and (old self).accounts_for_each_flight()
  claim if was_valid and succeeds { @has_known_keys() and @accounts_for_each_flight() }

  if names.is_empty() { fail Mistake.no_names }
  for name in names {
    appearance = @appearance_of(name)
    _ = @declared.add(appearance)
  }
}

// A name can only be found undeclared once every line is read, since a declaration may come last.
fn Reader.finish(take self) -> Network {
  proved require @accounts_for_each_flight(), @is_in_line_order()
  proved require uses_known_names(@drafts, @names.size)

  spec reader = old self
  claim succeeds
    == (not reader.drafts.is_empty()
      and (reader.declared.is_empty() or every d in reader.drafts { reader.declares_ends_of(d) }))
  claim if fails :undeclared(line, name) { reader.is_first_undeclared(line, name) }
  claim if succeeds {
    is_numbered_from(result, reader.names, reader.drafts)
      and is_numbered_in_order(result.dependencies)
  }

  // A list that declares its flights has those, and no others.
  claim if succeeds and not reader.declared.is_empty() {
    every appearance: Appearance {
      reader.declared.has(appearance) == (Int(appearance) < result.flights.size)
    }
  }

  if @drafts.is_empty() { fail Error.empty }
  if not @declared.is_empty() {
    for d in @drafts {
      // No earlier line names such a flight, so its first spelling is this line's.
      if not @declared.has(d.from) { fail Error.undeclared(d.line, @names[Int(d.from)]) }
      if not @declared.has(d.to) { fail Error.undeclared(d.line, @names[Int(d.to)]) }
    }
  }

  numbered(@names, @drafts)
}

spec fn Reader.declares_ends_of(self, draft: Draft) -> Bool {
  @declared.has(draft.from) and @declared.has(draft.to)
}

spec fn Reader.is_first_undeclared(self, line: Int, name: Str) -> Bool {
  every d in @drafts { d.line >= line or @declares_ends_of(d) } and any d in @drafts {
    end = if @declared.has(d.from) { d.to } else { d.from }
    d.line == line and not @declared.has(end) and @names.get(Int(end)) == name
  }
}

// A comment would hide the lines after such a break. Editors disagree on whether it starts a new
// line, so counting it as one could make `--drop` take the wrong connection.
fn looks_like_several_lines(line: [u8]) -> Bool {
  text = line.utf8_lossy()
  for character in unicode.trim(text).chars {
    if character is '\r' | '\u{b}' | '\u{c}' | '\u{85}' | '\u{2028}' | '\u{2029}' { return true }
  }

  false
}

fn Reader.appearance_of(edit self, name: Str) -> Appearance {
  claim if succeeds and (old self).has_known_keys() {
    @has_known_keys() and Int(result) < @names.size
  }

  claim if succeeds and @names.size != (old @names).size {
    Int(result) == (old @names).size and @names.size == Int(result) + 1
  }

  key = key_of(name) else fail Mistake.hidden_in_name
  if @appearances_by_key.get(key) is some(known) { return known }

  appearance = Appearance(@names.size)
  @names.push(name)
  @appearances_by_key[key] = appearance
  appearance
}

fn parse_count(word: Str) -> Count? {
  number = try word.parse_digits(10)
  if number <= max_total { number } else { none }
}

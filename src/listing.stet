// Reads a planner's list, which has a line such as `crew AI101 AI102 165 1` for each dependency.
// It may also say which flights there are, in lines such as `declare AI101 AI102`.
import unicode
import ./names { key_of }
import ./network {
  Count, Dependency, Flight, Kind, Network, is_in_line_order, is_numbered_in_order, max_total,
  names_known_flights,
}
import ./numbering { is_renumbering, renumber }

pub table Mistake | message: Str {
  not_text        | "the line isn't UTF-8 text"
  odd_line_break  | "each line must end with LF or CR LF"
  wrong_columns   | "expected five columns: KIND FROM TO MINUTES BACK"
  no_names        | "expected at least one flight's name after declare"
  unknown_kind    | "KIND must be aircraft, crew or passengers"
  hidden_in_name  | "a flight's name has a control character or an invisible one"
  bad_minutes     | "MINUTES must be a whole number from 0 to 10^18"
  bad_back        | "BACK must be a whole number from 0 to 10^18"
  total_too_large | "the MINUTES or BACK column adds up to more than 10^18"
}

pub type Error = empty | on_line(line: Size, mistake: Mistake) | undeclared(line: Size, name: Text)

pub fn parse(input: [u8]) -> Network {
  claim if succeeds { result.is_valid(added_aircraft: 0) }
  claim if succeeds { is_numbered_in_order(result.dependencies) }
  claim if succeeds { Reader.finish returned result }

  var reader = Reader {}
  without_mark = input.strip_prefix("\u{feff}") else input
  for index, line in without_mark.split('\n').list() {
    invariant reader.is_valid(lines_read: index)

    reader.add_line(index + 1, line) catch mistake { fail Error.on_line(index + 1, mistake) }
  }

  reader.finish()
}

// Until it finishes, flights are numbered in the order in which any line first names them.
type Reader {
  flights: List<Text> = [],
  flights_by_key: Map<Text, Flight> = Map(),
  declared: Set<Flight> = Set(),
  dependencies: List<Dependency> = [],
  total_minutes: Int = 0,
  total_back: Int = 0,
}

spec fn Reader.has_known_keys(self) -> Bool {
  every _, flight in @flights_by_key { flight < @flights.size }
}

spec fn Reader.is_valid(self, lines_read: Int) -> Bool {
  @has_known_keys()
    and names_known_flights(@dependencies, @flights.size)
    and @accounts_for_each_flight()
    and is_in_line_order(@dependencies)
    and every d in @dependencies { d.line <= lines_read }
    and @total_minutes == @dependencies.sum(d => d.minutes)
    and @total_back == @dependencies.sum(d => d.back)
    and max(@total_minutes, @total_back) <= max_total
}

// Each declared flight is known, and each known one comes from a declaration or a dependency.
spec fn Reader.accounts_for_each_flight(self) -> Bool {
  every flight in @declared { flight < @flights.size } and every flight in 0..@flights.size {
    @declared.has(flight) or any d in @dependencies { d.from == flight or d.to == flight }
  }
}

fn Reader.add_line(edit self, line: Size, bytes: [u8]) {
  claim if (old self).is_valid(line - 1) and succeeds { @is_valid(line) }

  (before_comment, _) = bytes.cut('#')
  text = before_comment.utf8() else fail Mistake.not_text
  if looks_like_several_lines(bytes) { fail Mistake.odd_line_break }
  words = unicode.words(text)
  if words.is_empty() { return }
  if words[0].equals_no_case_ascii("declare") { return @declare(words[1..]) }

  [kind_word, from_name, to_name, minutes_word, back_word] = words else fail Mistake.wrong_columns
  kind = Kind.from_name(kind_word.lower_ascii()) else fail Mistake.unknown_kind
  from = @flight_named(from_name)
  to = @flight_named(to_name)
  minutes = parse_count(minutes_word) else fail Mistake.bad_minutes
  back = parse_count(back_word) else fail Mistake.bad_back

  @total_minutes += minutes
  @total_back += back
  if @total_minutes > max_total or @total_back > max_total { fail Mistake.total_too_large }
  @dependencies.push(Dependency { line, kind, from, to, minutes, back })
}

fn Reader.declare(edit self, names: [Str]) {
  spec was_valid = (old self).has_known_keys() and (old self).accounts_for_each_flight()
  claim if was_valid and succeeds { @has_known_keys() and @accounts_for_each_flight() }

  if names.is_empty() { fail Mistake.no_names }
  for name in names {
    flight = @flight_named(name)
    _ = @declared.add(flight)
  }
}

// A name can only be found undeclared once every line is read, since a declaration may come last.
fn Reader.finish(take self) -> Network {
  proved require @accounts_for_each_flight(), is_in_line_order(@dependencies)
  proved require names_known_flights(@dependencies, @flights.size)

  spec reader = old self
  claim succeeds
    == (not reader.dependencies.is_empty()
      and (reader.declared.is_empty()
        or every d in reader.dependencies { reader.declares_ends_of(d) }))
  claim if fails :undeclared(line, name) { reader.is_first_undeclared(line, name) }
  claim if succeeds {
    is_renumbering(result, reader.flights, reader.dependencies)
      and is_numbered_in_order(result.dependencies)
  }

  // A list that declares its flights has those, and no others.
  claim if succeeds and not reader.declared.is_empty() {
    every flight: Flight {
      reader.declared.has(flight) == (flight < result.flights.size)
    }
  }

  if @dependencies.is_empty() { fail Error.empty }
  if not @declared.is_empty() {
    for d in @dependencies {
      // No earlier line names such a flight, so its first spelling is this line's.
      if not @declared.has(d.from) { fail Error.undeclared(d.line, @flights[d.from]) }
      if not @declared.has(d.to) { fail Error.undeclared(d.line, @flights[d.to]) }
    }
  }

  renumber(@flights, @dependencies)
}

spec fn Reader.declares_ends_of(self, dependency: Dependency) -> Bool {
  @declared.has(dependency.from) and @declared.has(dependency.to)
}

spec fn Reader.is_first_undeclared(self, line: Int, name: Str) -> Bool {
  every d in @dependencies { d.line >= line or @declares_ends_of(d) } and any d in @dependencies {
    flight = if @declared.has(d.from) { d.to } else { d.from }
    d.line == line and not @declared.has(flight) and @flights.get(flight) == name
  }
}

// A comment would hide the lines after such a break. Editors disagree on whether it starts a new
// line, so counting it as one could make `--drop` take the wrong connection.
fn looks_like_several_lines(line: [u8]) -> Bool {
  text = line.utf8_lossy()
  for character in unicode.trim(text).chars {
    if character is '\r' | '\u{b}' | '\u{c}' | '\u{85}' | '\u{2028}' | '\u{2029}' { return true }
  }

  false
}

fn Reader.flight_named(edit self, name: Str) -> Flight {
  claim if succeeds and (old self).has_known_keys() { @has_known_keys() and result < @flights.size }
  claim if succeeds and @flights.size != (old @flights).size {
    result == (old @flights).size and @flights.size == result + 1
  }

  key = key_of(name) else fail Mistake.hidden_in_name
  if @flights_by_key.get(key) is some(known) { return known }

  flight = @flights.size
  @flights.push(name)
  @flights_by_key[key] = flight
  flight
}

fn parse_count(word: Str) -> Count? {
  number = try word.parse_digits(10)
  if number <= max_total { number } else { none }
}

import ./network { Dependency }
import ./samples { Links }

test "reads dependencies, and skips comments and blank lines" {
  expect parse("# shuttle\n\naircraft out home 160 0  # turn\n\tCrew home out 175 2") == Network {
    flights: ["out", "home"],
    appearances: [0, 1],
    dependencies: [
      Dependency { line: 3, kind: :aircraft, from: 0, to: 1, minutes: 160, back: 0 },
      Dependency { line: 4, kind: :crew, from: 1, to: 0, minutes: 175, back: 2 },
    ],
  }
}

test "a list reads back as it was written" (links: Links, has_gaps: Bool) {
  if links.is_empty() { return }
  gap = if has_gaps { " # crew x y 1 1\n\n" } else { "\n" }
  lines = links.map(link => "{link.kind.name} f{link.from} F{link.to} {link.minutes} {link.back}")
  Network { flights, dependencies, .. } = parse(lines.join(gap))

  names = flights.map(name => name.lower_ascii())
  expect Set.of(names).size == names.size and dependencies.size == links.size
  for i, link in links {
    d = dependencies[i]
    expect d.line == 1 + if has_gaps { 2 * i } else { i }
    expect d.kind == link.kind and d.minutes == link.minutes and d.back == link.back
    expect names[d.from] == "f{link.from}" and names[d.to] == "f{link.to}"
  }
}

// All that Unicode says must end a line.
table Ending          | characters: Str {
  lf                  | "\n"
  cr_lf               | "\r\n"
  cr                  | "\r"
  vertical_tab        | "\u{b}"
  form_feed           | "\u{c}"
  next_line           | "\u{85}"
  line_separator      | "\u{2028}"
  paragraph_separator | "\u{2029}"
}

data SeenLine { has_dependency: Bool, has_comment: Bool, ending: Ending }

fn SeenLine.written(self) -> Text {
  dependency = if @has_dependency { "crew a b 1 1" } else { "" }
  comment = if @has_comment { "# crew b a 1 1" } else { "" }
  "{dependency}{comment}{@ending.characters}"
}

test "a list is read whole or refused, however its lines end" (lines: List<SeenLine>) {
  seen = lines.count(line => line.has_dependency)
  listed = parse(lines.map(line => line.written()).join("")) catch _ {
    expect seen == 0 or lines.any(line => line.ending is not :lf | :cr_lf)
    return
  }

  expect listed.dependencies.size == seen
}

test "a stray line break at either end of a line hides nothing, and isn't counted" {
  stray = each(Ending.all.filter(ending => ending is not :lf | :cr_lf)).characters
  expect parse("{stray}\n{stray}crew a b 1 0 # out{stray} \r\ncrew b a 1 1{stray}")
    == parse("\ncrew a b 1 0\ncrew b a 1 1")
}

test "a comment needn't be UTF-8, but still can't hide a line" {
  line = concat(["crew a b 1 0 # caf", [0xe9, 0x85], " open"])
  expect parse(line) == parse("crew a b 1 0")
  expect parse(concat([line, "\rcrew b a 1 1"])) fails :on_line(1, :odd_line_break)
}

test "accepts a byte-order mark, CR LF and no-break spaces" {
  expect parse("\u{feff}crew a\u{a0}b 1 0\r\n\r\n") == parse("crew a b 1 0")
}

test "refuses a list with no dependencies" {
  expect parse(each("", "\n", "# nothing yet\n", "declare a b\n")) fails :empty
}

test "names the line of each mistake" {
  expect parse("crew a b 1 0\ncrew a b 1") fails :on_line(2, :wrong_columns)
  expect parse("crew AI 101 b 1 0") fails :on_line(1, :wrong_columns)
  expect parse("cargo a b 1 0") fails :on_line(1, :unknown_kind)
  expect parse([0xff]) fails :on_line(1, :not_text)
}

test "only the first mistake is reported" {
  expect parse("crew a b x y\ncargo a b 1 0") fails :on_line(1, :bad_minutes)
}

test "refuses a number that isn't whole, or is out of range" {
  word = each("-1", "1.5", "1:30", "ten", "1000000000000000001", "99999999999999999999")
  expect parse("crew a b {word} 0") fails :on_line(1, :bad_minutes)
  expect parse("crew a b 0 {word}") fails :on_line(1, :bad_back)
}

test "each column may add up to 10^18, and no more" {
  largest = "crew a b 1000000000000000000 1000000000000000000\n"
  expect parse("{largest}crew b a 0 0").dependencies.size == 2
  expect parse("{largest}crew b a {each("1 0", "0 1")}") fails :on_line(2, :total_too_large)
}

test "a declaration is checked as any other line is" {
  expect parse("declare a {each("b\u{200b}", "\u{200d}")}") fails :on_line(1, :hidden_in_name)
  expect parse("declare a\rcrew a a 1 1") fails :on_line(1, :odd_line_break)
  expect parse(concat(["declare a", [0xff]])) fails :on_line(1, :not_text)
}

// In the order in which the list first names them.
fn names_in(network: Network) -> List<Text> {
  var names: List<Text> = List.filled(network.flights.size, "")
  for flight, name in network.flights { names[Int(network.appearances[flight])] = name }
  names
}

test "only a line's first word can make it a declaration" {
  expect parse("# declare a\ncrew declare b 1 0").flights == ["declare", "b"]
  expect names_in(parse("declare declare crew 1 0\ncrew crew 1 1 0"))
    == ["declare", "crew", "1", "0"]
  expect parse("declared a b 1 0") fails :on_line(1, :unknown_kind)
}

// Each flight has several spellings, and there are so few that generated lines often share one.
table Route  | spellings: Str {
  no_dash    | "DELBOM delbom Del\u{200d}Bom"
  one_dash   | "DEL-BOM del\u{2011}bom DEL\u{2212}BOM"
  two_dashes | "DEL--BOM Del\u{2013}-Bom DEL-\u{200c}\u{2014}BOM"
}

data Name { route: Route, spelling: Spelling }
type Spelling = Int where 0 <= it <= 2

fn Name.written(self) -> Text { @route.spellings.words().list()[@spelling] }

type Line = declaration(Names) | dependency(from: Name, to: Name) | comment
type Names = List<Name> where 1 <= it.size <= 3
type Lines = List<Line> where it.size <= 6

fn Line.written(self) -> Text {
  match self {
    :declaration(names) => "Declare {names.map(name => name.written()).join(" ")}# DELBOM"
    :dependency(from, to) => "crew {from.written()} {to.written()} 1 0"
    :comment => "# declare DEL-BOM"
  }
}

data Mention { line: Size, name: Name, is_declaration: Bool }

fn mentions_in(lines: [Line]) -> List<Mention> {
  var mentions = List<Mention>()
  for index, line in lines {
    names: List<Name> = match line {
      :declaration(declared) => declared
      :dependency(from, to) => [from, to]
      :comment => []
    }

    is_declaration = line is :declaration(_)
    for name in names {
      mentions.push(Mention { line: index + 1, name, is_declaration })
    }
  }

  mentions
}

fn error_in(input: Str) -> Error {
  _ = parse(input) catch error { return error }
  panic("the list was accepted")
}

test "a list has each of its flights once, or is refused at its first undeclared name" (
  lines: Lines,
) {
  input = lines.map(line => line.written()).join("\n")
  mentions = mentions_in(lines)
  declared = mentions.filter(m => m.is_declaration).map(m => m.name.route)
  used = mentions.filter(m => not m.is_declaration)
  undeclared = used.filter(m => not declared.is_empty() and not declared.has(m.name.route))

  if used.is_empty() {
    expect parse(input) fails :empty
  } else if undeclared.first() is some(first) {
    expect error_in(input) == :undeclared(first.line, first.name.written())
  } else {
    var firsts = List<Name>()
    for m in mentions {
      if firsts.all(name => name.route != m.name.route) { firsts.push(m.name) }
    }

    listed = parse(input)
    expect names_in(listed) == firsts.map(name => name.written())
    expect listed.dependencies.flat_map(d => [
      (d.line, firsts[Int(listed.appearances[d.from])].route),
      (d.line, firsts[Int(listed.appearances[d.to])].route),
    ]) == used.map(m => (m.line, m.name.route))
  }
}

test "any other mistake comes before an undeclared name, wherever it is" (lines: Lines) {
  wrong = each("declare", "crew a b 1", "cargo a b 1 0", "crew a b 1 x", "declare a\u{ad}")
  for index in 0..=lines.size {
    var written = lines.map(line => line.written())
    written.insert(index, wrong)
    expect error_in(written.join("\n")) is :on_line(line, _) and line == index + 1
  }
}

test "an undeclared FROM is reported before an undeclared TO" {
  expect parse("crew a a 1 1\ncrew c b 1 1\ndeclare a") fails :undeclared(2, "c")
}

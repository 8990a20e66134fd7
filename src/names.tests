// Names are tried in a list, where a planner would write them.
import ./listing { parse }

test "a flight keeps its first spelling, whatever its case later" {
  expect parse("crew AI101 दिल्ली 1 0\ncrew दिल्ली ai101 1 1").flights == ["AI101", "दिल्ली"]
}

test "refuses a name with a character that can't be seen" {
  hidden = each("\u{1b}", "\u{ad}", "\u{200b}", "\u{200e}", "\u{202e}", "\u{2060}", "\u{feff}")
  expect parse("crew a b{hidden} 1 0") fails :on_line(1, :hidden_in_name)
}

test "accepts the joiners that Indian scripts spell words with" {
  name = "क्{each("\u{200c}", "\u{200d}")}ष"
  expect parse("crew a {name} 1 0").flights == ["a", name]
}

test "names that only look alike are two flights" {
  expect parse("crew क\u{94b}टा क\u{93e}\u{947}टा 1 1").flights.size == 2
}

test "a stray joiner doesn't make a second flight" {
  rotation = "aircraft AI101 AI102 170 0\naircraft AI102 AI101"
  expect parse("{rotation}{each("\u{200c}", "\u{200d}")} 175 1") == parse("{rotation} 175 1")
}

test "refuses a name that has only joiners" {
  expect parse("crew a \u{200c}\u{200d} 1 0") fails :on_line(1, :hidden_in_name)
}

test "refuses a name with a variation selector, a filler or a blank symbol" {
  hidden = each("\u{34f}", "\u{fe0f}", "\u{3164}", "\u{2800}", "\u{fffc}")
  rotation = "aircraft AI101 AI102 170 0\naircraft AI102 AI101{hidden} 175 1"
  expect parse(rotation) fails :on_line(2, :hidden_in_name)
}

fn characters_with(property: Str) -> List<Char> {
  bounds = unicode.property_ranges(property) else panic("Unicode has no such property")
  var characters = List<Char>()
  for range in bounds.chunks(2) {
    for code in range[0]..=range[1] {
      if Char.of(u32(code)) is some(character) { characters.push(character) }
    }
  }

  characters
}

test "nothing that Unicode calls invisible makes a second flight, wherever it is in a name" {
  property = each("Default_Ignorable_Code_Point", "Format", "Control", "White_Space")
  (start, end) = each(("", "AI101"), ("AI", "101"), ("AI101", ""), ("दिल्", "ली"), ("e", "\u{301}"))
  for character in characters_with(property) {
    listed = parse("crew {start}{end} {start}{character}{end} 1 1") catch _ { continue }
    expect listed.flights == ["{start}{end}"]
  }
}

test "any letter, mark or digit of a script used in India makes a different name" {
  scripts = "Latn Deva Beng Guru Gujr Orya Taml Telu Knda Mlym Olck Mtei Arab".words().list()
  for character in characters_with(each(scripts)).filter(unicode.is_printable) {
    expect parse("crew 6E 6E{character} 1 0").flights == ["6E", "6E{character}"]
  }
}

fn all_dashes() -> List<Char> { characters_with("Dash_Punctuation") + ['\u{2212}'] }

test "any two dashes make the same flight, wherever they are in a name" {
  name = each("DEL-BOM", "-DEL", "DEL-", "-", "DEL--BOM-2", "दिल्ली-\u{200d}गोवा", "e-\u{301}")
  for first in all_dashes() {
    for second in all_dashes() {
      from = name.replace("-", "{first}")
      to = name.replace("-", "{second}").lower_ascii()
      expect parse("crew {from} {to} 1 1").flights == [from]
    }
  }
}

test "each dash counts as a character" {
  for dash in all_dashes() {
    expect parse("crew DELBOM DEL{dash}BOM 1 0\ncrew DEL-{dash}BOM DEL--BOM 1 1").flights
      == ["DELBOM", "DEL{dash}BOM", "DEL-{dash}BOM"]
  }
}

test "no other punctuation mark or mathematical symbol counts as a dash" {
  dashes = all_dashes()
  for character in characters_with(each("Punctuation", "Math_Symbol")) {
    if character == '#' { continue }  // It starts a comment.
    is_one_flight = parse("crew DEL-BOM DEL{character}BOM 1 1").flights.size == 1
    expect is_one_flight == dashes.has(character)
  }
}

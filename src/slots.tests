expect NamedSlot.read("BOM-BLR=60") == NamedSlot { name: "BOM-BLR", minute: 60 }
expect NamedSlot.read("AI=103=10080") == NamedSlot { name: "AI=103", minute: 10_080 }
expect NamedSlot.read("==0") == NamedSlot { name: "=", minute: 0 }

test "a slot needs a name and a whole minute within a week" {
  text = each("", "a", "60", "a=", "=60", "a=60=", "a=-5", "a=+5", "a=2.5", "a=1:00", "a=10081")
  expect NamedSlot.read(text) is none
}

expect NamedSlot.read("a=99999999999999999999") is none

fn assigned(texts: [Str]) -> Slots {
  flights: List<Text> = ["DEL-BOM", "BOM\u{2013}DEL", "Caf\u{e9}"]
  assign(flights, texts.map(text => NamedSlot.read(text) else panic("that isn't a slot")))
}

test "a slot's name is compared as the list's names are" {
  expect assigned(["CAFE\u{301}=3", "del\u{2212}bom=1", "BOM-D\u{200d}EL=2"])
    == Map.of_pairs([(0, 1), (1, 2), (2, 3)])
}

test "a name that the list lacks, or would refuse, is unknown" {
  name = each("DEL-BMO", "DELBOM", "DEL--BOM", "DEL-BOM\u{200b}", "\u{200d}", " ")
  expect assigned(["{name}=5"]) fails :unknown_flight(_)
}

test "a flight can't have two slots, even equal ones in different spellings" {
  expect assigned(["DEL-BOM=5", "BOM-DEL=5", "del\u{2014}bom={each(5, 10)}"]) fails :second_slot(
    "DEL-BOM"
  )
}

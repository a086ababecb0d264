// The first drawing's name after this is typed for it, or why that's refused.
fn outcome(typed: Str) -> Text {
  var names = Names.new()
  expect names.rename(0, "Tall rod") is none and names.rename(1, "Zoë's Straße") is none
  refusal = names.rename(0, typed) else return names.of(:drawing(0))
  expect names.of(:drawing(0)) == "Tall rod"
  "refused: {refusal.name}"
}

test "a glass goes by its first name until it's renamed, and no other's name changes" {
  var names = Names.new()
  expect names.rename(1, "Post") is none
  glasses = [Source.shape(:fork), :drawing(0), :drawing(1), :drawing(2)]
  expect glasses.map(glass => names.of(glass)) == ["Tuning fork", "Drawing 1", "Post", "Drawing 3"]
}

test "white space of any kind is tidied, before the name is judged" {
  expect outcome("  Tall   rod ") == "Tall rod"
  expect outcome("\u{a0}a\tb\r\nc\u{2003} \u{3000}d\u{2028}") == "a b c d"
  expect outcome(each("", "   ", "\t\u{a0}\n")) == "refused: empty"
  expect outcome(" abcdefghijk    mnopqrstuvwx ") == "abcdefghijk mnopqrstuvwx"
  expect outcome(" Drawing\u{a0} 2 ") == "refused: reserved"
}

test "a name has at most 24 characters, as a reader counts them" {
  character = each("W", "ë", "e\u{308}", "🍷", "👩‍🔬")
  expect outcome(character.repeat(24)) == character.repeat(24)
  expect outcome(character.repeat(25)) == "refused: too_long"
}

test "another glass's name is refused in any case, however its accents are typed" {
  typed = each("swan", "Tuning  Fork", "GOBLET", "ZOË'S STRASSE", "Zoe\u{308}'s straße")
  expect outcome(typed) == "refused: taken"
}

test "Drawing and a number is refused, though there's no such drawing" {
  typed = each("drawing 2", "DRAWING 3", "Drawing 0", "Drawing 01", "Drawing 11")
  expect outcome(typed) == "refused: reserved"
}

test "any other name is kept as it's typed" {
  typed = each(
    "TALL ROD",
    "Drawing 1",
    "dRAWING 1",
    "Drawing",
    "Drawing board",
    "Drawing 2b",
    "Drawing2",
    "My drawing 2",
    "Zoe's Straße",
    "Swans",
    "Rename",
    "<b>Zoë's</b> rod",
  )
  expect outcome(typed) == typed
}

test "a name is free once its drawing has given it up, unless the drawing began with it" {
  var names = Names.new()
  expect names.rename(0, "Post") is none and names.rename(1, "post") == :taken
  expect names.rename(0, "Pole") is none and names.rename(1, "post") is none
  expect names.rename(1, "Drawing 1") == :reserved and names.rename(0, "Drawing 1") is none
}

// These are few, and differ in small ways, so that generated names often clash.
table Word | text: Str {
  drawing  | "Drawing"
  shouted  | "DRAWING"
  one      | "1"
  two      | "2"
  swan     | "sWan"
  accented | "É"
  combined | "e\u{301}"
  blank    | "\u{a0}"
}

type Place = Int where 0 <= it < 3
type Words = List<Word> where it.size <= 2

test "no renamings leave two glasses with the same name, even ignoring case" (
  renamings: List<(Place, Words)>,
) {
  var names = Names.new()
  shelf = Shape.all.map(shape => Source.shape(shape)) + List.filled_by(4, i => Source.drawing(i))
  for (drawing, words) in renamings {
    _ = names.rename(drawing, words.map(word => Text(word.text)).join(" "))
    expect Set.of(shelf.map(glass => unicode.name_key(names.of(glass)))).size == shelf.size
  }
}

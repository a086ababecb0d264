// What the glasses on the shelf are called. The names are kept apart from the world, so renaming
// can't touch the glass.
import unicode
import ./rules/shapes { Shape }
import ./world { Source }

const most_characters = 24

pub table Refusal | reason: Str {
  empty           | "Type a name for it."
  too_long        | "A name can have at most 24 characters."
  taken           | "Another glass on the Shelf has that name."
  reserved        | "“Drawing” and a number is kept for the drawing that begins with that name."
}

// `given` has the drawings that have been renamed, by their places on the shelf.
pub type Names { given: Map<Size, Text> = Map() }

pub fn Names.new() -> Names { Names {} }

pub fn Names.of(self, glass: Source) -> Text {
  match glass {
    :shape(shape) => shape.label
    :drawing(index) => @given.get(index) else "Drawing {index + 1}"
  }
}

// Returns why not, if the name is refused.
pub fn Names.rename(edit self, drawing: Size, typed: Str) -> Refusal? {
  name = unicode.words(typed).join(" ")
  if name.is_empty() { return :empty }
  if unicode.grapheme_count(name) > most_characters { return :too_long }
  if @is_taken(name, drawing) { return :taken }
  if is_reserved(name, drawing) { return :reserved }
  @given[drawing] = name
  none
}

// A drawing that has never been renamed is left to `is_reserved`.
fn Names.is_taken(self, name: Str, drawing: Size) -> Bool {
  key = unicode.name_key(name)
  Shape.all.any(shape => unicode.name_key(shape.label) == key)
    or @given.any((other, given) => other != drawing and unicode.name_key(given) == key)
}

// Whether it's like the name that another drawing begins with, even one that's yet to be drawn.
fn is_reserved(name: Str, drawing: Size) -> Bool {
  lower = name.lower_ascii()
  number = lower.strip_prefix("drawing ") else return false
  number.bytes.all(it => it.is_digit()) and number != "{drawing + 1}"
}

// What the glasses on the shelf are called. The names are kept apart from the world, so renaming
// can't touch the glass.
import unicode
import ./rules/shapes { Shape }
import ./world { Source }

const most_characters = 24

pub table Refusal | reason: Str {
  empty           | "Type a name for it."
  too_long        | "A name can have at most 24 characters."
  taken           | "Another glass on the Shelf has that name."
  reserved        | "“Drawing” and a number is kept for the drawing that begins with that name."
}

// `given` has the drawings that have been renamed, by their places on the shelf.
pub type Names { given: Map<Size, Text> = Map() }
  // A name that was given isn't a ready-made glass's or another given one, even ignoring case.
  claim every drawing, name in @given { @is_free(name, drawing) }
  claim every drawing, name in @given { not is_reserved(name, drawing) }

spec fn are_alike(a: Str, b: Str) -> Bool { unicode.name_key(a) == unicode.name_key(b) }

spec fn Names.is_free(self, name: Str, drawing: Size) -> Bool {
  (every shape: Shape { not are_alike(shape.label, name) })
    and every other, given in @given { other == drawing or not are_alike(given, name) }
}

pub fn Names.new() -> Names { Names {} }

pub fn Names.of(self, glass: Source) -> Text {
  match glass {
    :shape(shape) => shape.label
    :drawing(index) => @given.get(index) else "Drawing {index + 1}"
  }
}

// Returns why not, if the name is refused.
pub fn Names.rename(edit self, drawing: Size, typed: Str) -> Refusal? {
  spec tidy = unicode.words(typed).join(" ")
  claim (result is none)
    == (not tidy.is_empty()
      and unicode.grapheme_count(tidy) <= 24
      and (old self).is_free(tidy, drawing)
      and not is_reserved(tidy, drawing))
  claim if result is none { @of(:drawing(drawing)) == tidy } else { identical(self, old self) }
  claim every other: Source {
    other == :drawing(drawing) or @of(other) == (old self).of(other)
  }

  name = unicode.words(typed).join(" ")
  if name.is_empty() { return :empty }
  if unicode.grapheme_count(name) > most_characters { return :too_long }
  if @is_taken(name, drawing) { return :taken }
  if is_reserved(name, drawing) { return :reserved }
  @given[drawing] = name
  none
}

// A drawing that has never been renamed is left to `is_reserved`.
fn Names.is_taken(self, name: Str, drawing: Size) -> Bool {
  key = unicode.name_key(name)
  Shape.all.any(shape => unicode.name_key(shape.label) == key)
    or @given.any((other, given) => other != drawing and unicode.name_key(given) == key)
}

// Whether it's like the name that another drawing begins with, even one that's yet to be drawn.
fn is_reserved(name: Str, drawing: Size) -> Bool {
  lower = name.lower_ascii()
  number = lower.strip_prefix("drawing ") else return false
  number.bytes.all(it => it.is_digit()) and number != "{drawing + 1}"
}

// This counts the drawings that are yet to be drawn, so a new one's name is always free.
pub proof fn no_two_glasses_share_a_name(names: Names, a: Source, b: Source) {
  require a != b
  claim if names.of(a) returns first and names.of(b) returns second { first != second }

  if a is :drawing(i) and b is :drawing(j) {
    first_name_is_reserved(i, j)
    first_name_is_reserved(j, i)
  }
}

// No drawing can be given the name that another begins with.
proof fn first_name_is_reserved(owner: Size, other: Size) {
  require owner != other
  claim is_reserved("Drawing {owner + 1}", other)
}

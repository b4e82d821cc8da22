// Tells whether two names differ only in capitals. `unicode.name_key` alone won't do: it joins
// `maße` with `masse`, whose small letters differ, and keeps Turkish `ışık` apart from `IŞIK`.
import unicode

const dot_above = "\u{307}"

// Names that differ only in capitals share a key. So do a few others.
pub fn key(name: Str) -> Text {
  unicode.upper(unicode.lower(letters(name))).replace(dot_above, "")
}

pub fn are_the_only_difference(a: Str, b: Str) -> Bool {
  if a == b { return false }
  left = letters(a)
  right = letters(b)
  var at_left = 0, at_right = 0
  while at_left < left.size or at_right < right.size {
    if match_letter(left[at_left..], right[at_right..]) is some((letter, form)) {
      at_left += letter
      at_right += form
    } else {
      (letter, form) = match_letter(right[at_right..], left[at_left..]) else return false
      at_right += letter
      at_left += form
    }
  }

  true
}

// Accents are split off, since some letters take one only when they're small. `İ` is kept whole, as
// the capital of `i`.
fn letters(name: Str) -> Text { unicode.nfd(name).replace("I{dot_above}", "İ") }

// If `other` begins with the first letter of `text`, in either case, returns its size in each. A
// letter may be two in the other case, as `ß` is `SS`.
fn match_letter(text: Str, other: Str) -> (Int, Int)? {
  (char, size) = try text.bytes.decode_char(0)
  letter = "{char}"
  forms = [letter, unicode.upper(letter), unicode.lower(letter), unicode.lower_simple(letter)]
  (size, (try forms.first_where(form => other.starts_with(form))).size)
}

test are_the_only_difference {
  "damp", "Damp"       => true
  "damp", "damp"       => false
  "damp", "Dampness"   => false
  "Dampness", "damp"   => false
  "buee", "BUÉE"       => false
  "maße", "MASSE"      => true
  "Maße", "masse"      => false
  "kır", "KIR"         => true
  "kir", "KIR"         => true
  "KİR", "KIR"         => false
  "İzmir-I", "izmir-i" => true
}

// Reads the list that `--colors` takes, such as "#=black,o=orange,+=FF8FB0".
import system
import ./canvases { Rgb, rgb }
import ./inks { Choices, PlainColor }
import ./pictures

pub type Problem = malformed | unknown_color(Text) | listed_twice(Text)

pub Problem is Shown {
  fn text(self) -> LogLine {
    match self {
      :malformed => "--colors takes entries with commas between them. Each is one character that a drawing can have, then =, then a color, as in o=orange,+=FF8FB0"
      :unknown_color(word) => {
        names = system.unquoted_line(PlainColor.all.map(plain => plain.name).join(", "))
        "--colors has an unknown color, {word}. A color is six hexadecimal digits, or one of {names}"
      }
      :listed_twice(letter) => "--colors lists {letter} twice"
    }
  }
}

// An entry's character may be a comma or =, so it's taken off before either is looked for.
pub fn parse(list: Str) -> Choices {
  var choices = Choices(), rest = list
  loop {
    (letter, size) = rest.bytes.decode_char(0) else fail Problem.malformed
    if not pictures.can_be_pixel(letter) { fail Problem.malformed }
    (word, after_comma) = (rest[size..].strip_prefix("=") else fail Problem.malformed).cut(',')
    color = parse_color(word) else fail Problem.unknown_color(word)
    pixel = u32(Int(letter))
    if choices.has(pixel) { fail Problem.listed_twice("{letter}") }
    choices[pixel] = color
    rest = after_comma else return choices
  }
}

fn parse_color(word: Str) -> Rgb? {
  if PlainColor.from_name(word) is some(plain) { return plain.color }
  if word.size != 6 { return none }
  rgb(u32(try word.parse_digits(16)))
}

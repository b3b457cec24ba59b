// A recipe is the list of steps that make one round of kneading.
must not panic

pub data Fraction { part: u16, whole: u16 } where 0 < part < whole

pub const half = Fraction { part: 1, whole: 2 }

pub type Step =
  | stack          // Stretch to twice the width, cut in two, and lay the right half on the left.
  | fold           // Stretch to twice the width, and fold the right half over the left.
  | cut(Fraction)  // Cut this far from the left, and swap the two pieces.
  | turn           // A quarter turn clockwise.
  | flip           // Turn it over, left to right.

pub type Direction = forward | backward

pub type Problem = empty | unknown_step(Text) | bad_fraction(Text)

pub Problem is Shown {
  fn text(self) -> LogLine {
    match self {
      :empty => "the recipe has no steps"
      :unknown_step(word) =>
        "{word} isn't a step. The steps are stack, fold, cut, cut:1/3, turn and flip"
      :bad_fraction(word) =>
        "{word} needs a fraction between 0 and 1, of numbers up to 65535, as in cut:1/3"
    }
  }
}

const separators = ascii_set(", \t\r\n")

// Reads steps with commas or spaces between them, such as "fold,cut:1/3,turn".
pub fn parse(recipe: Str) -> List<Step> {
  var steps = List<Step>()
  for word in recipe.split_in(separators) {
    if not word.is_empty() { steps.push(parse_step(word)) }
  }

  if steps.is_empty() { fail Problem.empty }
  steps
}

fn parse_step(word: Str) -> Step {
  if word.strip_prefix("cut:") is some(fraction) {
    return :cut(parse_fraction(fraction) else fail Problem.bad_fraction(word))
  }

  match word {
    "stack" => :stack
    "fold" => :fold
    "cut" => :cut(half)
    "turn" => :turn
    "flip" => :flip
    else => fail Problem.unknown_step(word)
  }
}

fn parse_fraction(fraction: Str) -> Fraction? {
  (above, below) = fraction.cut('/')
  part = try u16.of(try above.to_u64())
  whole = try u16.of(try (try below).to_u64())
  if 0 < part < whole { Fraction { part, whole } } else { none }
}

fn step_text(step: Step) -> Text {
  match step {
    :stack => "stack"
    :fold => "fold"
    :cut(at) => if at == half { "cut" } else { "cut:{at.part}/{at.whole}" }
    :turn => "turn"
    :flip => "flip"
  }
}

pub fn text(recipe: [Step]) -> Text { recipe.map(step_text).join(",") }

// Returns the recipe with `layering` in place of each fold and each stack.
pub fn layered_by(recipe: [Step], layering: Step) -> List<Step> {
  claim result.size == recipe.size and every at, step in recipe {
    result[at] == if step is :cut(_) | :turn | :flip { step } else { layering }
  }

  recipe.map(step => if step is :fold | :stack { layering } else { step })
}

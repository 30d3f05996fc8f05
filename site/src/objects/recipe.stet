// An object is generated from a recipe, which has a letter for each of its measurements. An "a" is
// the least that the measurement may be and a "z" is the most, so every recipe makes a fair object.
import random { Rng }

// No kind of object has more measurements than this.
pub const recipe_size = 24

pub type Recipe = Text where it.size == recipe_size and it.bytes.all(letter => letter is 'a'..='z')

pub fn random_recipe(edit rng: Rng) -> Recipe {
  var letters = ""
  for _ in 0..recipe_size { letters.push(u8(97 + rng.below(26))) }
  letters
}

// Reads a recipe's letters in order.
pub type Dials { recipe: Text, position: Size = 0 }

pub fn Dials.new(recipe: Recipe) -> Dials { Dials { recipe } }

pub fn Dials.next(edit self, least: F64, most: F64) -> F64 {
  least + (most - least) * F64(@next_letter()) / 25.0
}

pub fn Dials.choose(edit self, choices: Size) -> Int { @next_letter() * choices / 26 }

fn Dials.next_letter(edit self) -> Int {
  @position += 1
  Int(@recipe[@position - 1] - 'a')
}

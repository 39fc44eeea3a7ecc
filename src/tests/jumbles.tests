// Throws the parts of charts together at random, and checks what has to hold of any text.
import random
import ../helpers { any_caption, history_of, printed, tree_of }

const scraps: List<Text> = [
  "Al",
  "Bo",
  "?",
  "=",
  " = ",
  "(1)",
  "(2)",
  "(A)",
  "(B)",
  "|",
  "|",
  "+",
  "---",
  "__",
  "┼",
  "1800",
  "1830-",
  "d. 1820",
  "m. 1825",
  "see",
  " ",
  " ",
  "  ",
  "\t",
  "山",
  "\n",
  "\n",
  "\n",
  "\u{c}",
]

test "any jumble of a chart's parts gives a history" (seed: u32) {
  var rng = random.new(seed), text = ""
  for _ in 0..rng.below(120) { text += scraps[rng.below(scraps.size)] }
  tree = tree_of(text)
  history = printed(tree)
  expect history.count("  (a:") >= tree.people.size
}

const marked_scraps: List<Text> = [
  "(A)", "[A]", "(A) 1800", "(A) Al 1800", "(A) May 1815", "Bo (A)", "1800 (A)", "m. (A) 1815",
  "(A) ?", "1832", "Al = Bo", "  |", "\n",
]

test "which letter a mark has changes nothing else in the history" (seed: u32) {
  var rng = random.new(seed), text = "Alfred = Bo\n"
  for _ in 0..rng.below(30) {
    from = if rng.chance(0.5) { scraps } else { marked_scraps }
    text += from[rng.below(from.size)].replace("(B)", "(Z)") + " ".repeat(rng.below(4))
  }

  letter = each("B", "C", "D", "M")
  renamed = text.replace("(A)", "({letter})").replace("[A]", "[{letter}]")
  expect history_of(renamed).replace("({letter})", "(A)").replace("[{letter}]", "[A]")
    == history_of(text)
}

// Each # is a caption. Dates two spaces after one are read as with one, and then it has a year.
const captioned_scraps: List<Text> = ["(A) #   ", "# (A)  ", "Al (A) #   ", "# (B) Bo", "(B) #\n"]

fn names_and_parents(text: Str) -> List<Text> {
  tree = tree_of(text)
  tree.people.map(
    person => "{person.name}, of {person.parents.map(at => tree.families[at].parents) else []}"
  )
}

test "in a jumble, rewording a caption in the same columns changes no name and no parents" (
  seed: u32,
) {
  var rng = random.new(seed), text = "Alfred = Bo\n"
  for _ in 0..rng.below(30) {
    text += if rng.chance(0.2) {
      "   " + captioned_scraps[rng.below(captioned_scraps.size)]
    } else {
      scraps[rng.below(scraps.size)] + " ".repeat(rng.below(4))
    }
  }

  caption = any_caption(edit rng)
  known = "see".pad_end(caption.size, '.')
  expect names_and_parents(text.replace("#", caption))
    == names_and_parents(text.replace("#", known))
}

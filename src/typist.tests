// Types a name again as someone else might, without changing which name it is.
import random
import unicode

fn pick(choices: [Str], edit rng: random.Rng) -> Text { choices[rng.below(choices.size)] }

fn invisible(edit rng: random.Rng) -> Text {
  if rng.chance(0.8) { return "" }
  pick(["\u{200b}", "\u{200c}", "\u{200d}", "\u{2060}", "\u{feff}"], edit rng)
}

fn spaces(least: Int, edit rng: random.Rng) -> Text {
  var run = ""
  for _ in 0..rng.between(least, 2) {
    run.add(pick([" ", "\t", "\n", "\u{a0}", "\u{202f}", "\u{3000}"], edit rng))
  }

  run
}

// The name has to have plain spaces, and the tone mark of any "oa", "oe" or "uy" on its first
// vowel. The result is a CSV cell, in quotes.
pub fn retyped(name: Str, edit rng: random.Rng) -> Text {
  var letters = unicode.nfd(unicode.lower(name))
  for (first, second) in [("o", "a"), ("o", "e"), ("u", "y")] {
    for tone in "\u{300}\u{301}\u{303}\u{309}\u{323}".chars {
      if rng.chance(0.5) {
        letters = letters.replace("{first}{tone}{second}", "{first}{second}{tone}")
      }
    }
  }

  if rng.chance(0.5) { letters = unicode.nfc(letters) }
  spaced = spaces(0, edit rng) + letters.replace(" ", spaces(1, edit rng)) + spaces(0, edit rng)
  var typed = invisible(edit rng)
  for letter in spaced.chars {
    typed.push_char(if rng.chance(0.5) { unicode.upper_char(letter) } else { letter })
    typed.add(invisible(edit rng))
  }

  "\"{typed}\""
}

// Sentences that may name a bush.
import ../rules/species { Species }

// A line never ends between a bush's color and its number.
pub view Prose(text: Str) {
  for index, piece in pieces(text) key index {
    if index % 2 == 1 { <span class="bush-name">{piece}</span> } else { {piece} }
  }
}

// Every second piece is a bush's name, with any punctuation that follows it.
fn pieces(text: Str) -> List<Text> {
  words = text.split(' ').list()
  var found = List<Text>(), plain = "", at = 0
  while at < words.size {
    if at > 0 { plain.add(" ") }
    if words.get(at + 1) is some(next) and is_name(words[at], next) {
      found += [replace(edit plain, ""), "{words[at]} {next}"]
      at += 2
    } else {
      plain.add(words[at])
      at += 1
    }
  }

  found + [plain]
}

fn is_name(word: Str, next: Str) -> Bool {
  Species.all.any(it => it.label == word) and next.bytes.first() is some('0'..='9')
}

test pieces {
  "Rose had none, but Lime 12 had." => ["Rose had none, but ", "Lime 12", " had."]
  "Rose 1, Rose 2 and Lime 1."      => ["", "Rose 1,", " ", "Rose 2", " and ", "Lime 1.", ""]
  "Patch 4 blames rose."            => ["Patch 4 blames rose."]
  ""                                => [""]
}

// Text whose lines never break between a figure and its unit.

pub view Sentence(text: Str) {
  for i, phrase in phrases(text) key i {
    if i > 0 { " " }
    if phrase.has(' ') { <span style.white-space="nowrap">{phrase}</span> } else { {phrase} }
  }
}

// The words, with each one that follows a figure joined to it.
fn phrases(text: Str) -> List<Text> {
  var found = List<Text>()
  for word in text.split(' ') {
    if found.last()?.to_float() is none {
      found.push(word)
    } else {
      found[found.size - 1] += " {word}"
    }
  }

  found
}

// Shows a piece of writing with its little words picked out.
import ./little_words { WordIndex, little_word }
import ./words { spans, spelling }

// Either one little word, or all the text between two.
data Run { text: Text, word: WordIndex? }

fn runs_of(text: Str) -> List<Run> {
  var runs = List<Run>()
  for span in spans(text) {
    word = little_word(spelling(span.text))
    if word is none and runs.last() is some(Run { word: none, .. }) {
      runs[runs.size - 1].text.add(span.text)
    } else {
      runs.push(Run { text: span.text, word })
    }
  }

  runs
}

// Each use of the word `marked` stands out from the other little words.
pub view MarkedText(text: Str, marked: WordIndex? = none) {
  live runs = runs_of(text.trim())

  <p class="writing">
    for at, run in @runs key at {
      match run.word {
        none => "{run.text}"
        some(word) => <b class.marked={marked == word}>{run.text}</b>
      }
    }
  </p>
}

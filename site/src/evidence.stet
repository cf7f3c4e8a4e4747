// The counts behind a comparison, word by word.
import fields
import extra/data_table
import ./little_words { WordIndex, little_words, word_count }
import ./print { Print }
import ./report { Report, Showing }
import ./verdict { Seat }

// Each rate is out of 100 words.
pub data Clue { word: Text, passage: F64, suspect: F64, usual: F64, ridges: Text }
pub Clue is fields.Fields

// The words that bend the passage's print the most come first.
fn clues(passage: Print, suspect: Showing) -> List<Clue> {
  indexes: List<WordIndex> = List.filled_by(word_count, index => index)
  indexes.sorted_by(index => -passage.bends[index].abs()).map(index => Clue {
    word: little_words[index].label,
    passage: passage.tally.rate(index),
    suspect: suspect.print.tally.rate(index),
    usual: F64(little_words[index].usual) / 100.0,
    ridges: suspect.glow[index].label,
  })
}

// `over` is the suspect to compare with. If there's none, it's the closest one.
pub view Evidence(report: Report, names: List<Text>, over: Seat?) {
  var was_opened = false
  live likenesses = report.suspects.map(candidate => candidate.likeness)
  live seat: Seat = over else (@likenesses.find(@likenesses.max() else 0) else 0)

  <details class="evidence panel" on.toggle={@was_opened = true}>
    <summary>"Word by word, against {names[@seat]}"</summary>
    <p class="muted">
      "These are uses in 100 words, with the passage's strongest habits first. Pick another "
      "suspect's print to slide the passage over it."
    </p>
    if @was_opened {
      <Clues clues={clues(report.passage, report.suspects[@seat])} name={names[@seat]}/>
    }
  </details>
}

view Clues(clues: List<Clue>, name: Str) {
  live columns = [
    data_table.column("word", "Word"),
    data_table.column("passage", "The passage", numeric: true),
    data_table.column("suspect", name, numeric: true),
    data_table.column("usual", "Everyday English", numeric: true),
    data_table.column("ridges", "Ridges"),
  ]
  live table = data_table.table(clues, clue => clue.word, @columns, is_paged: false)

  <data_table.Table table={@table} label="Word by word" style.max-height="24rem">
    view cell(clue, field) {
      match field {
        "word" => <i>{clue.word}</i>
        "passage" => "{clue.passage.to_fixed(1)}"
        "suspect" => "{clue.suspect.to_fixed(1)}"
        "usual" => "{clue.usual.to_fixed(1)}"
        else => <span data-ridges={clue.ridges}>{clue.ridges}</span>
      }
    }
  </data_table.Table>
}

// How well the page recognized the held-back pieces, in a line.
import ./dry_run { TrackRecord }
import ./state

pub view TrackRecordLine() {
  <div class="track-record">
    <span class="pips" aria-hidden="true">
      for at, trial in state.trials key at { <i class="is-{trial.outcome().name}"></i> }
    </span>
    <p>{describe(state.record, state.skipped.sum())}</p>
  </div>
}

fn describe(record: TrackRecord, skipped: Int) -> Text {
  if record.total() == 0 and skipped > 0 {
    return "Every piece was skipped as repeats, so the page is untested."
  }

  if record.total() == 0 {
    return "No signed sample is long enough to hold a piece back, so the page is untested."
  }

  "Of {record.total().with_noun("held-back piece", "held-back pieces")}, the page got {record.right} right "
    + "and {record.wrong} wrong, and left {record.undecided} undecided."
}

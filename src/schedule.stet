// Decides which label each block carries, and what becomes of each cue.
import ./cues { Cue }
import ./label { Capacity, Label, Titles }
import ./span { Span }

pub type Fate =
  | shown(at: Size, is_shortened: Bool)
  | unchanged  // The player already shows the label that it leads to.
  | too_close  // A later cue replaces it before the next block.
  | no_room  // It's a take, and the chapter is cut, or only an ellipsis would be left of the take.
  | after_last_block
  | outside_excerpt  // It's neither inside the span nor carried into it.

pub data Outcome { cue: Cue, fate: Fate }

// `fates` has an entry for each cue that a block has reached. `current` is the label that those
// cues ask for, and `showing` is as much of it as fits.
//
// The first block reaches every cue before the span too, which carries in those still in force.
pub type Schedule {
  pub readonly capacity: Capacity,
  pub readonly span: Span,
  pub readonly cues: List<Cue> = [],
  pub readonly fates: List<Fate> = [],
  pub readonly current: Label = Label {},
  pub readonly showing: Label = Label {},
}
  claim every i in 0..@cues.size {
    every j in 0..i { @cues[j].at <= @cues[i].at }
  }
  claim @fates.size <= @cues.size
  claim @current == Label {}.after(@cues[..@fates.size])
  claim @showing.titles() == @current.shown_in(@capacity)

pub fn Schedule.new(capacity: Capacity, span: Span = Span {}) -> Schedule {
  Schedule { capacity, span }
}

pub fn Schedule.add(edit self, take cue: Cue) {
  require @cues.is_empty() or @cues[@cues.size - 1].at <= cue.at

  claim @cues == old @cues + [old cue]
  claim @fates == old @fates and @showing == old @showing and @capacity == old @capacity
  claim @span == old @span

  @cues.push(cue)
}

// The label for the block that follows `position` bytes of audio, or none if nothing changed.
pub fn Schedule.label_at(edit self, position: Size) -> Label? {
  require @fates.is_empty() or is_due(@cues[@fates.size - 1], position, @span)

  // The label is made from all the cues up to this position, and from no later one.
  claim @cues == old @cues and @capacity == old @capacity and @span == old @span
  claim every i, cue in @cues { (i < @fates.size) == (cue.at <= @span.cutoff(position)) }
  claim @showing
    == if @fates.size > old @fates.size { @current.fitted(@capacity) } else { old @showing }

  // A block is empty exactly when nothing changed.
  claim (result is none) == (@showing == old @showing)
  claim if result is some(sent) { sent == @showing }

  // Each cue that it reaches gets its fate, and earlier ones keep theirs.
  claim (old @fates).is_prefix_of(@fates)
  claim every i in old @fates.size..@fates.size {
    if is_replaced(@cues, i, @span.cutoff(position)) {
      @fates[i] is :too_close
    } else {
      is_fate_in_block(@fates[i], @cues[i], @showing.titles(), result is not none, position)
    }
  }

  start = @fates.size
  var end = start
  while end < @cues.size and is_due(@cues[end], position, @span) {
    cue = @cues[end]
    match cue.kind {
      :chapter => @current = Label { chapter: cue.title }
      :note => @current.note = cue.title
    }

    end += 1
  }

  if end == start { return none }
  fitted = @current.fitted(@capacity)
  is_news = fitted != @showing
  prove every i in start..end {
    is_replaced(@cues, i, @span.cutoff(position))
      == is_replaced(@cues[start..end], i - start, position)
  }

  @fates.append(fates_of(@cues[start..end], fitted, is_news, position))
  @showing = fitted
  if is_news { @showing } else { none }
}

fn is_due(cue: Cue, position: Size, span: Span) -> Bool {
  cue.at <= position and not span.is_over_at(cue.at)
}

// What becomes of the cues that compete for one block, whose label is `fitted`.
fn fates_of(due: [Cue], fitted: Label, is_news: Bool, position: Size) -> List<Fate> {
  proved require every cue in due { cue.at <= position }

  claim result.size == due.size
  claim every i, fate in result {
    if is_replaced(due, i, position) {
      fate is :too_close
    } else {
      is_fate_in_block(fate, due[i], fitted.titles(), is_news, position)
    }
  }

  last_chapter = due.find_last_where(cue => cue.kind is :chapter)
  List.filled_by(due.size, i => {
    is_current = last_chapter == i or i == due.size - 1
    if is_current { fate_of(due[i], fitted, is_news, position) } else { Fate.too_close }
  })
}

fn fate_of(cue: Cue, fitted: Label, is_news: Bool, position: Size) -> Fate {
  title = if cue.kind is :chapter { fitted.chapter } else { fitted.note }
  if cue.kind is :note and title.is_empty() and not cue.title.is_empty() { return :no_room }
  if is_news { :shown(position, title != cue.title) } else { :unchanged }
}

// Call this once the last block has been written.
pub fn Schedule.outcomes(self) -> List<Outcome> {
  // Every cue is accounted for.
  claim result.map(outcome => outcome.cue) == @cues
  claim every i, outcome in result {
    outcome.fate
      == if is_outside(@cues, i, @span) {
        :outside_excerpt
      } else {
        @fates.get(i) else :after_last_block
      }
  }

  // Only these two can be in force at the start.
  last_cue = @cues.find_last_where(cue => cue.at <= @span.start)
  last_chapter = @cues.find_last_where(cue => cue.at <= @span.start and cue.kind is :chapter)
  List.filled_by(@cues.size, i => {
    cue = @cues[i]
    is_inside = cue.at >= @span.start and not @span.is_over_at(cue.at)
    is_included = is_inside or last_cue == i or last_chapter == i
    Outcome {
      cue,
      fate: if is_included { @fates.get(i) else :after_last_block } else { :outside_excerpt },
    }
  })
}

// True if the cue is at or after the span's end, or is before its start and no longer in force
// there.
pub spec fn is_outside(list: [Cue], i: Int, span: Span) -> Bool {
  require 0 <= i < list.size

  (span.end is some(end) and list[i].at >= end)
    or (list[i].at < span.start and is_replaced(list, i, span.start))
}

// True if a later cue takes over by this block. A chapter replaces any cue, and a take only a take.
pub spec fn is_replaced(list: [Cue], i: Int, block: Int) -> Bool {
  require 0 <= i < list.size

  any j in i + 1..list.size {
    list[j].at <= block and (list[j].kind is :chapter or list[i].kind is :note)
  }
}

// What's reported of a cue that isn't replaced. After its block, the player shows `shown`.
// `is_sent` says that the block isn't empty.
pub spec fn is_fate_in_block(
  fate: Fate,
  cue: Cue,
  shown: Titles,
  is_sent: Bool,
  block: Int,
) -> Bool {
  title = shown.of(cue.kind)
  is_left_out = cue.kind is :note and title.is_empty() and not cue.title.is_empty()
  match fate {
    :shown(at, is_shortened) =>
      is_sent and not is_left_out and at == block and is_shortened == (title != cue.title.bytes)
    :unchanged => not is_sent and not is_left_out
    :no_room => is_left_out
    :too_close | :after_last_block | :outside_excerpt => false
  }
}

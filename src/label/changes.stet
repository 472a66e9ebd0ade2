// How cues change a label, and which cues lead from one label to another.
part of label

// The fewest cues that turn this label into `next`.
pub fn Label.cues_to(self, next: Label, at: Size) -> List<Cue> {
  claim @after(result) == next
  claim every cue in result { cue.at == at }
  claim result.is_empty() == (next == self)

  // They're in the order that a cue list is sorted into, so they can be woven again.
  claim result.size <= 1
    or (result is [first, second] and first.kind is :chapter and second.kind is :note)

  var changes = List<Cue>()
  is_new_chapter = next.chapter != @chapter
  if is_new_chapter {
    changes.push(Cue { at, kind: :chapter, title: next.chapter })
  }

  is_new_note = if is_new_chapter { not next.note.is_empty() } else { next.note != @note }
  if is_new_note { changes.push(Cue { at, kind: :note, title: next.note }) }
  changes
}

// What a run of cues makes of this label. A chapter clears the take, and a take keeps the chapter.
pub spec fn Label.after(self, passed: [Cue]) -> Label {
  last = passed.last() else return self
  match last.kind {
    :chapter => Label { chapter: last.title }
    :note => Label { chapter: @after(passed[..passed.size - 1]).chapter, note: last.title }
  }
}

// The label that the cues up to this position ask for, before it's fitted to a player.
pub spec fn asked_for(list: [Cue], position: Int) -> Label {
  Label {}.after(list.filter(cue => cue.at <= position))
}

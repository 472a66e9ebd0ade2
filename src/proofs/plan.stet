// The steps behind the claims in plan.stet, and behind the weaver's.
part of plan

pub proof fn earlier_label_stays(plan: Plan, cue: Cue, block: Int) {
  require block <= 0 or plan.span.start + block < cue.at

  claim plan.adding(cue).label_at(block) == plan.label_at(block)
}

pub proof fn block_for_is_first(plan: Plan, at: Int, block: Int) {
  require block % plan.interval == 0

  claim (plan.block_for(at) <= block) == (block > 0 and at <= plan.span.start + block)
  claim (plan.block_for(at) < block + plan.interval) == (plan.block_for(at) <= block)
}

pub proof fn earlier_fate_stays(plan: Plan, cue: Cue, i: Int, fate: Fate) {
  require 0 <= i < plan.cues.size, plan.span.start + plan.block_for(plan.cues[i].at) < cue.at

  claim plan.adding(cue).is_fate(i, fate) == plan.is_fate(i, fate)
}

// Audio that reaches no block is passed on as it is.
pub proof fn run_is_plain(plan: Plan, audio: [u8], run: [u8], next_block: Int) {
  require next_block % plan.interval == 0, run.size > 0
  require next_block - plan.interval <= audio.size, audio.size + run.size <= next_block

  claim plan.stream(audio + run)
    == plan.stream(audio)
      + run
      + if audio.size + run.size == next_block { block_of(plan.text_at(next_block)) } else { [] }
  decreases run.size

  prove (audio + run)[..audio.size + run.size - 1] == audio + run[..run.size - 1]

  if run.size > 1 { run_is_plain(plan, audio, run[..run.size - 1], next_block) }
}

proof fn chapter_ignores_takes(list: [Cue], block: Int) {
  claim label.asked_for(list, block).chapter
    == label.asked_for(list.filter(cue => cue.kind is :chapter), block).chapter
  decreases list.size

  if list.last() is some(last) { chapter_ignores_takes(list[..list.size - 1], block) }
}

proof fn cutoff_leaves_out(list: [Cue], span: Span, position: Int) {
  claim list.filter(cue => cue.at <= span.cutoff(position))
    == list.filter(cue => not span.is_over_at(cue.at)).filter(cue => cue.at <= position)
  decreases list.size

  if list.size > 0 { cutoff_leaves_out(list[..list.size - 1], span, position) }
}

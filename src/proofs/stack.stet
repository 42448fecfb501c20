// Why frames that were found to be different files still are, once the bursts have corrections.
part of stack

proof fn corrections_keep_the_files(before: [Burst], after: [Burst], sets: [FrameSet]) {
  require after.size == before.size
  require every at, burst in after { burst.is_same_but_for_correction(before[at]) }
  decreases after.size
  claim files_of(after, sets) == files_of(before, sets)

  last = after.size - 1
  if last >= 0 {
    corrections_keep_the_files(before[..last], after[..last], sets)
  }
}

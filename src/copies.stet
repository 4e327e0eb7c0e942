// How far the baseline's copy and one version's are from being fit for a pair.
import ./builds { Built }

// What each side's build left.
pub data Builds { baseline: Frozen<Built>, candidate: Frozen<Built> }

// The baseline is built first, and only once. If that fails, lull stops, so it isn't a case here.
// A `line` tells the user what went wrong with the version.
pub type Copies =
  | unbuilt
  | baseline_built(Frozen<Built>)
  | copy_failed(Frozen<Built>, line: Text)   // It's tried again after any activity.
  | build_failed(Frozen<Built>, line: Text)  // This is final.
  | uneven(Builds)                           // Both have to be put back before a pair.
  | restore_failed(Builds, line: Text)       // It's tried again after any activity.
  | even(Builds)                             // Both hold just the same clean pairs' leavings.

// The line that takes the place of the version's rows in the report.
pub fn Copies.failure(self) -> Text? {
  match self {
    :copy_failed(_, line) | :build_failed(_, line) | :restore_failed(_, line) => line
    :unbuilt | :baseline_built(_) | :uneven(_) | :even(_) => none
  }
}

// Only the baseline's build serves another version.
pub fn Copies.for_next_version(self) -> Copies {
  match self {
    :unbuilt => :unbuilt
    :baseline_built(built) | :copy_failed(built, _) | :build_failed(built, _) =>
      :baseline_built(built)
    :uneven(both) | :restore_failed(both, _) | :even(both) => :baseline_built(both.baseline)
  }
}

// A pair that's discarded or fails may have left more in one copy than in the other.
pub fn Copies.spoil(edit self) {
  if self is :even(both) { self = :uneven(both) }
}

pub spec fn Copies.are_built(self) -> Bool { self is :uneven(_) | :restore_failed(_, _) | :even(_) }

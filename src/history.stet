// Undo and redo. Versions share the cams that didn't change between them.
import ./shaft { Shaft }
import ./units { Degree }

// The selection and the cursor are kept too, so that an undo happens in sight.
pub data Version { shaft: Shaft, selected: Size, cursor: Degree }

pub type History { past: List<Frozen<Version>> = [], future: List<Frozen<Version>> = [] }

pub fn History.new() -> History { History {} }

pub fn History.record(edit self, before: Version) {
  @past.push(Frozen.of(before))
  @future.clear()
}

pub fn History.undo(edit self, now: Version) -> Version? {
  swap_last(edit @past, edit @future, now)
}

pub fn History.redo(edit self, now: Version) -> Version? {
  swap_last(edit @future, edit @past, now)
}

fn swap_last(
  edit from: List<Frozen<Version>>,
  edit to: List<Frozen<Version>>,
  now: Version,
) -> Version? {
  restored = try from.pop()

  // Going back again should show the place that changed, unless that cam isn't there.
  is_same_cams = restored.shaft.levers.size == now.shaft.levers.size
  to.push(
    Frozen.of(if is_same_cams { Version { ..restored.value, shaft: now.shaft } } else { now })
  )
  restored.value
}

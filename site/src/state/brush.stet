// The patches that are marked on the chart, and the drag that's marking them.
import ../rules/patches { Patch }

// `before` is kept so that an interrupted drag can be taken back.
data Stroke { is_erasing: Bool, before: List<Patch> }

var stroke: Stroke? = none

pub var marked = List<Patch>()

// The patch under the pointer, or under the keyboard's cursor.
pub var pointed: Patch? = none

pub fn point_at(patch: Patch?) { @pointed = patch }

// A drag that begins on a marked patch rubs marks out.
pub fn begin(patch: Patch) {
  @stroke = Stroke { is_erasing: @marked.has(patch), before: @marked }
  pass_over(patch)
}

pub fn pass_over(patch: Patch) {
  is_erasing = @stroke?.is_erasing else return
  if is_erasing {
    @marked.retain(other => other != patch)
  } else if not @marked.has(patch) {
    @marked.push(patch)
  }
}

pub fn finish() { @stroke = none }

pub fn take_back() {
  if @stroke.take() is some(undone) { @marked = undone.before }
}

pub fn mark_only(chosen: List<Patch>) {
  @stroke = none
  @marked = chosen
}

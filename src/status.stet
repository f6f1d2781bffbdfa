// Tells which of a script's patches an image has.

must not panic

import ./patcher
import ./script { Patch }
import ./search { TooManySignatures }
import ./undo

// `start` is the offset of the patch's first byte.
pub type State = pending(start: Size) | applied(start: Size) | unchanged(start: Size) | unknown

pub table Verdict | sentence: Str                                   | exit_code: u8 {
  applicable      | "The script can be applied."                    | 0
  already_applied | "The script is already applied."                | 4
  partly_applied  | "The script is partly applied."                 | 1
  neither         | "The script can be neither applied nor undone." | 1
}

// `states` are in the script's order.
pub data Status { states: List<State>, verdict: Verdict }

pub fn examine(image: [u8], header_size: Size, patches: [Patch]) -> Status fails TooManySignatures {
  found = patcher.find_signatures(image, patches)
  pending = patcher.fitting_starts(image, header_size, patches, found)

  // A script that applies is never searched for again, since that search could give up.
  if patcher.would_succeed(image, header_size, patches, found) {
    states = List.filled_by(patches.size, i => state_of(patches[i], pending[i], applied: none))
    return Status { states, verdict: :applicable }
  }

  inverses = undo.inverses(patches)
  found_patched = patcher.find_signatures(image, inverses)
  applied = patcher.fitting_starts(image, header_size, inverses, found_patched)
  states = List.filled_by(patches.size, i => state_of(patches[i], pending[i], applied[i]))
  verdict: Verdict = if undo.would_succeed(image, header_size, patches, found_patched) {
    :already_applied
  } else if states.any(it => it is :pending(_)) and states.any(it => it is :applied(_)) {
    :partly_applied
  } else {
    :neither
  }

  Status { states, verdict }
}

// `pending` is where the patch fits, and `applied` is where its inverse does.
fn state_of(patch: Patch, pending: Size?, applied: Size?) -> State {
  start = pending else applied else return :unknown
  if patch.replacement == patch.expected { return :unchanged(start) }
  if pending is none { :applied(start) } else { :pending(start) }
}

// Tells which of a script's patches an image has.

must not panic

import ./patcher
import ./script { Patch }
import ./search { TooManySignatures }
import ./undo

// `start` is the offset of the patch's first byte.
pub type State = pending(start: Size) | applied(start: Size) | unchanged(start: Size) | unknown

pub table Verdict | sentence: Str                                   | exit_code: u8 {
  applicable      | "The script can be applied."                    | 0
  already_applied | "The script is already applied."                | 4
  partly_applied  | "The script is partly applied."                 | 1
  neither         | "The script can be neither applied nor undone." | 1
}

// `states` are in the script's order.
pub data Status { states: List<State>, verdict: Verdict }

pub fn examine(image: [u8], header_size: Size, patches: [Patch]) -> Status fails TooManySignatures {
  claim if succeeds { are_states_of(result.states, image, header_size, patches) }
  claim if succeeds { result.verdict == verdict_on(image, header_size, patches) }

  found = patcher.find_signatures(image, patches)
  pending = patcher.fitting_starts(image, header_size, patches, found)

  // A script that applies is never searched for again, since that search could give up.
  if patcher.would_succeed(image, header_size, patches, found) {
    states = List.filled_by(patches.size, i => state_of(patches[i], pending[i], applied: none))
    return Status { states, verdict: :applicable }
  }

  inverses = undo.inverses(patches)
  found_patched = patcher.find_signatures(image, inverses)
  applied = patcher.fitting_starts(image, header_size, inverses, found_patched)
  states = List.filled_by(patches.size, i => state_of(patches[i], pending[i], applied[i]))
  verdict: Verdict = if undo.would_succeed(image, header_size, patches, found_patched) {
    :already_applied
  } else if states.any(it => it is :pending(_)) and states.any(it => it is :applied(_)) {
    :partly_applied
  } else {
    :neither
  }

  Status { states, verdict }
}

// `pending` is where the patch fits, and `applied` is where its inverse does.
fn state_of(patch: Patch, pending: Size?, applied: Size?) -> State {
  start = pending else applied else return :unknown
  if patch.replacement == patch.expected { return :unchanged(start) }
  if pending is none { :applied(start) } else { :pending(start) }
}

// The rules that README.md gives under "Checking for a fix", in terms of the image's bytes.

spec fn are_states_of(states: [State], image: [u8], header_size: Int, patches: [Patch]) -> Bool {
  inverses = undo.inverses_of(patches)
  states.size == patches.size and every i in 0..patches.size {
    is_state_of(states[i], image, header_size, patches[i], inverses[i])
  }
}

spec fn is_state_of(
  state: State,
  image: [u8],
  header_size: Int,
  patch: Patch,
  inverse: Patch,
) -> Bool {
  fitting = if patcher.fits(image, header_size, patch) { patch } else { inverse }
  start = patcher.start_of(image, fitting)
  match state {
    :pending(at) => is_pending(image, header_size, patch) and at == start
    :applied(at) => is_applied(image, header_size, patch, inverse) and at == start
    :unchanged(at) => patcher.fits(image, header_size, fitting)
      and patch.replacement == patch.expected
      and at == start
    :unknown => not patcher.fits(image, header_size, fitting)
  }
}

spec fn is_pending(image: [u8], header_size: Int, patch: Patch) -> Bool {
  patch.replacement != patch.expected and patcher.fits(image, header_size, patch)
}

spec fn is_applied(image: [u8], header_size: Int, patch: Patch, inverse: Patch) -> Bool {
  patch.replacement != patch.expected
    and not patcher.fits(image, header_size, patch)
    and patcher.fits(image, header_size, inverse)
}

pub spec fn verdict_on(image: [u8], header_size: Int, patches: [Patch]) -> Verdict {
  if patcher.applies_cleanly(image, header_size, patches) { return :applicable }
  if undo.can_be_undone(image, header_size, patches) { return :already_applied }

  inverses = undo.inverses_of(patches)
  is_mixed = (any i in 0..patches.size { is_pending(image, header_size, patches[i]) })
    and any i in 0..patches.size { is_applied(image, header_size, patches[i], inverses[i]) }
  if is_mixed { :partly_applied } else { :neither }
}

// All that there is to an open form, so that it can be kept and opened again.
import json { Json }
import ./draft { Draft, Times }
import ./patches { Patch }
import ./sessions { Session }

// The version that was opened, the clock that it was shown on, and the times that this gave.
pub data Correction is Json { original: Session, zone: Text, times: Times }

pub type Purpose = new_session | correction(Correction)
pub Purpose is Json

// Its `id` isn't its session's, since a session may be corrected many times.
pub data Form is Json { id: Text, purpose: Purpose, typed: Draft, marks: List<Patch> }

// Keeping a form loses none of it, so it can't make a hazy sweep deep.
pub proof fn reads_back(form: Form) { claim json.try_decode<Form>(json.encode(form)) == form }

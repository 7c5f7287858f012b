// How tests ask for an address's answer, and check it. The town always comes first.
import ./changes { Change }
import ./rewrite { rewrite }
import ./samples { prefix, sample_house }
import ./town { Town }
import ./verdict { Reading, Verdict }

// An accepted address has the status "ok" and one form. Any other has its reason, and its
// candidates in the reply's order. Each form has to begin with `prefix`, which is left out.
pub data Answer { status: Text, forms: List<Text> }

fn answer_of(outcome: Verdict) -> Answer {
  Answer {
    status: if outcome is :review(review) { review.reason.name } else { "ok" },
    forms: forms_of(outcome).map(it => without_town(it)),
  }
}

fn without_town(standard: Str) -> Text { standard.strip_prefix(prefix) else panic("no town") }

fn Answer.shown(self) -> Text {
  if @status == "ok" { @forms[0] } else { "{@status}: {@forms.join(", ")}" }
}

// Sends the address once, and shows its standard form, or else its reason and candidates.
pub fn shown(town: Town, typed: Str) -> Text { answer_of(rewrite(town, typed)).shown() }

// Sends the address. If it's accepted, this sends its standard form too, and expects the same
// address back with no changes.
pub fn round_trip(town: Town, typed: Str) -> Answer {
  outcome = rewrite(town, typed)
  if outcome is :accepted(reading) {
    again = accepted(town, reading.address.standard)
    expect again.address == reading.address and again.changes.is_empty()
  }

  answer_of(outcome)
}

pub fn shown_round_trip(town: Town, typed: Str) -> Text { round_trip(town, typed).shown() }

// Returns the standard form or the candidates, with the town's name.
pub fn forms_of(outcome: Verdict) -> List<Text> {
  match outcome {
    :accepted(reading) => [reading.address.standard]
    :review(review) => review.candidates
  }
}

pub fn accepted(town: Town, typed: Str) -> Reading {
  :accepted(reading) = rewrite(town, typed) else panic("{typed} went to review")
  reading
}

// Shows each of an accepted address's changes as "kind:from>to".
pub fn changes_of(town: Town, typed: Str) -> List<Text> {
  accepted(town, typed).changes.map(change => "{change.kind.name}:{change.from}>{change.to}")
}

pub fn expect_unchanged(town: Town, standard: Str) {
  reading = accepted(town, standard)
  expect reading.address.standard == standard
  expect reading.changes.is_empty()
}

// Checks the whole reply, and that its standard form comes back the same.
pub fn expect_home(
  town: Town,
  typed: Str,
  building: Str,
  apartment: Str,
  place: Str = sample_house,
) {
  standard = "{place} {building} {apartment}号室"
  expect shown(town, typed) == standard
  reading = accepted(town, typed)
  expect reading.address.building == building and reading.address.apartment == apartment
  expect_unchanged(town, prefix + standard)
}

// Returns whether making just these changes, in order, can turn one text into the other. This
// calls nothing of the program's, so that it can check the program's changes.
pub fn leads_to(typed: [u8], made: [Change], standard: [u8]) -> Bool {
  change = made.first() else return typed == standard
  if typed.strip_prefix(change.from) is some(rest)
      and standard.strip_prefix(change.to) is some(wanted)
      and leads_to(rest, made[1..], wanted) {
    return true
  }

  not typed.is_empty()
    and typed.first() == standard.first()
    and leads_to(typed[1..], made, standard[1..])
}

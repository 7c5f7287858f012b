// What the server sends: one line of JSON for each request.
import json { Json }
import ./address { Address }
import ./changes { Change }
import ./verdict { Review, Verdict }

pub type Reply =
  | ok(Rewritten)
  | review(Review)
  | loaded(Loaded)
  | bad_table(BadTable)
  | error(Failure)

pub Reply is Json { tag = :member("status") }

pub data Rewritten { address: Address, changes: List<Change> }
pub data Loaded { districts: Int, former_names: Int, renumbered: Int }
pub data BadTable { reason: Text, line: Int? }
pub data Failure { reason: Refusal }

pub type Refusal =
  | unknown_command
  | too_long
  | unfinished_line
  | not_utf8
  | no_table
  | bad_token
  | try_later
  | not_saved
  | maybe_saved

pub fn of_verdict(outcome: Verdict) -> Reply {
  claim (result is :ok(_)) == (outcome is :accepted(_))
  claim if result is :ok(sent) and outcome is :accepted(reading) {
    sent.address == reading.address and sent.changes == reading.changes
  }

  match outcome {
    :accepted(reading) => :ok(Rewritten { address: reading.address, changes: reading.changes })
    :review(review) => :review(review)
  }
}

pub fn refuse(reason: Refusal) -> Reply { :error(Failure { reason }) }

pub fn Reply.line(self) -> Text { json.encode(self) + "\n" }

// What the server sends: one line of JSON for each request.
import json { Json }

pub type Reply = loaded(Loaded) | bad_table(BadTable) | error(Failure)
pub Reply is Json { tag = :member("status") }

pub data Loaded { districts: Int }
pub data BadTable { reason: Text, line: Int? }
pub data Failure { reason: Refusal }

pub type Refusal =
  | unknown_command
  | too_long
  | not_utf8
  | bad_token
  | try_later
  | not_saved
  | maybe_saved

pub fn refuse(reason: Refusal) -> Reply { :error(Failure { reason }) }

pub fn Reply.line(self) -> Text { json.encode(self) + "\n" }

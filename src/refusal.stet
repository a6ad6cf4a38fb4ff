// Why a change or a quote is refused, and how a client is told.
import error
import json { Json }
import server/http { Response }

// A client is sent the case's name as its code.
pub table Refusal   | message: Literal {
  not_running       | "the service isn't running on that date"
  already_suspended | "some of those days are already suspended"
  wrong_kind        | "that offer is for another kind of service"
  out_of_order      | "an upgrade has to start after the latest deal did"
  day_of_increase   | "the upgrade would cover the day that a price increase was announced, so start it after that day, or remove the increase first"
  has_increase      | "a price increase belongs to that upgrade, so remove the increase first"
  in_the_future     | "that can't be recorded before it has happened"
  already_announced | "a price increase was already announced on that date"
  too_soon          | "that last day is inside the notice period, or before the service starts"
  under_notice      | "notice has been given, and has to be withdrawn first"
  already_ended     | "the service has already ended"
  raises_fee        | "that last day would raise the exit fee, so remove the booked upgrade first"
  relied_on         | "notice was given in that price increase's free window"
  too_many          | "the service has too many records of that kind"
  too_few_months    | "the service can't end within those months"
  not_recorded      | "there is no such record"
}

pub fn Refusal.to_error(self) -> error.Error {
  if self is :not_recorded { return error.not_found("{@message}") }
  error.conflict("{@message}", code: "{self}")
}

data RefusalView is Json { error: Text, message: Text }

// The reply that `to_error` would get, with a service's label at the start of its message. An
// Error can't carry the label: its message is logged, and a label may be someone's name.
pub fn Refusal.reply_naming(self, label: Str) -> Response {
  failure = @to_error()
  message = "{label}: {failure.public_message()}"
  http.json(failure.status, json.encode(RefusalView { error: failure.client_code(), message }))
}

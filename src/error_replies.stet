// What a client is told when a request fails.
import error
import json { Json }
import server/http { Request, Response }

data Refusal is Json { error: Text, message: Text, field: Text? }

// The library sends an error's code as its message if it has no other. This gives those a sentence.
pub fn respond(request: Request, failure: error.Error) -> Response {
  usual = http.coded_errors(request, failure)
  refusal = json.decode<Refusal>(usual.bytes() else return usual) catch _ { return usual }
  if refusal.message.has(' ') { return usual }
  http.json(usual.status, json.encode(Refusal { ..refusal, message: sentence(refusal.error) }))
}

fn sentence(code: Str) -> Text {
  match code {
    "bad_code" => "That code is wrong, or has expired."
    "too_many" => "You have made too many requests, so try again later."
    else => "That request couldn't be carried out: {code.replace("_", " ")}."
  }
}

expect sentence("shut_out") == "That request couldn't be carried out: shut out."

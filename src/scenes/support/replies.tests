// The checks that scenes make of a reply.
import server/scenarios { Reply }

pub fn is_saved(reply: Reply) -> Bool { reply.status() == 204 }

pub fn created_id(reply: Reply) -> Text {
  expect reply.status() == 201
  reply.text_at("id")
}

pub fn is_bad_request(reply: Reply, error: Str) -> Bool { is_refusal(reply, 400, error) }
pub fn is_bad_code(reply: Reply) -> Bool { is_refusal(reply, 403, "bad_join_code") }
pub fn is_chair_only(reply: Reply) -> Bool { is_refusal(reply, 403, "chair_only") }

pub fn is_conflict(reply: Reply, error: Str, mentioned: Str = "") -> Bool {
  is_refusal(reply, 409, error) and reply.text_at("message").contains(mentioned)
}

fn is_refusal(reply: Reply, status: Int, error: Str) -> Bool {
  reply.status() == status and reply.text_at("error") == error
}

// Writes the lines that a client sends. Nothing here sends them, which is left to scenes.tests.
//
// A site's name has no dots in these tests, so an id is written as ann/1. Every comment is Pat's,
// and is published on 2027-01-05, at a time of day such as "10:05".
import json

pub fn hello(token: Str) -> Text {
  json.object().put("type", "hello").put("token", token).finish()
}

pub fn token_of(name: Str) -> Text { "secret-token-of-{name}" }

// A request that has only an id, such as a status or a thread.
pub fn about(kind: Str, id: Str) -> Text { json.object().put("type", kind).put("id", id).finish() }

pub const wants = `{"type":"wants"}`

// ## Activities

fn published(at: Str) -> Text { "2027-01-05T{at}:00Z" }

pub fn post(id: Str, body: Str = "Hello", at: Str = "00:00") -> Text {
  """
    \{"type":"post","id":"{id}","published":"{published(at)}","author":"Pat","body":"{body}"}
    """
}

pub fn reply_to(parent: Str, id: Str, body: Str = "Hello", at: Str = "00:00") -> Text {
  post(id, body, at).replace(`"type":"post"`, `"type":"reply","parent":"` + parent + `"`)
}

pub fn revise(id: Str, revision: Int, body: Str) -> Text {
  """
    \{"type":"edit","id":"{id}","revision":{revision},"body":"{body}"}
    """
}

pub fn delete(id: Str) -> Text { about("delete", id) }

// A deletion whose place has no parent.
pub fn delete_as_post(id: Str, at: Str) -> Text {
  """
    \{"type":"delete","id":"{id}","place":\{"published":"{published(at)}"}}
    """
}

pub fn delete_under(parent: Str, id: Str, at: Str = "00:00") -> Text {
  delete_as_post(id, at).replace(`"place":{`, `"place":{"parent":"` + parent + `",`)
}

// ## A moderator's requests

pub fn hide(id: Str) -> Text { about("hide", id) }
pub fn unhide(id: Str) -> Text { about("unhide", id) }

pub fn set_policy(site: Str, policy: Str) -> Text {
  json.object().put("type", "policy").put("site", site).put("policy", policy).finish()
}

pub fn approve(id: Str, version: Str) -> Text {
  json.object().put("type", "approve").put("id", id).put("version", version).finish()
}

pub const policies = `{"type":"policies"}`

pub fn withheld(why: Str, after: Str? = none) -> Text {
  cursor = if after is some(id) { `,"after":"` + id + `"` } else { "" }
  `{"type":"withheld","why":"` + why + `"` + cursor + "}"
}

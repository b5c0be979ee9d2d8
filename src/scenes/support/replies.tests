// What scenes read from a reply. Each of these fails the scene if the reply is of another sort.
import server/scenarios { Reply }

pub fn created(reply: Reply) { expect reply.status() == 201 }

pub fn stored(reply: Reply) { expect reply.status() == 204 }

pub fn id_of(reply: Reply) -> Int {
  created(reply)
  reply.int_at("id")
}

// A refusal's code and the name that it's about.
pub fn refusal(reply: Reply, status: Int = 422) -> Text {
  expect reply.status() == status
  "{reply.text_at("code")}: {reply.text_at("name")}"
}

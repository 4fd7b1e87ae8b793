// Helpers that read the server's replies, and put them in words that a test can compare.
import json
import ./protocol { Reply }

pub fn decode(lines: Str) -> List<Reply> {
  lines.lines().map(line => json.try_decode<Reply>(line) else panic("that's not a reply"))
}

// Describes each reply in a few words, as in "a offer 200".
pub fn describe(replies: [Reply]) -> List<Text> { replies.map(reply => summary(reply)) }

pub fn summary(reply: Reply) -> Text {
  match reply {
    :offer(made) => "{made.id} offer {made.offer.price}"
    :settled(notice) => "{notice.id} settled"
    :done(ending) => "{ending.id} done"
    :canceled(ending) => "{ending.id} canceled"
    :updated(taken) => "{taken.id} updated {taken.version}"
    :refused(refused) => "{refused.id} {refused.reason.name}"
    :closing(closing) => closing.reason.name
  }
}

// The summaries in one line, with the hotels and the version of each offer and notice, as in
// "a offer 200 inn v0, a settled [inn] 0 left v0, a done".
pub fn transcript(replies: [Reply]) -> Text {
  entries = replies.map(reply => match reply {
    :offer(made) => "{summary(reply)} {made.offer.hotel} v{made.version}"
    :settled(notice) => {
      hotels = notice.top.map(entry => entry.hotel).join(" ")
      "{summary(reply)} [{hotels}] {notice.unfinished} left v{notice.version}"
    }
    else => summary(reply)
  })

  entries.join(", ")
}

// Why a request was rejected.

pub type Rejection =
  | syntax        // The line isn't a request, or an argument is out of range.
  | too_large     // A line or a survey is over its limit.
  | unauthorized  // The first line wasn't AUTH with a district's token.
  // The survey doesn't follow this revision, which is the district's latest.
  | stale(revision: Int)
  | try_later    // Nothing was done, and the same request may work later.
  | unconfirmed  // The disk failed, and the survey may or may not have been saved.

pub fn Rejection.reply(self) -> Text {
  match self {
    :syntax => "ERR syntax\n"
    :too_large => "ERR too-large\n"
    :unauthorized => "ERR unauthorized\n"
    :stale(revision) => "ERR stale {revision}\n"
    :try_later => "ERR try-later\n"
    :unconfirmed => "ERR unconfirmed\n"
  }
}

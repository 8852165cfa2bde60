// The rows that the server saves. A form shows the message that follows each `where`.
import time
import ../share/coverage { Span }

pub type UserName = Text
  where not it.is_blank() and it.char_count() <= 100, "Enter a name of up to 100 characters."

pub type Title = Text
  where not it.is_blank() and it.char_count() <= 100, "Enter a few words, up to 100 characters."

pub type Note = Text where it.char_count() <= 1_000, "Keep this to 1,000 characters."

// A deadline or a watch that's further off than this is taken for a mistyped year.
pub const furthest_ahead = 24h * 731

// The address is in lower case, and its owner has shown that it's theirs.
pub data Person { name: UserName, email: Text }

pub data DailyCount { date: time.Date, count: Int }

// `if_missed` is what the traveler wants her friends to do when she misses a check-in.
pub data Trip { title: Title, if_missed: Note }

pub data CheckIn {
  title: Title,
  note: Note,
  deadline: Moment,
  zone: Text,  // where she'll be, such as America/Lima
  moved_from: Moment? = none,
  tick: Tick? = none,
  first_miss: Moment? = none,  // the first deadline that had already passed when she moved it
}

// The traveler's word that she's safe.
pub data Tick { at: Moment, message: Note }

// Whose it is goes in its key.
pub data SavedWatch { span: Span }

pub type Outcome = no_answer | called_for_help | heard_safe

// `watch_id` is the watch that its author was on.
pub data FollowUp { author_id: Text, watch_id: Text, at: Moment, outcome: Outcome, note: Note }

// The quiet time after a warning that a gap has grown. `is_owed` means that another is due at its
// end.
pub data WarningPause { until: Moment, is_owed: Bool }

// `renewed_at` is the friend's latest press, or follow-up that counts as one.
pub data Charge { friend_id: Text, since: Moment, renewed_at: Moment }

// Who is on an alarm. If it's nobody, the unanswered minutes are counted from `since`.
pub type Answer = nobody(since: Moment) | friend(Charge)

// Where a trip's alarm stood at the moment `as_of`, up to which its mail has been queued. `due` is
// when more may be owed.
pub data Escalation { answer: Answer, as_of: Moment, due: Moment? }

// What the parties write in a case's thread.
import server/backend_uploads { SavedFile }
import ../share/act { Act }
import ../share/calendar { Day }
import ../share/party { Party }
import ./case { Person }

pub type MessageText = Text
  where not it.is_blank() and it.char_count() <= 4_000, "Write a message of up to 4,000 characters."

pub data Message {
  author: Person,
  party: Party,
  sent_at: Moment,
  // The case's day when it was sent. It's saved so that new time zone rules can't move it.
  day: Day,
  act: Act,
  text: MessageText,
  file: SavedFile? = none,
}

// What the parties write in a case's thread.
import server/backend_uploads { SavedFile }
import ../share/act { Act }
import ../share/calendar { Day }
import ../share/party { Party }
import ./case { Person }

pub type MessageText = Text
  where not it.is_blank() and it.char_count() <= 4_000, "Write a message of up to 4,000 characters."

pub data Message {
  author: Person,
  party: Party,
  sent_at: Moment,
  // The case's day when it was sent. It's saved so that new time zone rules can't move it.
  day: Day,
  act: Act,
  text: MessageText,
  file: SavedFile? = none,
}

// The name under which a file is shown and downloaded. Its kind was checked by its first bytes, but
// a computer opens it by its name's ending, so the sender doesn't get to choose that.
pub fn safe_name(file: SavedFile) -> Text {
  ending = ending_for(file.media_type)
  (stem, given) = file.name.cut_last('.')
  given_ending = (given else "").lower_ascii()
  has_ending = given_ending == ending or (given_ending == "jpeg" and ending == "jpg")

  // This leaves room for the ending, which a browser or a disk would otherwise cut off.
  "{(if has_ending { stem } else { file.name[..] }).first_bytes(200)}.{ending}"
}

table ending_for(media_type: Str) -> Str {
  "application/pdf" => "pdf"
  "image/png"       => "png"
  "image/jpeg"      => "jpg"
  "image/gif"       => "gif"
  "image/webp"      => "webp"
  else              => "bin"
}

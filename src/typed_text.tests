// What people type stays in its own space. A test can't see what's painted, so test/own_space.mjs
// compares the pictures that these scenes take.
import test_tabs { BrowserTab, css }
import ./main { play }
import ./office_time { wait_until_march }
import ./opening { open_case }
import ./requests { ask }
import ./thread { say }
import ./posting { MessageText }

// Each scene is pictured with bare letters, with an ordinary accent on each, and with a stack.
pub type Marks = bare | ordinary | stacked

// An e with `height` accents if they're stacked.
fn Marks.letter(self, height: Int) -> Text {
  "e{"\u{301}".repeat(match self { :bare => 0; :ordinary => 1; :stacked => height })}"
}

fn Marks.picture(self, tab: BrowserTab, screen: Str) {
  tab.screenshot("own_space-{screen}-{@name}", whole_page: true)
}

pub fn picture_leos_messages(marks: Marks) {
  play(() => {
    cast = open_case()
    _ = ask(cast.leo, cast.id, :office, marks.letter(49).repeat(80))
    say(cast.leo, cast.id, MessageText(marks.letter(3_999)))
    _ = ask(cast.tia, cast.id, :landlord, "Nguyễn Thị Hằng is my aunt")
    wait_until_march(2)
    tab = cast.cam.open_tab("/cases/{cast.id}")
    marks.picture(tab, "leos_thread")
    tab.click("Record of days")
    marks.picture(tab, "leos_record")
  })
}

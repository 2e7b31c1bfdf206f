// Whether the window is as narrow as a phone's.
import browser

// The style sheets change at this width too.
const phone = "(max-width: 540px)"

pub var is_phone = Window.matches_media(phone)

task follow_width {
  loop {
    _ = await window.match_media(phone).next_change()
    @is_phone = Window.matches_media(phone)
  }
}

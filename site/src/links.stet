// A link to a set menu: making one, and following the one that the page was opened by.
import browser
import router
import widgets/toasts
import ./game
import ./menu { Number }

pub fn link_to(number: Number) -> Text {
  "{window.location.origin}{window.location.pathname}?menu={number}"
}

task follow_link {
  text = router.query("menu") else return

  // This leaves a reload nothing to act on.
  router.replace("/")
  match menu.number_in(text) {
    none => toasts.show(
      "That link has no such menu. Menus are numbered from 1 to 99999999.",
      kind: :error,
      duration: 10s,
    )
    some(number) => if game.today.menu != number { game.start_day(number) }
  }
}

// One pass of the screen: it acts on the player's key, and then draws what has come of it.
import extra/term_ui as ui
import ./app { App }
import ./controls
import ./keys
import ./layout { Layout }
import ./pages

pub fn show(edit app: App) {
  keys.drop_line_feed_after_return()
  ui.with_size((columns, rows) => {
    controls.respond(edit app, has_room: Layout.fit(columns, rows) is not none)
    ui.canvas((edit frame) => pages.draw(edit frame, app))
  })
}

// What the screen shows, and what each key does.
import extra/term_ui as ui
import ./app { App }
import ./chart { Chart }

// This runs again after every key, so the state only changes inside a handler.
pub fn show(edit app: App) {
  ui.panel("Wood {app.number}", width: :fixed(chart.width + 2), () => {
    ui.canvas(height: :fixed(chart.height), (edit frame) => {
      frame.put_frame(0, 0, Chart.new(app.scenery).frame)
    })
  })

  if ui.is_pressed(:char('q'), help: "quit") { ui.quit() }
  ui.key_help()
}

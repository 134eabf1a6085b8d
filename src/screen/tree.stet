// The part of the screen that shows the tree.
import extra/term_ui as ui
import ../app { App }
import ../chart/chart { Chart, Space }
import ./lights
import ./palette

pub fn show(app: App) {
  ui.canvas((edit frame) => {
    chart = Chart.new(app.family, app.family.everyone(), Space {
      columns: frame.columns,
      lines: frame.rows,
    })

    chart.paint(
      edit frame,
      (frame.columns - chart.width) / 2,
      (frame.rows - chart.height) / 2,
      lights.for_app(app),
    )
  })

  ui.label("═ married   ? not recorded", style: palette.muted, align: :right)
}

// Two workarounds for a Sortable in the form. A tap on a row's dots, or Space, lifts that row until
// it's given a new place, and meanwhile the Sortable gets in the way of the form's buttons.
import browser
import page
import ./teeth { Tooth }

// The first two go by extra/sortable's own class names, and the last by the markup in editor.stet.
const lifted_row = ".sortable.choosing .lifted"
const button_while_lifted = ".sortable.choosing button"
const form_footer = ".editor footer"

// Goes round a Sortable of `teeth`, whose rows each have a button. `on.press` stands in for that
// button's own handler while a row is lifted.
pub view LiftedRowFixes(
  teeth: [Tooth],
  button_id: fn(Tooth) -> HtmlName,
  children: view(),
  on.press: Tooth,
) {
  // The Sortable has no call that puts a lifted row back, so this is a key that starts it afresh.
  var put_backs = 0

  // How many pixels of a lifted row are below the top of the form's footer.
  var overhang = 0.0

  // The Sortable takes the next click on any row as the place to move to, and a button there never
  // hears it. This listens from the start, so it hears it sooner.
  task hear_buttons_first {
    window.on_click(click => press_past_lifted_row(click), capture: true)
  }

  fn press_past_lifted_row(click: browser.PointerEvent) {
    button = click.target_element?.closest(button_while_lifted) else return
    tooth = teeth.first_where(it => button_id(it) == button.id) else return
    click.stop_immediate_propagation()
    @put_backs += 1
    on.press(tooth)
  }

  // A lifted row floats above the footer, where it would take a press that's meant for Save smile.
  // So lifted_rows.css cuts off the part that hangs over.
  task measure_overhang {
    loop {
      await Window.wait_for_match(lifted_row)
      while page.rect(lifted_row) is some(row) and page.rect(form_footer) is some(footer) {
        @overhang = row.y + row.height - footer.y
        _ = await Window.next_frame()
      }
    }
  }

  <div key={@put_backs} class="lifted-row-fixes" style.--overhang="{@overhang}px">children()</div>
}

import widgets/dialog
import widgets/toasts
import ./editor { Editor }
import ./evidence { Evidence }
import ./gallery { Gallery }
import ./masthead { Masthead }
import ./stage { Stage }
import ./tray { Tray }

view Page() {
  <main>
    <Masthead/>
    <div class="theater">
      <div class="show">
        <Stage/>
        <Tray/>
      </div>
      <Gallery/>
    </div>
    <Evidence/>
    <Editor/>
    <dialog.ConfirmDialog/>
    <toasts.ToastList/>
  </main>
}

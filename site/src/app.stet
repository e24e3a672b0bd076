import widgets/dialog
import widgets/toasts
import ./editor { Editor }
import ./evidence { Evidence }
import ./gallery { Gallery }
import ./lesson
import ./masthead { Masthead }
import ./stage { Stage }
import ./tray { Tray }

// Clearing the class can't be undone.
claim before lesson.clear() { dialog.confirm returned true }

view Page() {
  <main>
    <Masthead/>
    <div class="theater">
      <div class="show">
        <Stage/>
        <Tray/>
      </div>
      <Gallery/>
    </div>
    <Evidence/>
    <Editor/>
    <dialog.ConfirmDialog/>
    <toasts.ToastList/>
  </main>
}

import widgets/dialog
import widgets/toasts
import ./editor { Editor }
import ./gallery { Gallery }
import ./masthead { Masthead }
import ./stage { Stage }

view Page() {
  <main>
    <Masthead/>
    <div class="theater">
      <Stage/>
      <Gallery/>
    </div>
    <Editor/>
    <dialog.ConfirmDialog/>
    <toasts.ToastList/>
  </main>
}

import widgets/dialog
import widgets/toasts
import ./editor { Editor }
import ./evidence { Evidence }
import ./gallery { Gallery }
import ./lesson
import ./masthead { Masthead }
import ./stage { Stage }
import ./tray { Tray }

// Clearing the class can't be undone.
claim before lesson.clear(_) { dialog.confirm returned true }

// Any other way of saving could get around that question, or around the claims on a Classroom.
claim never uses Storage.set except [lesson.save, lesson.remove, lesson.clear]

view Page() {
  <main>
    <Masthead/>
    <div class="theater">
      <div class="show">
        <Stage/>
        <Tray/>
      </div>
      <Gallery/>
    </div>
    <Evidence/>
    <Editor/>
    <dialog.ConfirmDialog/>
    <toasts.ToastList/>
  </main>
}

// Compass and Straightedge: build a figure, drag it, and see which of its relationships survive.
import widgets/dialog
import widgets/toasts
import widgets/tooltips
import ./state/commands
import ./state/work
import ./views/board { Board }
import ./views/claim_list { ClaimList }
import ./views/lesson_note { LessonNote }
import ./views/steps { Steps }
import ./views/top_bar { TopBar }

// No sheet is removed without asking.
claim before work.discard(_) { dialog.confirm returned true }

view Page() {
  <div class="app" on.keydown={commands.press(event)}>
    <TopBar/>
    <main>
      <Board/>
      <aside>
        if work.lesson is some(lesson) { <LessonNote lesson={lesson}/> }
        <ClaimList/>
        <Steps/>
      </aside>
    </main>
    <dialog.ConfirmDialog/>
    <toasts.ToastList/>
    <tooltips.Tooltips/>
  </div>
}

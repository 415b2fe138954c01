// Compass and Straightedge: build a figure, drag it, and see which of its relationships survive.
import widgets/tooltips
import ./state/commands
import ./views/board { Board }
import ./views/top_bar { TopBar }

view Page() {
  <div class="app" on.keydown={commands.press(event)}>
    <TopBar/>
    <main><Board/></main>
    <tooltips.Tooltips/>
  </div>
}

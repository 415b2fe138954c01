// Compass and Straightedge: build a figure, drag it, and see which of its relationships survive.
import icons { Icon }
import ./views/board { Board }

view Page() {
  <div class="app">
    <header><h1><Icon name={icons.drafting_compass}/>"Compass and Straightedge"</h1></header>
    <main><Board/></main>
  </div>
}

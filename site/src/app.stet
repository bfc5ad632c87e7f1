import icons { Icon }
import widgets/tooltips
import ./views/calendar { Calendar }

view Page() {
  <div class="app">
    <header class="top">
      <h1><Icon name={icons.layers}/>"Build Planner"</h1>
    </header>
    <main>
      <Calendar/>
    </main>
    <tooltips.Tooltips/>
  </div>
}

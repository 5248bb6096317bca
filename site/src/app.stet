import icons { Icon }
import ./views/painter { Painter }

view Page() {
  <div class="page">
    <header class="top-bar">
      <h1><Icon name={icons.paint_roller}/>"Maintenance Window Painter"</h1>
      <p class="muted wide-only">"All times are UTC"</p>
    </header>
    <main>
      <Painter/>
    </main>
  </div>
}

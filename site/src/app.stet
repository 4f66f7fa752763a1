import widgets/tooltips
import ./board_view { Board }

view Page() {
  <main>
    <header class="masthead">
      <hgroup>
        <h1>"Grazing Round Setup"</h1>
        <p>"Thornbeck Farm, 1 May to 30 September"</p>
      </hgroup>
    </header>
    <Board/>
    <tooltips.Tooltips/>
  </main>
}

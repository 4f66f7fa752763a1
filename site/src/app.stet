import widgets/tooltips
import ./blocked_view { Blocked }
import ./board_view { Board }
import ./planner
import ./summary_view { Summary }

view Page() {
  <main>
    <header class="masthead">
      <hgroup>
        <h1>"Grazing Round Setup"</h1>
        <p>"Thornbeck Farm, 1 May to 30 September"</p>
      </hgroup>
    </header>
    <Summary/>
    <Board/>
    if planner.wanted is some(wanted) { <Blocked key={wanted} wanted={wanted}/> }
    <tooltips.Tooltips/>
  </main>
}

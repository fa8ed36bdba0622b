import ./art/portrait { Portrait }
import ./game
import ./views/album { Album }

view Page() {
  <div class="room light">
    <header class="masthead"><h1>"Room in the Photograph"</h1></header>
    <main class="desk">
      <div class="mantel">
        <div class="print"><Portrait cast={game.cast} newcomer={none}/></div>
      </div>
      <section class="pages" aria-label="The album"><Album/></section>
    </main>
  </div>
}

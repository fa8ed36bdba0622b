import ./art/portrait { Portrait }
import ./rules/cast { Cast }

view Page() {
  <main class="flow">
    <h1>"Room in the Photograph"</h1><Portrait cast={Cast()} newcomer={none}/>
  </main>
}

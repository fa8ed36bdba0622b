// The album and the family's characters, as two tabs.
import widgets/tabs
import ./album { Album, Contents }
import ./characters { Characters }

table Leaf   | title: Str {
  album      | "Album"
  characters | "Characters"
}

pub view Pages() {
  var leaf = Leaf.album

  <section id="pages" aria-label="The family’s stories">
    <div class="thumb-index dark">
      <tabs.Tabs
        id="leaves"
        aria-label="Pages"
        items={Leaf.all}
        selected={@leaf}
        on.select={
          @leaf = value
          Window.scroll_to("pages")
        }
      >
        view label(tab) { {tab.title} }
      </tabs.Tabs>
      if @leaf == :album { <Contents/> }
    </div>
    <tabs.Panel id="leaves">
      match @leaf {
        :album => <Album/>
        :characters => <Characters/>
      }
    </tabs.Panel>
  </section>
}

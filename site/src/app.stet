// A game in which a bridge has to hold up the crane that's building it.
import widgets/tabs
import ./picture/scene { Scene }
import ./rules/levels { Level }
import ./state/desk

view Page() {
  <div class="game dark">
    <header>
      <h1>"A Bridge Built " <em>"Outward"</em></h1>
      <tabs.Tabs
        id="levels"
        aria-label="Crossings"
        items={Level.all}
        selected={desk.level}
        on.select={desk.open(value)}
      >
        view label(level) { <span>{level.title}</span> }
      </tabs.Tabs>
    </header>
    <main>
      <tabs.Panel id="levels" class="workspace">
        <section class="site" aria-label="The site">
          <Scene/>
        </section>
      </tabs.Panel>
    </main>
  </div>
}

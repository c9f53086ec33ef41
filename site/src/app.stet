// A game in which a bridge has to hold up the crane that's building it.
import widgets/shortcuts
import widgets/tabs
import widgets/toasts
import widgets/tooltips
import ./panels/bill { Bill, Stars }
import ./panels/caption { Caption }
import ./panels/help { Help }
import ./panels/order { Order }
import ./panels/shield { Shield }
import ./panels/timeline { Strip }
import ./panels/toolbar { Toolbar }
import ./panels/trial_bar { TrialBar }
import ./panels/view_controls { ViewControls }
import ./picture/scene { Scene }
import ./rules/levels { Level }
import ./state/archive
import ./state/commands
import ./state/desk
import ./state/pen
import ./state/showing

// Whatever saves a plan first looks for another tab's change to it.
claim before archive.keep_plans(_, _, _) { desk.is_overtaken returned false }

view Page() {
  var listener = shortcuts.Listener()

  <div
    class="game dark"
    on.pointerdown={pen.hear_of(event.id, event.touch)}
    on.keydown={
      if @listener.press(event, commands.with_aliases) is some(chosen) { commands.perform(chosen) }
    }
  >
    <header>
      <h1>"A Bridge Built " <em>"Outward"</em></h1>
      <tabs.Tabs
        id="levels"
        aria-label="Crossings"
        items={Level.all}
        selected={desk.level}
        on.select={commands.perform(:open(value))}
      >
        view label(level) {
          <span>{level.title}</span>
          <Stars count={archive.stars_at(level)}/>
        }
      </tabs.Tabs>
      <Help/>
    </header>
    <main>
      <tabs.Panel id="levels" class="workspace">
        <section class="site" aria-label="The site">
          <Toolbar/>
          if showing.trial?.kind() is some(kind) { <TrialBar kind={kind}/> }
          <Scene/>
          <ViewControls/>
          <Caption/>
          <Strip/>
        </section>
        <aside>
          <Bill/>
          <Order/>
        </aside>
      </tabs.Panel>
    </main>
    <Shield/>
    <toasts.ToastList/>
    <tooltips.Tooltips/>
  </div>
}

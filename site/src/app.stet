import icons { Icon }
import locale
import site
import widgets/tabs
import widgets/toasts
import ./logbook
import ./screens { Screen }
import ./viewing
import ./views/calls { Calls }
import ./views/findings { Findings }
import ./views/packing { Packing }

// The page works from any folder of a static host.
const config = site.Config { base: "./" }

view Page() {
  <header class="masthead">
    <h1><Icon name={icons.package_search}/>"Missing Parts Call Log"</h1>
    <tabs.Tabs
      id="screens"
      aria-label="Screens"
      items={Screen.all}
      selected={screens.current}
      on.select={screens.show(value)}
    >
      view label(screen) { {screen.label} }
    </tabs.Tabs>
    if not logbook.is_loading { <SourceSwitch/> }
  </header>
  if logbook.is_loading {
    <main><p role="status">"Opening the log…"</p></main>
  } else {
    <Notices/>
    <main>
      <tabs.Panel id="screens" key={logbook.source}>
        match screens.current {
          :findings => <Findings/>
          :calls => <Calls/>
          :packing => <Packing/>
        }
      </tabs.Panel>
    </main>
  }
  <toasts.ToastList/>
}

fn switch_to(source: logbook.Source) {
  viewing.look_back(0)
  logbook.open(source)
}

view SourceSwitch() {
  <div class="segmented" role="group" aria-label="Which log">
    <button class="small" aria-pressed={logbook.source == :sample} on.click={switch_to(:sample)}>
      "Sample"
    </button>
    <button class="small" aria-pressed={logbook.source == :own} on.click={switch_to(:own)}>
      "My log"
    </button>
  </div>
}

view Notices() {
  if logbook.source == :sample {
    <p class="banner">
      "This is a made-up factory, as of {locale.date(logbook.today)}. "
      "Change whatever you like, since none of it is saved. "
      <button class="link" on.click={switch_to(:own)}>"Go to your own log"</button>
    </p>
  } else if logbook.is_storage_unavailable {
    <p class="banner danger">"This browser won't save the log, so export it before you leave."</p>
  } else if logbook.unreadable_count > 0 {
    <p class="banner danger">
      "The findings leave out {logbook.unreadable_count.with_noun("saved entry", "saved entries")} "
      "that couldn't be read."
    </p>
  }
}

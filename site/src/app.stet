import icons { Icon }
import site
import ./views/findings { Findings }

// The page works from any folder of a static host.
const config = site.Config { base: "./" }

view Page() {
  <header class="masthead">
    <h1><Icon name={icons.package_search}/>"Missing Parts Call Log"</h1>
  </header>
  <main><Findings/></main>
}

// When We Last Saw It, a continuity browser for manga studios.
import site
import widgets/tooltips
import ./address
import ./parts/top_bar { TopBar }
import ./screens/cast { Cast }
import ./screens/contradictions { Contradictions }
import ./screens/desk/desk { Desk }
import ./screens/pages { Pages }

const config = site.Config { base: "./" }

view Page() {
  <div class="shell">
    <TopBar/>
    match address.screen {
      :desk => <Desk/>
      :pages => <Pages/>
      :cast => <Cast/>
      :contradictions => <Contradictions/>
    }
    <tooltips.Tooltips/>
  </div>
}

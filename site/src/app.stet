// When We Last Saw It, a continuity browser for manga studios.
import site
import widgets/dialog
import widgets/toasts
import widgets/tooltips
import ./address
import ./commands
import ./forms/open_form { OpenForm }
import ./parts/top_bar { TopBar }
import ./screens/cast { Cast }
import ./screens/contradictions { Contradictions }
import ./screens/desk/desk { Desk }
import ./screens/pages { Pages }
import ./screens/story { Story }
import ./screens/thing_sheet { ThingSheet }
import ./studio

const config = site.Config { base: "./" }

view Page() {
  <div class="shell" on.keydown={commands.press(event)}>
    <TopBar/>
    if studio.is_unreadable {
      <p class="alert warning unreadable" role="alert">
        "The series that's saved in this browser can't be read, so this is the sample."
      </p>
    }
    match address.screen {
      :desk => <Desk/>
      :story => <Story/>
      :pages => <Pages/>
      :cast => if studio.series.thing(address.thing else "") is some(thing) {
        <ThingSheet thing={thing}/>
      } else {
        <Cast/>
      }
      :contradictions => <Contradictions/>
    }
    <OpenForm/>
    <commands.Search/>
    <dialog.ConfirmDialog/>
    <tooltips.Tooltips/>
    <toasts.ToastList/>
  </div>
}

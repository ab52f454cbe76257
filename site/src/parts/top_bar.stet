// The bar that's above every screen.
import icons { Icon }
import ../address { Screen }
import ../commands
import ../continuity
import ../undoing
import ./icon_button { IconButton }
import ./series_menu { SeriesMenu }

table icon_for(screen: Screen) -> icons.Drawing {
  :desk           => icons.pen_tool
  :story          => icons.hourglass
  :pages          => icons.book_open
  :script         => icons.scroll_text
  :cast           => icons.users
  :contradictions => icons.triangle_alert
}

pub view TopBar() {
  <header>
    <a class="brand" href={address.home}><img src="icon.svg" alt=""/>"When We Last Saw It"</a>
    <nav>
      for screen in Screen.all {
        <a href={address.of_screen(screen)} aria-current={if screen == address.screen { "page" }}>
          <Icon name={icon_for(screen)}/>
          {screen.label}
          if screen == :contradictions and not continuity.contradictions.is_empty() {
            <span class="badge danger">{continuity.contradictions.size}</span>
          }
        </a>
      }
    </nav>
    <div class="row tools">
      <IconButton
        icon={icons.search}
        label="Search"
        data-tip-keys="/"
        on.click={commands.search()}
      />
      <IconButton
        icon={icons.undo_2}
        label="Undo"
        disabled={not undoing.can_undo}
        on.click={undoing.undo()}
      />
      <IconButton
        icon={icons.redo_2}
        label="Redo"
        disabled={not undoing.can_redo}
        on.click={undoing.redo()}
      />
      <SeriesMenu/>
    </div>
  </header>
}

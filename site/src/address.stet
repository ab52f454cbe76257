// Which screen is showing. It's all in the query, so that any host can serve the page, and so that
// Back retraces the panels that were centered.
import router

pub table Screen | label: Str {
  pages          | "Pages"
  cast           | "Cast"
}

pub live screen = Screen.from_name(router.query("screen") else "") else :pages

pub fn of_screen(target: Screen) -> Href { "?screen={target.name}" }

pub fn of_panel(id: Str) -> Href { "?panel={id}" }

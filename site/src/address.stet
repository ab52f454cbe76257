// Which screen is showing. It's all in the query, so that any host can serve the page, and so that
// Back retraces the panels that were centered.
import router

pub table Screen | label: Str {
  desk           | "Desk"
  story          | "Story"
  pages          | "Pages"
  script         | "Script"
  cast           | "Cast"
  contradictions | "Contradictions"
}

pub live screen = Screen.from_name(router.query("screen") else "") else :desk
pub live panel = router.query("panel")
pub live thing = router.query("thing")

pub const home: Href = "?"

pub fn of_screen(target: Screen) -> Href { "?screen={target.name}" }

pub fn of_panel(id: Str) -> Href { "?panel={id}" }

pub fn of_thing(id: Str) -> Href { "?screen=cast&thing={id}" }

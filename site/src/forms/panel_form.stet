// Adds a panel, or changes where it goes and what's in it.
import router
import text_search
import unicode
import widgets/combobox { MultiSelect, Option }
import widgets/toasts
import ../address
import ../continuity
import ../rules/panel_edits
import ../rules/series { Id, Number, Panel, Place, Series }
import ../rules/staging { Effect, Shot }
import ../studio
import ../wording
import ./form { Form }
import ./open_form

pub view NewPanelForm(scene: Id) {
  var blank = next_panel(scene)

  <PanelForm key={@blank.id} original={@blank} original_scene={scene} is_new={true}/>
}

// `was` is the series when the form opened.
pub view EditPanelForm(was: Series, id: Id) {
  panel = was.panel(id) else return
  scene = was.scene_of(id) else return

  <PanelForm key={id} original={panel} original_scene={scene.id} is_new={false}/>
}

// A new panel most likely has the cast of the scene's last one, and goes at the end of its page.
fn next_panel(scene: Str) -> Panel {
  last: Panel? = studio.series.scene(scene)?.panels.last()
  places = continuity.story.map(panel => panel.place)
  near = last?.place else (places.max() else Place { chapter: 1, page: 1, number: 0 })
  on_page = places.filter(it => it.chapter == near.chapter and it.page == near.page)
  number = Number.of((on_page.max() else near).number + 1) else near.number
  Panel { id: studio.new_id(), place: Place { ..near, number }, cast: last?.cast else [] }
}

view PanelForm(original: Panel, original_scene: Id, is_new: Bool) {
  var draft = original
  var scene = original_scene
  var chapter: Number? = original.place.chapter
  var page: Number? = original.place.page
  var number: Number? = original.place.number
  var problem: Text? = none

  fn typed_place() -> Place? {
    Place { chapter: try @chapter, page: try @page, number: try @number }
  }

  fn save() {
    place = typed_place() else {
      @problem = "Give the chapter, the page and the panel's number."
      return
    }

    (caption, dialogue) = (unicode.trim(@draft.caption), unicode.trim(@draft.dialogue))
    panel = Panel { ..@draft, place, caption, dialogue }
    @problem = if is_new { add(panel, @scene) } else { revise(panel, @scene) }
  }

  <Form title={if is_new { "New panel" } else { "Edit panel" }} problem={@problem} on.save={save()}>
    <label>"What happens" <input value={edit @draft.caption} autofocus/></label>
    <CastField cast={edit @draft.cast}/>
    <label>
      "Scene"
      <select value={edit @scene}>
        for choice in studio.series.scenes { <option value={choice.id}>{choice.heading()}</option> }
      </select>
    </label>
    <div class="fields" style.--least="5rem">
      <label>"Chapter" <input inputmode="numeric" value={edit @chapter}/></label>
      <label>"Page" <input inputmode="numeric" value={edit @page}/></label>
      <label>"Panel" <input inputmode="numeric" value={edit @number}/></label>
    </div>
    <SketchFields draft={edit @draft}/>
    <Dropped draft={@draft}/>
    view extra() {
      if not is_new {
        <button type="button" class="danger" on.click={delete(original)}>"Delete panel"</button>
      }
    }
  </Form>
}

fn revise(take draft: Panel, take scene: Id) -> Text? {
  open_form.submit(series => panel_edits.revise_panel(edit series, scene, draft), kept: draft.cast)
}

fn add(take panel: Panel, take scene: Id) -> Text? {
  problem = open_form.submit(series => panel_edits.add_panel(edit series, scene, panel))
  if problem is none { router.push(address.of_panel(panel.id)) }
  problem
}

fn delete(take panel: Panel) {
  studio.change(series => panel_edits.remove_panel(edit series, panel.id))
  toasts.show("Deleted panel {panel.place.short()}. Undo reverses that.")
  open_form.close()
  router.push(address.of_screen(:pages))
}

view CastField(edit cast: List<Id>) {
  var search = ""
  live chosen = @cast.map(id => Option { value: id, label: wording.name_of(studio.series, id) })
  live matches = studio.series.things.filter(thing => text_search.contains(thing.name, @search))

  <div class="stack" style.--gap="0.3rem">
    <label for="cast">"Characters, props and room"</label>
    <MultiSelect
      id="cast"
      chosen={@chosen}
      options={@matches.map(thing => Option { value: thing.id, label: thing.name })}
      no_options="Nothing else matches. New things are added under Cast."
      on.search={@search = value}
      on.change={@cast = value.map(option => option.value)}
    />
  </div>
}

// What happens in the panel to the things that the draft takes out.
view Dropped(draft: Panel) {
  panel = studio.series.panel(draft.id) else return
  leavers = panel.cast.filter(id => not draft.cast.has(id))
  lines = wording.events(studio.series, Panel { ..panel, cast: leavers })

  if not lines.is_empty() {
    <div class="alert warning dropped" role="alert">
      <div>
        <p>"Saving drops this from the story:"</p>
        <ul>
          for index, line in lines key index { <li>{line}</li> }
        </ul>
      </div>
    </div>
  }
}

view SketchFields(edit draft: Panel) {
  <div class="fields">
    <label>"Dialogue" <input value={edit @draft.dialogue}/></label>
    <label>
      "Shot"
      <select value={edit @draft.shot}>
        for shot in Shot.all { <option value={shot.name}>{shot.label}</option> }
      </select>
    </label>
    <label>
      "Effect"
      <select value={edit @draft.effect}>
        for effect in Effect.all { <option value={effect.name}>{effect.label}</option> }
      </select>
    </label>
  </div>
}

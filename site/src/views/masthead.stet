// The page's title, and the ways to open a week.
import icons { Icon }
import router
import widgets/menus
import ../focus
import ../input/invented { Story }
import ../source
import ./method { MethodButton, TurnsButton }
import ./paste { PasteDialog }

pub view Masthead() {
  <header class="masthead">
    <h1><Icon name={icons.plane_takeoff}/>"Knock-On"</h1>
    <p class="muted">"Every late departure, traced to the delay that started it"</p>
    <div class="row"><MethodButton/><TurnsButton/><WeekMenu/><PasteButton/></div>
  </header>
}

view WeekMenu() {
  settings = source.settings

  <menus.Select aria-label="Week">
    view label() { <Icon name={icons.calendar_days}/> {source.title} }
    for story in Story.all {
      <menus.Option
        selected={not settings.shows_pasted and settings.story == story}
        on.click={focus.open_story(story)}
      >
        "{story.title} (invented)"
      </menus.Option>
    }
    if not settings.pasted.is_empty() {
      <menus.Option selected={settings.shows_pasted} on.click={focus.reopen_pasted()}>
        "Your flights"
      </menus.Option>
    }
  </menus.Select>
}

view PasteButton() {
  var is_open = false

  // The draft outlives the dialog, so that a stray click outside it loses nothing.
  var draft = source.settings.pasted

  task guard_flights {
    run while source.would_be_lost(source.settings.pasted) or source.would_be_lost(@draft)

    await router.ask_before_leaving("Leave, and lose the flights that you pasted?")
  }

  fn trace_draft() {
    focus.open_pasted(@draft)
    @is_open = false
  }

  <button class="primary" on.click={@is_open = true}>
    <Icon name={icons.clipboard_paste}/>"Paste flights"
  </button>
  if @is_open {
    <PasteDialog text={edit @draft} on.trace={trace_draft()} on.close={@is_open = false}/>
  }
}
